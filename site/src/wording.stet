// How heights and dates are written on every screen.
import locale
import time { Date }

pub fn meters(height: Int) -> Text { "{height.with_commas()} m" }

pub fn nights(count: Int) -> Text { count.with_noun("night", "nights") }

// As in "Wed, Mar 10".
pub fn day(date: Date) -> Text {
  "{locale.date(date, :short_weekday)}, {locale.date(date, :month_and_day)}"
}

pub fn day_and_year(date: Date) -> Text {
  "{locale.date(date, :short_weekday)}, {locale.date(date)}"
}
