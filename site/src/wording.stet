// How heights and dates are written on every screen.

pub fn meters(height: Int) -> Text { "{height.with_commas()} m" }

pub fn nights(count: Int) -> Text { count.with_noun("night", "nights") }
