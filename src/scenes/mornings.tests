// Which night an itinerary's card is about, before 10:00 and after.
import test_tabs { BrowserTab, css }
import server/scenarios { wait }
import ../../share/examples { hanle, leh, nyoma, plan_by }
import ../../share/mountain { Mountain }
import ../../share/plan { Plan }
import ../account { joined }
import ../approvals { approved }
import ../check_ins { checks_in, days_checked_in, wait_until }
import ../itineraries { fetched, registered }
import ../main { play }
import ../setup { open_site, set_mountain }
import ./helpers { ann_checked_in }

with scenarios, test_tabs

fn buttons(tab: BrowserTab) -> List<Text> { tab.texts(css("article button")) }

test "in the morning the card offers last night, so silence that evening raises the alarm" {
  play(() => {
    (ann, id) = ann_checked_in([3])
    wait_until(5, 7)
    phone = ann.open_tab("/itineraries")
    expect buttons(phone) == ["Check in at Chumathang for Thu, Mar 4"]
    phone.double_click("Check in at Chumathang for Thu, Mar 4")
    wait(5s)
    expect days_checked_in(ann, id) == [3, 4] and buttons(phone).is_empty()
    expect phone.texts(css(".check-in")) == ["Checked in at Chumathang for Thu, Mar 4"]
    phone.close()

    wait_until(5, 9, minute: 59)
    left_open = ann.open_tab("/itineraries")
    expect buttons(left_open).is_empty()
    wait(75s)
    expect buttons(left_open) == ["Check in at Nyoma for Fri, Mar 5"]
    left_open.close()

    wait_until(6, 9, minute: 59)
    expect not fetched(ann, id).is_overdue
    wait(1m)
    expect fetched(ann, id).is_overdue
  })
}

test "in the morning someone who is overdue is offered the night that's due and last night" {
  play(() => {
    (ann, _) = ann_checked_in([2])
    wait_until(5, 7)
    expect buttons(ann.open_tab("/itineraries"))
      == ["Check in at Leh for Wed, Mar 3", "Check in at Chumathang for Thu, Mar 4"]
  })
}

fn short_visit() -> Plan { Plan { ..plan_by(from: 2), nights_on_site: 1 } }

test "on the first morning only the itinerary's own page offers the coming night" {
  play(() => {
    (dolma, ann) = (open_site(), joined("Ann"))
    id = approved(dolma, ann, short_visit())
    wait_until(2, 7)
    expect buttons(ann.open_tab("/itineraries")).is_empty()
    expect ann.open_tab("/itineraries/{id}").is_visible("Check in for Tue, Mar 2")
  })
}

test "the card of a visit that's over offers last night" {
  play(() => {
    (ann, id) = ann_checked_in([6], short_visit())
    wait_until(8, 7)
    phone = ann.open_tab("/itineraries")
    expect phone.texts(css("h2, .badge"))
      == ["Past visits", "Arriving Sun, Mar 7, 2027", "Completed"]
    phone.click("Check in at Hanle Observatory for Sun, Mar 7")
    expect days_checked_in(ann, id) == [6, 7]
  })
}

type DayInMarch = Int where 2 <= it <= 8
type Days = List<DayInMarch> where it.size <= 2

table Time             | hour: Int | minute: Int {
  midnight             | 0         | 0
  dawn                 | 6         | 0
  just_before_ten      | 9         | 59
  ten                  | 10        | 0
  just_before_midnight | 23        | 59
}

fn days_in(texts: [Text]) -> List<Int> {
  texts.map(it => it.cut_last(' ').1?.to_int() else panic("it ends with a date"))
}

test "at any time, a card offers or names just the night that the visitor can have reached" (
  today: DayInMarch,
  time: Time,
  confirmed: Days,
) {
  set_time_limit(5m)
  play(() => {
    (_, ann) = (open_site(), joined("Ann"))
    id = registered(ann, Plan { ..plan_by([leh, nyoma, none], from: 3), nights_on_site: 1 })
    wait_until(today, time.hour, minute: time.minute)
    open = [3, 4, 6].filter(day => day <= today)  // March 5 is a missing night.
    done = open.filter(day => confirmed.any(it => it == day))
    for day in done { checks_in(ann, id, day) }

    nights = if time.hour < 10 { [today - 1, today].list() } else { [Int(today)].list() }
    named = nights.filter(day => done.has(day)).max()
    phone = ann.open_tab("/itineraries")
    expect days_in(phone.texts(css(".checked-in")))
      == if named is some(day) { [day].list() } else { [] }
    expect days_in(phone.texts(css("article > .stack > .check-in button")))
      == nights[..1].filter(day => named is none and open.has(day))

    // The harm: a button confirms a night before its day's journey can have begun.
    if time.hour < 10 { expect days_in(buttons(phone)).all(day => day < today) }
  })
}

test "when a new time zone makes it morning again, last night is offered once, and tonight isn't" {
  play(() => {
    (dolma, ann) = (open_site(), joined("Ann"))
    _ = approved(dolma, ann, plan_by(from: 1))
    wait_until(2, 10, minute: 10)
    set_mountain(dolma, Mountain { ..hanle(), time_zone: :pakistan })
    phone = ann.open_tab("/itineraries")
    expect phone.is_visible("Overdue") and buttons(phone) == ["Check in at Leh for Mon, Mar 1"]
  })
}
