// "Or must arrive on". Telescope time is usually fixed, so it's the first night that has to move.
// - While the field has a date, the first night is counted back from it, each time that the visitor
//   changes that date, adds or removes a night, or takes a suggested route.
// - Typing a first night blanks the field, and so does Cancel.
// - It isn't offered once the visitor has set off.
// - It's no part of the plan or its draft, so it isn't saved, and is blank after Back or a reload.
import editing { Draft }
import notices
import time { Date }
import ../../share/check_in { CheckIn, first_open_night }
import ../../share/plan { Day, Plan }
import ./layout { Field }

pub type FixedArrival { date: Date? = none }

pub fn FixedArrival.blank() -> FixedArrival { FixedArrival {} }

// Call this only from a handler for the visitor's own change. A task that followed the nights would
// also run when the form is reset, and leave a new draft behind.
pub fn FixedArrival.count_back(self, edit draft: Draft<Plan>) {
  first_night = (@date else return).plus_days(-draft.nights.size) else return
  draft.first_night.set(Day.of(first_night) else return)
}

// Call this at Cancel, since the form's reset only reaches its draft.
pub fn FixedArrival.forget(edit self) {
  @date = none

  // After a reload, the page quotes the lost date in a notice, which would outlast Cancel. Any that
  // quotes just a date is taken for that one. That's safe because the app's only other date field
  // is "First night", which Cancel throws away too, and because dismissing a notice changes no
  // field.
  for notice in notices.all {
    if notice.kind is :text_removed and Date.parse(notice.quote) is not none {
      notice.choose(:dismiss)
    }
  }
}

// "First night", and "Or must arrive on" beside it. `saved` is none for a new visit.
pub view DateFields(
  edit draft: Draft<Plan>,
  edit arrival: FixedArrival,
  saved: Plan?,
  check_ins: List<CheckIn>,
  today: Date,
) {
  live has_set_off = saved is some(was) and was.first_night < first_open_night(check_ins, today)

  // They may set off while the form is open, and a fixed arrival mustn't move a night that's spent.
  task undo_count_back {
    run while @has_set_off

    if @arrival.date is not none and saved is some(was) {
      @arrival.date = none
      @draft.first_night.set(was.first_night)
    }
  }

  <Field
    label="First night"
    type="date"
    value={edit @draft.first_night}
    on.change={@arrival.date = none}
    required
  />
  if not @has_set_off {
    <Field
      label="Or must arrive on"
      type="date"
      value={edit @arrival.date}
      on.change={@arrival.count_back(edit @draft)}
    />
  }
}
