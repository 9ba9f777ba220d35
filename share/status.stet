// Where an itinerary stands, and how it got there.

// `tone` is the class of its badge.
pub table Status | label: Str          | tone: Literal {
  awaiting       | "Awaiting approval" | "primary"
  approved       | "Approved"          | "success"
  sent_back      | "Sent back"         | "warning"
  incomplete     | "Incomplete"        | "warning"
  breaks_policy  | "Breaks the policy" | "danger"
  completed      | "Completed"         | "muted"
  expired        | "Ended unapproved"  | "muted"
  canceled       | "Canceled"          | "muted"
}

pub fn Status.is_approved(self) -> Bool { self is :approved | :completed }
pub fn Status.is_over(self) -> Bool { self is :completed | :expired | :canceled }

pub table Happening | label: Str {
  registered        | "Registered"
  edited            | "Edited"
  unapproved        | "Edited, which removed the approval"
  approved          | "Approved"
  sent_back         | "Sent back"
  withdrawn         | "Approval withdrawn, since the stops or the policy changed"
  corrected         | "Corrected nights that had passed"
  canceled          | "Canceled"
  checked_in        | "Checked in"
  taken_back        | "Took back a check-in"
  noted             | "Wrote a note"
  unwatched         | "Wrote a note, and stopped watching"
}

// A report says how the visitor is getting on, and isn't an edit or a decision.
pub fn Happening.is_report(self) -> Bool { self is :checked_in | :taken_back | :noted | :unwatched }
