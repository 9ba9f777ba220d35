// Proves that what a visitor is told doesn't depend on anyone else's itinerary, or even on whether
// it exists. Nothing calls this code.
import calls { Edit, Seen }
import server/backend { Now, Tx, User }
import ../share/mountain { Mountain }
import ../share/plan { Day, Plan }
import ./approvals { ListedItinerary, Note, VisitSummary }
import ./check_ins { ShownNight }
import ./expected { Week }
import ./itineraries { ShownItinerary, Version }
import ./overdue { Absentee }
import ./roles { Role }
import ./setup
import ./state { ItineraryRow, State }

// Someone else's row is saved under `id`, or if `row` is none, the one that's there is removed.
pub data Secret { id: Text, row: ItineraryRow? }

// The queries that read itineraries. Add a case for each new one. `mine` and `in_the_way` have
// claims of their own, and `visitor_email` reads the store itself, so it's left to
// src/access.tests.
pub type Query =
  | one(Text)
  | to_edit(Text)
  | list
  | count_waiting
  | week(Day?)
  | at_risk(Mountain?)
  | overdue
  | count_overdue

pub fn queries_keep_the_secret(
  db: State,
  user: User,
  now: Now,
  secret: Secret,
  query: Query,
) -> ProofOnly<Bool> fails nothing {
  claim result

  other = with_secret(db, user, secret) else return proof_only(true)
  first = outcome(() => answer(db, user, now, query))
  second = outcome(() => answer(other, user, now, query))
  proof_only(identical(first, second))
}

// Each mutation that names an itinerary has a proof of its own, since one for them all is too slow.
pub fn editing_keeps_the_secret(
  edit db: State,
  edit tx: Tx,
  user: User,
  secret: Secret,
  id: Text,
  change: Edit<Plan>,
) -> ProofOnly<Bool> fails nothing {
  claim result

  var other = with_secret(db, user, secret) else return proof_only(true)
  first = outcome(() => itineraries.update(user, edit db, edit tx, id, change))

  // allow(lost-edit): only the reply matters.
  second = outcome(() => itineraries.update(user, edit other, edit tx, id, change))
  proof_only(identical(first, second))
}

pub fn canceling_keeps_the_secret(
  edit db: State,
  edit tx: Tx,
  user: User,
  secret: Secret,
  seen: Seen<Version>,
) -> ProofOnly<Bool> fails nothing {
  claim result

  var other = with_secret(db, user, secret) else return proof_only(true)
  first = outcome(() => itineraries.cancel(user, edit db, edit tx, seen))

  // allow(lost-edit): only the reply matters.
  second = outcome(() => itineraries.cancel(user, edit other, edit tx, seen))
  proof_only(identical(first, second))
}

pub fn approving_keeps_the_secret(
  edit db: State,
  edit tx: Tx,
  user: User,
  secret: Secret,
  seen: Seen<Version>,
) -> ProofOnly<Bool> fails nothing {
  claim result

  var other = with_secret(db, user, secret) else return proof_only(true)
  first = outcome(() => approvals.approve(user, edit db, edit tx, seen))

  // allow(lost-edit): only the reply matters.
  second = outcome(() => approvals.approve(user, edit other, edit tx, seen))
  proof_only(identical(first, second))
}

pub fn approving_several_keeps_the_secret(
  edit db: State,
  edit tx: Tx,
  user: User,
  secret: Secret,
  ticked: Seen<List<Version>>,
) -> ProofOnly<Bool> fails nothing {
  claim result

  var other = with_secret(db, user, secret) else return proof_only(true)
  first = outcome(() => approvals.approve_each(user, edit db, edit tx, ticked))

  // allow(lost-edit): only the reply matters.
  second = outcome(() => approvals.approve_each(user, edit other, edit tx, ticked))
  proof_only(identical(first, second))
}

pub fn sending_back_keeps_the_secret(
  edit db: State,
  edit tx: Tx,
  user: User,
  secret: Secret,
  seen: Seen<Version>,
  note: Note,
) -> ProofOnly<Bool> fails nothing {
  claim result

  var other = with_secret(db, user, secret) else return proof_only(true)
  first = outcome(() => approvals.send_back(user, edit db, edit tx, seen, note))

  // allow(lost-edit): only the reply matters.
  second = outcome(() => approvals.send_back(user, edit other, edit tx, seen, note))
  proof_only(identical(first, second))
}

pub fn checking_in_keeps_the_secret(
  edit db: State,
  edit tx: Tx,
  user: User,
  secret: Secret,
  seen: Seen<ShownNight>,
) -> ProofOnly<Bool> fails nothing {
  claim result

  var other = with_secret(db, user, secret) else return proof_only(true)
  first = outcome(() => check_ins.add(user, edit db, edit tx, seen))

  // allow(lost-edit): only the reply matters.
  second = outcome(() => check_ins.add(user, edit other, edit tx, seen))
  proof_only(identical(first, second))
}

// Returns none if the user may know about the change.
fn with_secret(db: State, user: User, secret: Secret) -> State? {
  if user.role >= Role.manager.rank() { return none }
  if db.itineraries.get(secret.id)?.owner == user.id or secret.row?.owner == user.id { return none }
  var other = copy db
  if secret.row is some(row) {
    other.itineraries.put(secret.id, row)
  } else {
    other.itineraries.remove(secret.id)
  }

  other
}

type Reply =
  | itinerary(ShownItinerary)
  | rows(List<ListedItinerary>)
  | summaries(List<VisitSummary>)
  | count(Int)
  | week(Week)
  | absentees(List<Absentee>)

fn answer(db: State, user: User, now: Now, query: Query) -> Reply {
  match query {
    :one(id) => :itinerary(itineraries.one(user, db, now, id))
    :to_edit(id) => :itinerary(itineraries.to_edit(user, db, now, id))
    :list => :rows(approvals.list(user, db, now))
    :count_waiting => :count(approvals.count_waiting(user, db, now))
    :week(day) => :week(expected.week(user, db, now, day))
    :at_risk(proposed) => :summaries(setup.at_risk(user, db, now, proposed))
    :overdue => :absentees(overdue.absentees(db, user, now, _ => ""))
    :count_overdue => :count(overdue.count(user, db, now))
  }
}

// A refusal can give a secret away too, so it's compared like any reply.
type Outcome<T, E> = replied(T) | refused(E)

fn outcome<T, E>(call: fn() -> T fails E) -> Outcome<T, E> {
  :replied(call() catch refusal { return :refused(refusal) })
}
