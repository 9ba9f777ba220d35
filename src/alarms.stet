// An alarm is the mark, in `State.alarms`, on an itinerary whose visitor is overdue. Raising one
// queues the mail, so that goes once each time that someone becomes overdue.
import server/backend { Tx }
import server/jobs
import server/private_rows
import ./itinerary { Itinerary }
import ./itinerary_mail
import ./state { State, database }

// Runs until the server stops. The mail has to go within 10 minutes, and this leaves it half of
// that.
pub fn watch() { jobs.every(database, "overdue", 5m, sweep) }

// This has no user, so it opens the rows itself. All that it learns is who is overdue.
pub fn sweep(edit db: State, edit tx: Tx) {
  due = db.due_nights(tx.now)
  for row in db.itineraries.all() {
    (id, visitor_id) = (row.key(), row.read(it => copy it.owner))
    is_overdue = row.read(it => it.read(private_rows.read_as(it.owner))?.is_overdue(due) == true)
    if is_overdue and not db.alarms.has(id) {
      db.alarms.insert(id, tx.now)
      itinerary_mail.queue_overdue(edit tx, visitor_id, id)
    }
  }
}

// Call this at any change that may end being overdue. A sweep couldn't do it, since they may be
// overdue again by the next one, and that calls for a new mail.
pub fn clear_if_settled(edit db: State, edit tx: Tx, id: Str, itinerary: Itinerary) {
  if itinerary.is_overdue(db.due_nights(tx.now)) { return }
  db.alarms.remove(id)
  itinerary_mail.drop_overdue(edit tx, id)
}
