// Everything that follows when a booking's status changes.
import server/saved_state { Tx }
import ./booking { Status }
import ./gaps
import ./ledger
import ./notices
import ./state { State }

pub fn advance(edit db: State, edit tx: Tx, id: Str, status: Status) {
  ledger.set_status(edit db, id, status)
  if status is :dropped { gaps.open(edit db, id) }
  if status is :withdrawn { gaps.note_withdrawal(edit db, id) }
  if db.bookings.get(id) is some(moved) { notices.tell_of_status(db, edit tx, moved) }
}
