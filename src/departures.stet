// What happens to someone's bookings when they leave, so that nobody is left waiting for them.
import server/saved_state { Tx }
import ./actions { Action }
import ./gaps
import ./ledger_specs { has_only_ended }
import ./lifecycle
import ./line
import ./state { State }

pub fn leave(edit db: State, edit tx: Tx, person_id: Str) {
  _ = db.volunteers.update(person_id, volunteer => { volunteer.has_left = true })
  _ = db.organizers.update(person_id, organizer => { organizer.standing = :refused })
  end_bookings(edit db, edit tx, volunteer_ids: [person_id], organizer_ids: [person_id])
}

// Their entries are listed again, but as an organizer they need a new approval.
pub fn come_back(edit db: State, person_id: Str) {
  _ = db.volunteers.update(person_id, volunteer => { volunteer.has_left = false })
}

// Declines, cancels or withdraws whatever these people still could themselves. It also cancels the
// organizers' appeals, and stops looking for cover for them.
pub fn end_bookings(edit db: State, edit tx: Tx, volunteer_ids: [Text], organizer_ids: [Text]) {
  gaps.close_all_of(edit db, organizer_ids)
  appeal_ids = organizer_ids.flat_map(id => db.appeals.all_with_key(it => it.organizer, id).keys())
  line.close_each(edit db, appeal_ids, tx.now)

  // No place is passed on until all of those hours are back, since someone may need them to fit.
  vacated = end_each(edit db, edit tx, volunteer_ids, organizer_ids)
  for appeal_id in vacated { line.fill(edit db, edit tx, appeal_id, 1) }
}

// Returns an appeal's id for each place that has to go down its line.
fn end_each(
  edit db: State,
  edit tx: Tx,
  volunteer_ids: [Text],
  organizer_ids: [Text],
) -> List<Text> {
  claim has_only_ended(old db, db, tx.now) and tx.role == (old tx).role and tx.now == (old tx).now

  var vacated = List<Text>()
  for id in db.bookings.all().keys() {
    invariant has_only_ended(old db, db, tx.now)
      and tx.role == (old tx).role
      and tx.now == (old tx).now

    booking = db.bookings.get(id) else continue
    action: Action = if organizer_ids.has(booking.job.organizer_id) {
      :withdraw
    } else if not volunteer_ids.has(booking.volunteer_id) {
      continue
    } else if booking.status is :pending {
      :decline
    } else {
      :drop
    }

    if actions.refusal(booking, action, tx.now) is not none { continue }
    if lifecycle.record(edit db, edit tx, id, action.outcome) is some(appeal_id) {
      vacated.push(appeal_id)
    }
  }

  vacated
}
