// What happens to someone's bookings when they leave, so that nobody is left waiting for them.
import server/saved_state { Tx }
import ./actions { Action }
import ./gaps
import ./ledger_specs { has_only_ended }
import ./lifecycle
import ./state { State }

pub fn leave(edit db: State, edit tx: Tx, person_id: Str) {
  _ = db.volunteers.update(person_id, volunteer => { volunteer.has_left = true })
  _ = db.organizers.update(person_id, organizer => { organizer.standing = :refused })
  end_bookings(edit db, edit tx, volunteer_ids: [person_id], organizer_ids: [person_id])
}

// Their entries are listed again, but as an organizer they need a new approval.
pub fn come_back(edit db: State, person_id: Str) {
  _ = db.volunteers.update(person_id, volunteer => { volunteer.has_left = false })
}

// Declines, cancels or withdraws whatever these people still could themselves, and stops looking
// for cover for the organizers.
pub fn end_bookings(edit db: State, edit tx: Tx, volunteer_ids: [Text], organizer_ids: [Text]) {
  claim has_only_ended(old db, db, tx.now) and tx.role == (old tx).role and tx.now == (old tx).now

  gaps.close_all_of(edit db, organizer_ids)
  for id in db.bookings.all().keys() {
    invariant has_only_ended(old db, db, tx.now)
      and tx.role == (old tx).role
      and tx.now == (old tx).now

    booking = db.bookings.get(id) else continue
    action: Action = if organizer_ids.has(booking.job.organizer_id) {
      :withdraw
    } else if not volunteer_ids.has(booking.volunteer_id) {
      continue
    } else if booking.status is :pending {
      :decline
    } else {
      :drop
    }

    if actions.refusal(booking, action, tx.now) is none {
      lifecycle.advance(edit db, edit tx, id, action.outcome)
    }
  }
}
