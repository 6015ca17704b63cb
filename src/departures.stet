// What happens to someone's bookings when they leave, so that nobody is left waiting for them.
import server/saved_state { Tx }
import ./actions { Action }
import ./appeal_specs { is_going }
import ./cancellations
import ./change_specs { has_only_asked, has_only_ended, is_same_change }
import ./lifecycle
import ./line
import ./state { State }

pub fn leave(edit db: State, edit tx: Tx, person_id: Str) {
  _ = db.volunteers.update(person_id, volunteer => { volunteer.has_left = true })
  _ = db.organizers.update(person_id, organizer => { organizer.standing = :refused })
  end_bookings(edit db, edit tx, volunteer_ids: [person_id], organizer_ids: [person_id])
}

// Their entries are listed again, but as an organizer they need a new approval.
pub fn come_back(edit db: State, person_id: Str) {
  _ = db.volunteers.update(person_id, volunteer => { volunteer.has_left = false })
}

// Declines, cancels or withdraws whatever these people still could themselves. It also cancels the
// organizers' appeals, and stops looking for cover for them.
pub fn end_bookings(edit db: State, edit tx: Tx, volunteer_ids: [Text], organizer_ids: [Text]) {
  // No place is passed on until all of those hours are back, since someone may need them to fit.
  vacated = wind_up(edit db, edit tx, volunteer_ids, organizer_ids)
  pass_on_each(edit db, edit tx, vacated)
}

// Does all of that but pass places on, and returns an appeal's id for each of those.
pub fn wind_up(
  edit db: State,
  edit tx: Tx,
  volunteer_ids: [Text],
  organizer_ids: [Text],
) -> List<Text> {
  cancellations.close_all_of(edit db, organizer_ids)
  appeal_ids = organizer_ids.flat_map(id => db.appeals.all_with_key(it => it.organizer, id).keys())
  line.close_each(edit db, appeal_ids, tx.now)
  end_each(edit db, edit tx, volunteer_ids, organizer_ids)
}

fn pass_on_each(edit db: State, edit tx: Tx, appeal_ids: [Text]) {
  proved require every id in appeal_ids { is_going(db, id) }
  claim has_only_asked(old db, db, tx.now) and is_same_change(old tx, tx)

  for id in appeal_ids {
    invariant has_only_asked(old db, db, tx.now) and is_same_change(old tx, tx)

    line.fill(edit db, edit tx, id, 1)
  }
}

fn end_each(
  edit db: State,
  edit tx: Tx,
  volunteer_ids: [Text],
  organizer_ids: [Text],
) -> List<Text> {
  claim has_only_ended(old db, db, tx.now) and is_same_change(old tx, tx)
  claim every id in result { is_going(db, id) }

  var vacated = List<Text>()
  for id in db.bookings.all().keys() {
    invariant has_only_ended(old db, db, tx.now) and is_same_change(old tx, tx)
    invariant every appeal_id in vacated { is_going(db, appeal_id) }

    booking = db.bookings.get(id) else continue
    action: Action = if organizer_ids.has(booking.job.organizer_id) {
      :withdraw
    } else if not volunteer_ids.has(booking.volunteer_id) {
      continue
    } else if booking.status is :pending {
      :decline
    } else {
      :drop
    }

    if actions.refusal(booking, action, tx.now) is not none { continue }
    if lifecycle.record(edit db, edit tx, id, action.outcome) is some(appeal_id) {
      vacated.push(appeal_id)
    }
  }

  vacated
}
