// Everything that follows when a booking's status changes.
import server/saved_state { Tx }
import ./actions
import ./appeal_specs { has_true_turns, is_going, places_follow }
import ./booking { Booking, Status }
import ./cancellations
import ./change_specs {
  has_only_advanced, has_only_ended, has_only_recorded, has_only_withdrawn_from, is_same_change,
}
import ./ledger
import ./ledger_specs { totals_follow }
import ./line
import ./notices
import ./promises
import ./state { State }

pub fn advance(edit db: State, edit tx: Tx, id: Str, status: Status) {
  claim has_only_advanced(old db, db, id, status, tx.now) and is_same_change(old tx, tx)
  claim totals_follow(old db, db) and places_follow(old db, db)
  claim if has_true_turns(old db) { has_true_turns(db) }
  claim promises.tries_are_only_used_up(old db, db, tx.now)
  claim promises.tries_go_one_at_a_time(old db, db, tx.now)
  claim promises.each_request_uses_a_try(old db, db)
  claim promises.each_turn_uses_a_try(old db, db, tx.now)

  vacated = record(edit db, edit tx, id, status)
  prove if has_true_turns(old db) { has_true_turns(db) }
  if vacated is some(appeal_id) { line.fill(edit db, edit tx, appeal_id, 1) }
}

// Does all but pass a place on. If one has to go down an appeal's line, this returns the appeal's
// id.
pub fn record(edit db: State, edit tx: Tx, id: Str, status: Status) -> Text? {
  claim has_only_recorded(old db, db, id, status) and is_same_change(old tx, tx)
  claim if result is some(appeal_id) {
    is_going(db, appeal_id) and status is :declined | :expired | :dropped
  }

  ledger.set_status(edit db, id, status)
  changed = db.bookings.get(id) else panic("it has just been saved")
  if changed.appeal_id() is some(appeal_id) {
    return record_in_appeal(edit db, edit tx, appeal_id, changed)
  }

  cancellations.note_status(edit db, id, changed)
  notices.tell_of_status(edit db, edit tx, changed)
  none
}

fn record_in_appeal(edit db: State, edit tx: Tx, appeal_id: Str, changed: Booking) -> Text? {
  var appeal = line.saved(db, appeal_id)
  if changed.job != appeal.opening.job { panic("an appeal asks only for its own job") }

  is_vacated = changed.status is :declined | :expired | :dropped
  if is_vacated { appeal.short += 1 }
  if changed.status is :withdrawn { appeal.needed -= 1 }
  db.appeals.put(appeal_id, appeal)

  if appeal.is_canceled or not is_vacated {
    notices.tell_of_status(edit db, edit tx, changed)
    return none
  }

  // Of a decline or an expiry, the organizer hears only if it leaves a place short. It always does
  // for cover, since the line has already given up on that place.
  if changed.status is :dropped {
    notices.tell_of_status(edit db, edit tx, changed)
  } else if changed.origin is :appeal_cover(_) {
    notices.tell_of_shortfall(edit db, edit tx, appeal)
    return none
  }

  appeal_id
}

pub fn cancel_appeal(edit db: State, edit tx: Tx, id: Str) {
  line.close_each(edit db, [id], tx.now)
  withdraw_all(edit db, edit tx, id)
}

fn withdraw_all(edit db: State, edit tx: Tx, appeal_id: Str) {
  claim has_only_ended(old db, db, tx.now) and has_only_withdrawn_from(old db, db, appeal_id)
  claim is_same_change(old tx, tx)

  for id in db.bookings.all_with_key(it => it.appeal, appeal_id).keys() {
    invariant has_only_ended(old db, db, tx.now) and has_only_withdrawn_from(old db, db, appeal_id)
    invariant is_same_change(old tx, tx)

    booking = db.bookings.get(id) else panic("no booking is deleted")
    if actions.refusal(booking, :withdraw, tx.now) is none {
      _ = record(edit db, edit tx, id, :withdrawn)
    }
  }
}
