// Holds a volunteer's hours and gives them back. Every booking is made and changed here, which
// keeps each month's total in step with its bookings.
import time
import server/private_rows
import ../share/slot { Slot }
import ./appeal_specs { takes_places }
import ./booking { Booking, month_key, MonthKey, Status }
import ./change_specs { has_only_added }
import ./ledger_specs {
  are_taken_from, has_no_more_room, has_room, has_true_totals, is_settled, is_within_limits,
  stay_within_limits,
}
import ./promises { can_move, can_take }
import ./state { State }

// The minutes that are asked for, booked or worked in the month of `date`.
pub fn used(db: State, volunteer_id: Str, date: time.Date) -> Int {
  db.used.get(month_key(volunteer_id, date)) else 0
}

// Whether an open booking, other than `own_id`, has the volunteer out at some time in the slot.
pub fn has_clash(db: State, volunteer_id: Str, slot: Slot, own_id: Str? = none) -> Bool {
  claim result == any id: Text {
    id != own_id
      and db.bookings.row(id) is some(other)
      and other.volunteer_id == volunteer_id
      and other.status.is_open()
      and other.slot.clashes(slot)
  }

  for row in db.bookings.all_with_key(it => it.day, (volunteer_id, slot.date)) {
    other = row.value()
    if row.key() != own_id and other.status.is_open() and other.slot.clashes(slot) { return true }
  }

  false
}

// This reads a volunteer's limits on anyone's behalf, so it only ever says yes or no. `own_id` is a
// booking that would move to the slot, so its hours and its time don't count against it.
pub fn is_free(db: State, volunteer_id: Str, slot: Slot, own_id: Str? = none) -> Bool {
  claim if own_id is none { result == has_room(db, volunteer_id, slot) }
  claim if own_id is none and has_true_totals(db) { result == can_take(db, volunteer_id, slot) }
  claim if own_id is some(id)
      and db.bookings.row(id)?.volunteer_id == volunteer_id
      and has_true_totals(db) {
    result == can_move(db, id, slot)
  }

  prove every other: Slot { other.clashes(slot) == promises.share_a_minute(other, slot) } by {
    ledger_specs.clashing_is_sharing_a_minute(other, slot)
  }

  stored = db.limits.get(volunteer_id) else return false
  limits = stored.read(private_rows.read_as(volunteer_id)) else return false
  freed = if own_id is some(id) { held_in(db, id, month_key(volunteer_id, slot.date)) } else { 0 }
  not limits.is_resting(slot.date)
    and used(db, volunteer_id, slot.date) - freed + slot.minutes() <= limits.minutes()
    and not has_clash(db, volunteer_id, slot, own_id)
}

fn held_in(db: State, id: Str, month: MonthKey) -> Int {
  if db.bookings.get(id) is some(saved) and saved.month() == month { saved.held() } else { 0 }
}

// Saves each new booking whose volunteer is free for it, in order, and holds its hours. Returns
// those that it saved.
pub fn hold_each(edit db: State, wanted: [(Text, Booking)]) -> List<(Text, Booking)> {
  claim has_only_added(old db, db, wanted) and stay_within_limits(old db, db)
  claim every pair in wanted { is_settled(db, pair.0, pair.1) }
  claim are_taken_from(result, wanted, old db, db)
  claim if result.is_empty() {
    every pair in wanted { not has_room(old db, pair.1.volunteer_id, pair.1.slot) }
  }

  claim if wanted.size == 1 and not result.is_empty() {
    (old db).bookings.row(wanted[0].0) is none
      and db.bookings.differs_only_at((old db).bookings, wanted[0].0)
  }

  claim every id: Text { takes_places(old db, db, id, wanted, result.size) }

  var saved = List<(Text, Booking)>()
  for done, (id, booking) in wanted {
    invariant has_only_added(old db, db, wanted) and has_no_more_room(old db, db)
    invariant stay_within_limits(old db, db)
    invariant are_taken_from(saved, wanted, old db, db) and saved.size <= done
    invariant if saved.is_empty() {
      identical(db, old db)
        and every i in 0..done { not has_room(db, wanted[i].1.volunteer_id, wanted[i].1.slot) }
    }

    invariant every i in 0..done { is_settled(db, wanted[i].0, wanted[i].1) }
    invariant if wanted.size == 1 and not saved.is_empty() {
      (old db).bookings.row(wanted[0].0) is none
        and db.bookings.differs_only_at((old db).bookings, wanted[0].0)
    }

    invariant every appeal_id: Text { takes_places(old db, db, appeal_id, wanted, saved.size) }

    if hold(edit db, id, booking) { saved.push((id, booking)) }
  }

  saved
}

// Returns false if its volunteer isn't free.
fn hold(edit db: State, id: Str, booking: Booking) -> Bool {
  require booking.held() <= booking.slot.minutes()
  claim result == is_free(old db, booking.volunteer_id, booking.slot)
  claim if result { is_within_limits(db, id, booking) } else { identical(db, old db) }
  claim stay_within_limits(old db, db) and has_no_more_room(old db, db)

  if not is_free(db, booking.volunteer_id, booking.slot) { return false }
  db.bookings.insert(id, booking)
  adjust(edit db, booking, booking.held())
  true
}

// Gives an open booking another slot, where it waits for an answer again. Returns false if its
// volunteer isn't free.
pub fn move(edit db: State, id: Str, slot: Slot, expires: Moment) -> Bool {
  claim promises.nobody_loses_a_rest_day(old db, db)

  saved = db.bookings.get(id) else panic("the caller has just found it")
  if not is_free(db, saved.volunteer_id, slot, own_id: id) { return false }

  moved = Booking { ..saved, slot, expires, status: :pending, moved_from: saved.slot }
  db.bookings.put(id, moved)
  adjust(edit db, saved, -saved.held())
  adjust(edit db, moved, moved.held())
  true
}

pub fn set_status(edit db: State, id: Str, status: Status) {
  // Canceling, declining or expiring gives back exactly what was held, travel included.
  claim if (old db).bookings.row(id) is some(was)
      and status is :withdrawn | :dropped | :declined | :expired {
    used(db, was.volunteer_id, was.slot.date)
      == used(old db, was.volunteer_id, was.slot.date) - was.slot.minutes()
  }

  // Saying yes costs no more than was held when they were asked.
  claim if (old db).bookings.row(id) is some(was) and status is :accepted {
    used(db, was.volunteer_id, was.slot.date) == used(old db, was.volunteer_id, was.slot.date)
  }

  saved = db.bookings.get(id) else panic("the caller has just found it")
  if not saved.status.can_become(status) { panic("the caller has checked its status") }

  changed = Booking { ..saved, status }
  db.bookings.put(id, changed)
  adjust(edit db, saved, changed.held() - saved.held())
}

fn adjust(edit db: State, booking: Booking, minutes: Int) {
  db.used.put(booking.month(), (db.used.get(booking.month()) else 0) + minutes)
}
