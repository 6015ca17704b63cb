// Holds a volunteer's hours and gives them back. Every booking is made and moved on here, which
// keeps each month's total in step with its bookings.
import time
import server/private_rows
import ../share/slot { Slot }
import ./booking { Booking, month_key, MonthKey, Status }
import ./state { State }

// The minutes that are asked for, booked or worked in the month of `date`.
pub fn used(db: State, volunteer_id: Str, date: time.Date) -> Int {
  db.used.get(month_key(volunteer_id, date)) else 0
}

// Whether an open booking, other than `own_id`, has the volunteer out at some time in the slot.
pub fn has_clash(db: State, volunteer_id: Str, slot: Slot, own_id: Str? = none) -> Bool {
  claim result == any id: Text {
    id != own_id
      and db.bookings.row(id) is some(other)
      and other.volunteer_id == volunteer_id
      and other.status.is_open()
      and other.slot.clashes(slot)
  }

  for row in db.bookings.all_with_key(it => it.day, (volunteer_id, slot.date)) {
    other = row.value()
    if row.key() != own_id and other.status.is_open() and other.slot.clashes(slot) { return true }
  }

  false
}

// This reads a volunteer's limits on anyone's behalf, so it only ever says yes or no.
pub fn is_free(db: State, volunteer_id: Str, slot: Slot) -> Bool {
  stored = db.limits.get(volunteer_id) else return false
  limits = stored.read(private_rows.read_as(volunteer_id)) else return false
  not limits.is_resting(slot.date)
    and used(db, volunteer_id, slot.date) + slot.minutes() <= limits.minutes()
    and not has_clash(db, volunteer_id, slot)
}

// Saves each new booking whose volunteer is free for it, in order, and holds its hours.
pub fn hold_each(edit db: State, wanted: [(Text, Booking)]) {
  claim has_only_added(old db, db, wanted)

  for (id, booking) in wanted {
    invariant has_only_added(old db, db, wanted)

    _ = hold(edit db, id, booking)
  }
}

// All that has changed is that some of `wanted` have been added, each within its volunteer's
// limits.
pub spec fn has_only_added(before: State, after: State, wanted: [(Text, Booking)]) -> Bool {
  identical(after, State { ..before, bookings: after.bookings, used: after.used })
    and every id: Text {
      if before.bookings.row(id) is none and after.bookings.row(id) is some(added) {
        (any pair in wanted { identical(pair.1, added) }) and fits(after, id, added)
      } else {
        identical(after.bookings.row(id), before.bookings.row(id))
      }
    }
    and every month: MonthKey {
      (after.used.row(month) else 0) - (before.used.row(month) else 0)
        == after.bookings.sum_change(before.bookings, it => if it.month() == month {
          it.held()
        } else {
          0
        })
    }
}

spec fn fits(db: State, id: Str, added: Booking) -> Bool {
  db.limits.row(added.volunteer_id) is some(stored)
    and stored.read(private_rows.read_as(added.volunteer_id)) is some(limits)
    and not limits.is_resting(added.slot.date)
    and (db.used.row(added.month()) else 0) <= limits.minutes()
    and every other_id: Text {
      if other_id != id and db.bookings.row(other_id) is some(other) { are_apart(added, other) }
    }
}

spec fn are_apart(a: Booking, b: Booking) -> Bool {
  a.volunteer_id != b.volunteer_id
    or not a.status.is_open()
    or not b.status.is_open()
    or not b.slot.clashes(a.slot)
}

fn hold(edit db: State, id: Str, booking: Booking) -> Bool {
  require booking.held() <= booking.slot.minutes()
  claim result == is_free(old db, booking.volunteer_id, booking.slot)
  claim if result { fits(db, id, booking) } else { identical(db, old db) }
  claim every other_id: Text {
    if (old db).bookings.row(other_id) is some(other) and fits(old db, other_id, other) {
      fits(db, other_id, other)
    }
  }

  if not is_free(db, booking.volunteer_id, booking.slot) { return false }
  db.bookings.insert(id, booking)
  adjust(edit db, booking, booking.held())
  true
}

pub fn set_status(edit db: State, id: Str, status: Status) {
  // Canceling, declining or expiring gives back exactly what was held, travel included.
  claim if (old db).bookings.row(id) is some(was)
      and status is :withdrawn | :dropped | :declined | :expired {
    used(db, was.volunteer_id, was.slot.date)
      == used(old db, was.volunteer_id, was.slot.date) - was.slot.minutes()
  }

  saved = db.bookings.get(id) else panic("the caller has just found it")
  if not saved.status.can_become(status) { panic("the caller has checked its status") }

  moved = Booking { ..saved, status }
  db.bookings.put(id, moved)
  adjust(edit db, saved, moved.held() - saved.held())
}

fn adjust(edit db: State, booking: Booking, minutes: Int) {
  db.used.put(booking.month(), (db.used.get(booking.month()) else 0) + minutes)
}
