// What proofs say about a volunteer's hours: the monthly totals, and whether a booking has room.
// These never run.
import time
import server/private_rows
import ../share/slot { Slot }
import ./booking { Booking, month_key, MonthKey }
import ./promises
import ./state { State }

// ## Monthly totals

// state.stet proves that a new server starts with this, and that every change keeps it.
pub spec fn has_true_totals(db: State) -> Bool {
  every month: MonthKey { (db.used.row(month) else 0) == held_under(db, month) }
}

spec fn held_under(db: State, month: MonthKey) -> Int {
  db.bookings.sum(it => if it.month() == month { it.held() } else { 0 })
}

pub spec fn totals_follow(before: State, after: State) -> Bool {
  every month: MonthKey {
    (after.used.row(month) else 0) - (before.used.row(month) else 0)
      == after.bookings.sum_change(before.bookings, it => if it.month() == month {
        it.held()
      } else {
        0
      })
  }
}

// The total that the ledger looks up is the one that the volunteer would work out by hand.
pub proof fn totals_are_calendar_months(db: State, volunteer_id: Str, date: time.Date) {
  about has_true_totals(db), promises.minutes_in_month(db, volunteer_id, date)
  claim if has_true_totals(db) {
    (db.used.row(month_key(volunteer_id, date)) else 0)
      == promises.minutes_in_month(db, volunteer_id, date)
  }

  prove held_under(db, month_key(volunteer_id, date))
    == promises.minutes_in_month(db, volunteer_id, date)
}

// ## Room for a new booking

// This is `promises.can_take`, going by the month's saved total.
pub spec fn has_room(db: State, volunteer_id: Str, slot: Slot) -> Bool {
  claim if has_true_totals(db) { result == promises.can_take(db, volunteer_id, slot) }

  promises.limits_set_by(db, volunteer_id) is some(limits)
    and not promises.is_rest_day(limits, slot.date)
    and (db.used.row(month_key(volunteer_id, slot.date)) else 0) + slot.minutes()
      <= limits.minutes()
    and every id: Text {
      if db.bookings.row(id) is some(other) {
        not promises.is_in_the_way(other, volunteer_id, slot)
      }
    }
}

pub spec fn has_no_more_room(before: State, after: State) -> Bool {
  every other: Booking {
    if has_room(after, other.volunteer_id, other.slot) {
      has_room(before, other.volunteer_id, other.slot)
    }
  }
}

// Each of `taken` was wanted, had room, and has been saved.
pub spec fn are_taken_from(
  taken: [(Text, Booking)],
  wanted: [(Text, Booking)],
  before: State,
  after: State,
) -> Bool {
  taken.size <= wanted.size and every pair in taken {
    (any other in wanted { identical(other, pair) })
      and has_room(before, pair.1.volunteer_id, pair.1.slot)
      and identical(after.bookings.row(pair.0), some(pair.1))
  }
}

// The booking has been saved, or there's no room for it.
pub spec fn is_settled(db: State, id: Str, booking: Booking) -> Bool {
  identical(db.bookings.row(id), some(booking))
    or not has_room(db, booking.volunteer_id, booking.slot)
}

// ## A booking that has been saved

// The month's total already includes it, and it's on no rest day and clashes with no other booking.
pub spec fn is_within_limits(db: State, id: Str, added: Booking) -> Bool {
  db.limits.row(added.volunteer_id) is some(stored)
    and stored.read(private_rows.read_as(added.volunteer_id)) is some(limits)
    and not limits.is_resting(added.slot.date)
    and (db.used.row(added.month()) else 0) <= limits.minutes()
    and every other_id: Text {
      if other_id != id and db.bookings.row(other_id) is some(other) { are_apart(added, other) }
    }
}

// What's been added hasn't crowded out any booking that was there.
pub spec fn stay_within_limits(before: State, after: State) -> Bool {
  every id: Text {
    if before.bookings.row(id) is some(other) and is_within_limits(before, id, other) {
      is_within_limits(after, id, other)
    }
  }
}

spec fn are_apart(a: Booking, b: Booking) -> Bool {
  a.volunteer_id != b.volunteer_id
    or not a.status.is_open()
    or not b.status.is_open()
    or not b.slot.clashes(a.slot)
}

// If two slots clash, the volunteer is out for both on setting out for the later one.
pub proof fn clashing_is_sharing_a_minute(a: Slot, b: Slot) {
  claim a.clashes(b) == promises.share_a_minute(a, b)

  spec later = max(a.sets_out(), b.sets_out())
  prove if a.clashes(b) { promises.is_out(a, later) and promises.is_out(b, later) }
}
