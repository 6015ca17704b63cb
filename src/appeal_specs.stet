// What proofs say about a saved appeal: its places, whom it has tried, and its terms. These never
// run. line_specs.stet says whose turn it is.
import ./appeal { Appeal }
import ./booking { Booking }
import ./promises { tries_today }
import ./state { State }

// ## Its places

// state.stet proves that a new server starts with this, and that every change keeps it.
pub spec fn has_true_places(db: State) -> Bool {
  every id: Text { filled(db, id) == taken(db, id) }
}

spec fn filled(db: State, id: Str) -> Int {
  if db.appeals.row(id) is some(appeal) { appeal.needed - appeal.short } else { 0 }
}

// This counts as the store's own check does. `promises.place_in` has its own count.
spec fn places_of(booking: Booking, id: Str) -> Int {
  if (booking.appeal_id() else "") == id { booking.places() } else { 0 }
}

pub spec fn taken(db: State, id: Str) -> Int { db.bookings.sum(it => places_of(it, id)) }

spec fn newly_taken(before: State, after: State, id: Str) -> Int? {
  after.bookings.sum_change(before.bookings, it => places_of(it, id))
}

pub spec fn places_follow(before: State, after: State) -> Bool {
  every id: Text {
    filled(after, id) - filled(before, id) == newly_taken(before, after, id)
  }
}

// Saving `count` of `wanted` takes that many of the appeal's places if they're all its own, and
// none if none are.
pub spec fn takes_places(
  before: State,
  after: State,
  id: Str,
  wanted: [(Text, Booking)],
  count: Int,
) -> Bool {
  (if wanted.all(it => promises.place_in(it.1, id) == 0) { newly_taken(before, after, id) == 0 })
    and if wanted.all(it => promises.place_in(it.1, id) == 1) {
      newly_taken(before, after, id) == count
    }
}

// ## Whom it has tried

// state.stet proves that a new server starts with this too, and that every change keeps it.
pub spec fn has_true_turns(db: State) -> Bool {
  promises.no_appeal_asks_anyone_twice(db) and every id: Text {
    if db.bookings.row(id) is some(booking) and booking.origin is :turn(appeal_id) {
      has_tried(db, appeal_id, booking.volunteer_id)
    }
  }
}

pub spec fn has_tried(db: State, id: Str, volunteer_id: Str) -> Bool {
  db.appeals.row(id) is some(appeal) and appeal.tried.has(volunteer_id)
}

// Only this appeal has changed, and one try has gone for each person whom it has newly tried.
pub spec fn has_paid_for(before: State, after: State, id: Str, now: Moment) -> Bool {
  after.appeals.differs_only_at(before.appeals, id)
    and (every booking_id: Text {
      if promises.new_booking(before, after, booking_id) is some(added) {
        added.origin == :turn(id)
      }
    })
    and (every who: Text {
      if has_tried(before, id, who) { has_tried(after, id, who) }
    })
    and every pair: (Text, Text) {
      if before.appeals.row(id)?.opening.job.organizer_id == pair.0
          and has_tried(after, id, pair.1)
          and not has_tried(before, id, pair.1) {
        tries_today(after, pair.0, pair.1, now) == tries_today(before, pair.0, pair.1, now) + 1
      } else {
        after.tries.row(pair) == before.tries.row(pair)
      }
    }
}

// ## Its terms

pub spec fn is_going(db: State, id: Str) -> Bool { db.appeals.row(id)?.is_canceled == false }

pub spec fn has_same_terms(before: Appeal?, after: Appeal?) -> Bool {
  if before is some(was) and after is some(now) {
    identical(now.opening, was.opening)
      and now.needed == was.needed
      and now.is_canceled == was.is_canceled
  } else {
    before is none and after is none
  }
}

pub spec fn needs_no_more(before: Appeal?, after: Appeal?) -> Bool {
  if before is some(was) and after is some(now) {
    identical(now.opening, was.opening)
      and identical(now.tried, was.tried)
      and now.is_canceled == was.is_canceled
      and now.needed <= was.needed
  } else {
    before is none and after is none
  }
}
