// What going down an appeal's line keeps true. The proofs of `State.rules` rest on these, and they
// never run. Where one says "all that has changed", that's apart from any mail that it posts.
import server/saved_state { Tx }
import ./appeal { Appeal }
import ./booking { Booking, Status }
import ./ledger_specs { fits, needs_no_more, still_fit, totals_follow }
import ./openings { Opening }
import ./promises { tries_today }
import ./state { State }

// state.stet proves that a new server starts with this and the next, and that every change keeps
// them.
pub spec fn has_true_places(db: State) -> Bool {
  every id: Text { filled(db, id) == taken(db, id) }
}

pub spec fn has_true_turns(db: State) -> Bool {
  promises.no_appeal_asks_anyone_twice(db) and every id: Text {
    if db.bookings.row(id) is some(booking) and booking.origin is :turn(appeal_id) {
      has_tried(db, appeal_id, booking.volunteer_id)
    }
  }
}

// This counts as the store's own check does. `promises.no_appeal_has_too_many` has its own count.
pub spec fn taken(db: State, id: Str) -> Int {
  db.bookings.sum(it => if (it.appeal_id() else "") == id { it.places() } else { 0 })
}

spec fn filled(db: State, id: Str) -> Int {
  if db.appeals.row(id) is some(appeal) { appeal.needed - appeal.short } else { 0 }
}

pub spec fn has_tried(db: State, id: Str, volunteer_id: Str) -> Bool {
  db.appeals.row(id) is some(appeal) and appeal.tried.has(volunteer_id)
}

pub spec fn places_taken(before: State, after: State, id: Str) -> Int? {
  after.bookings.sum_change(before.bookings, it => if (it.appeal_id() else "") == id {
    it.places()
  } else {
    0
  })
}

pub spec fn places_follow(before: State, after: State) -> Bool {
  every id: Text {
    (if after.appeals.row(id) is some(now) { now.needed - now.short } else { 0 })
        - (if before.appeals.row(id) is some(was) { was.needed - was.short } else { 0 })
      == after.bookings.sum_change(before.bookings, it => if (it.appeal_id() else "") == id {
        it.places()
      } else {
        0
      })
  }
}

// All that has changed is that some appeals have gone down their lines.
pub spec fn has_only_asked(before: State, after: State, now: Moment) -> Bool {
  identical(after, State {
    ..before,
    bookings: after.bookings,
    used: after.used,
    appeals: after.appeals,
    tries: after.tries,
    volunteers: after.volunteers,
    outbox: after.outbox,
  })
    and has_only_added_turns(before, after, now)
    and every id: Text {
      has_same_terms(before.appeals.row(id), after.appeals.row(id))
    }
}

// All that has changed is that this appeal has been made, taken over cancellations and gone down
// its line.
pub spec fn has_only_started(
  before: State,
  after: State,
  id: Str,
  opening: Opening,
  now: Moment,
) -> Bool {
  identical(after, State {
    ..before,
    bookings: after.bookings,
    used: after.used,
    cancellations: after.cancellations,
    appeals: after.appeals,
    tries: after.tries,
    volunteers: after.volunteers,
    outbox: after.outbox,
  })
    and has_only_added_turns(before, after, now)
    and promises.tries_go_one_at_a_time(before, after, now)
    and before.appeals.row(id) is none
    and after.appeals.row(id)?.opening == opening
    and after.appeals.differs_only_at(before.appeals, id)
    and every booking_id: Text {
      if promises.new_booking(before, after, booking_id) is some(added) {
        added.origin == :turn(id)
      }
    }
}

// All that has changed is one booking's status, its cancellation or appeal, and whoever that then
// asked.
pub spec fn has_only_advanced(
  before: State,
  after: State,
  id: Str,
  status: Status,
  now: Moment,
) -> Bool {
  identical(after, State {
    ..before,
    bookings: after.bookings,
    used: after.used,
    cancellations: after.cancellations,
    appeals: after.appeals,
    tries: after.tries,
    volunteers: after.volunteers,
    outbox: after.outbox,
  })
    and before.bookings.row(id) is some(was)
    and was.status.can_become(status)
    and identical(after.bookings.row(id), some(Booking { ..was, status }))
    and (every appeal_id: Text {
      has_same_terms(before.appeals.row(appeal_id), after.appeals.row(appeal_id))
        or (status is :withdrawn
          and before.appeals.row(appeal_id)?.opening.job == was.job
          and needs_no_more(before.appeals.row(appeal_id), after.appeals.row(appeal_id)))
    })
    and every other_id: Text {
      if before.bookings.row(other_id) is none and after.bookings.row(other_id) is some(added) {
        fits(after, other_id, added) and is_asked_in_turn(before, after, added, now)
      } else {
        other_id == id or identical(after.bookings.row(other_id), before.bookings.row(other_id))
      }
    }
}

spec fn has_only_added_turns(before: State, after: State, now: Moment) -> Bool {
  totals_follow(before, after)
    and still_fit(before, after)
    and places_follow(before, after)
    and promises.tries_are_only_used_up(before, after, now)
    and (if has_true_turns(before) { has_true_turns(after) })
    and nobody_comes_or_goes(before, after)
    and every id: Text {
      if before.bookings.row(id) is none and after.bookings.row(id) is some(added) {
        fits(after, id, added) and is_asked_in_turn(before, after, added, now)
      } else {
        identical(after.bookings.row(id), before.bookings.row(id))
      }
    }
}

spec fn has_same_terms(before: Appeal?, after: Appeal?) -> Bool {
  if before is some(was) and after is some(now) {
    identical(now.opening, was.opening)
      and now.needed == was.needed
      and now.is_canceled == was.is_canceled
  } else {
    before is none and after is none
  }
}

spec fn is_asked_in_turn(before: State, after: State, added: Booking, now: Moment) -> Bool {
  (organizer_id, volunteer_id) = (added.job.organizer_id, added.volunteer_id)
  added.origin is :turn(appeal_id)
    and promises.is_for_appeal(after, appeal_id, added)
    and promises.has_its_deadline(added, now)
    and before.organizers.row(organizer_id)?.standing == :approved
    and tries_today(after, organizer_id, volunteer_id, now)
      > tries_today(before, organizer_id, volunteer_id, now)
    and any entry_id: Text {
      before.entries.row(entry_id) is some(entry)
        and promises.is_in_directory(before, entry)
        and entry.volunteer_id == volunteer_id
        and entry.offer.travel == added.slot.travel
    }
}

// Only this appeal has changed, and one try has gone for each person whom it has newly tried.
pub spec fn has_paid_for(before: State, after: State, id: Str, now: Moment) -> Bool {
  after.appeals.differs_only_at(before.appeals, id)
    and (every booking_id: Text {
      if promises.new_booking(before, after, booking_id) is some(added) {
        added.origin == :turn(id)
      }
    })
    and (every who: Text {
      if has_tried(before, id, who) { has_tried(after, id, who) }
    })
    and every pair: (Text, Text) {
      if before.appeals.row(id)?.opening.job.organizer_id == pair.0
          and has_tried(after, id, pair.1)
          and not has_tried(before, id, pair.1) {
        tries_today(after, pair.0, pair.1, now) == tries_today(before, pair.0, pair.1, now) + 1
      } else {
        after.tries.row(pair) == before.tries.row(pair)
      }
    }
}

pub spec fn is_going(db: State, id: Str) -> Bool { db.appeals.row(id)?.is_canceled == false }

// Saving `count` of `wanted` takes that many of the appeal's places if they're all its own, and
// none if none are.
pub spec fn takes_places(
  before: State,
  after: State,
  id: Str,
  wanted: [(Text, Booking)],
  count: Int,
) -> Bool {
  (if wanted.all(it => promises.place_in(it.1, id) == 0) { places_taken(before, after, id) == 0 })
    and if wanted.all(it => promises.place_in(it.1, id) == 1) {
      places_taken(before, after, id) == count
    }
}

pub spec fn has_only_tried(before: State, after: State, id: Str, now: Moment) -> Bool {
  identical(after, State { ..before, appeals: after.appeals, tries: after.tries })
    and has_paid_for(before, after, id, now)
    and promises.tries_are_only_used_up(before, after, now)
    and has_same_terms(before.appeals.row(id), after.appeals.row(id))
    and after.appeals.row(id)?.short == before.appeals.row(id)?.short
}

// All that has changed is that `added` has been saved, in one of the appeal's short places.
pub spec fn has_only_placed(before: State, after: State, id: Str, added: Booking) -> Bool {
  identical(after, State {
    ..before,
    bookings: after.bookings,
    used: after.used,
    appeals: after.appeals,
    volunteers: after.volunteers,
    outbox: after.outbox,
  })
    and totals_follow(before, after)
    and still_fit(before, after)
    and places_follow(before, after)
    and nobody_comes_or_goes(before, after)
    and after.appeals.differs_only_at(before.appeals, id)
    and has_same_terms(before.appeals.row(id), after.appeals.row(id))
    and identical(after.appeals.row(id)?.tried, before.appeals.row(id)?.tried)
    and before.appeals.row(id) is some(was)
    and after.appeals.row(id)?.short == was.short - 1
    and any booking_id: Text {
      before.bookings.row(booking_id) is none
        and identical(after.bookings.row(booking_id), some(added))
        and after.bookings.differs_only_at(before.bookings, booking_id)
        and fits(after, booking_id, added)
    }
}

spec fn nobody_comes_or_goes(before: State, after: State) -> Bool {
  every id: Text {
    after.volunteers.row(id)?.has_left == before.volunteers.row(id)?.has_left
  }
}

// All that has changed is that some of these appeals have been marked as canceled.
pub spec fn has_only_closed(before: State, after: State, ids: [Text]) -> Bool {
  identical(after, State { ..before, appeals: after.appeals }) and every id: Text {
    identical(after.appeals.row(id), before.appeals.row(id))
      or (ids.has(id)
        and before.appeals.row(id) is some(was)
        and identical(after.appeals.row(id), some(Appeal { ..was, is_canceled: true })))
  }
}

// Whatever has changed is this appeal, or one of its requests that has been withdrawn.
pub spec fn has_only_withdrawn_from(before: State, after: State, appeal_id: Str) -> Bool {
  (every id: Text {
    id == appeal_id or identical(after.appeals.row(id), before.appeals.row(id))
  })
    and every id: Text {
      identical(after.bookings.row(id), before.bookings.row(id))
        or (after.bookings.row(id) is some(now)
          and now.status is :withdrawn
          and before.appeals.row(appeal_id)?.opening.job == now.job)
    }
}

pub spec fn is_same_change(before: Tx, after: Tx) -> Bool {
  after.now == before.now and after.role == before.role and after.user_id == before.user_id
}
