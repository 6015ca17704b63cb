// What each step of a change may do to the store, as the function that makes it claims. The proofs
// of `State.rules` rest on these, and they never run. Where one says "all that has changed", that's
// apart from any mail that it posts.
import server/saved_state { Tx }
import ./appeal { Appeal }
import ./appeal_specs { has_paid_for, has_same_terms, has_true_turns, needs_no_more, places_follow }
import ./booking { Booking, Status }
import ./ledger_specs { is_within_limits, stay_within_limits, totals_follow }
import ./openings { Opening }
import ./promises { tries_today }
import ./state { State }

// ## What the steps share

// These are the tables that asking, answering and canceling may change, so list a new one here if
// they change it too. A step that leaves one of them alone says so itself.
pub spec fn has_only_touched_jobs(before: State, after: State) -> Bool {
  identical(after, State {
    ..before,
    bookings: after.bookings,
    used: after.used,
    cancellations: after.cancellations,
    appeals: after.appeals,
    tries: after.tries,
    volunteers: after.volunteers,
    outbox: after.outbox,
  })
}

pub spec fn is_same_change(before: Tx, after: Tx) -> Bool {
  after.now == before.now and after.role == before.role and after.user_id == before.user_id
}

spec fn nobody_comes_or_goes(before: State, after: State) -> Bool {
  every id: Text {
    after.volunteers.row(id)?.has_left == before.volunteers.row(id)?.has_left
  }
}

// ## Adding bookings, and changing their status

// All that has changed is that some of `wanted` have been added, each within its volunteer's
// limits.
pub spec fn has_only_added(before: State, after: State, wanted: [(Text, Booking)]) -> Bool {
  identical(after, State { ..before, bookings: after.bookings, used: after.used })
    and totals_follow(before, after)
    and every id: Text {
      if before.bookings.row(id) is none and after.bookings.row(id) is some(added) {
        (any pair in wanted { identical(pair.1, added) }) and is_within_limits(after, id, added)
      } else {
        identical(after.bookings.row(id), before.bookings.row(id))
      }
    }
}

// All that has changed is one booking's status, and what follows from that for its cancellation or
// appeal.
pub spec fn has_only_recorded(before: State, after: State, id: Str, status: Status) -> Bool {
  has_only_touched_jobs(before, after)
    and identical(after.tries, before.tries)
    and identical(after.volunteers, before.volunteers)
    and totals_follow(before, after)
    and places_follow(before, after)
    and after.bookings.differs_only_at(before.bookings, id)
    and before.bookings.row(id) is some(was)
    and was.status.can_become(status)
    and identical(after.bookings.row(id), some(Booking { ..was, status }))
    and every appeal_id: Text {
      if was.appeal_id() == appeal_id {
        before.appeals.row(appeal_id)?.opening.job == was.job
          and needs_no_more(before.appeals.row(appeal_id), after.appeals.row(appeal_id))
          and (status is :withdrawn
            or after.appeals.row(appeal_id)?.needed == before.appeals.row(appeal_id)?.needed)
      } else {
        identical(after.appeals.row(appeal_id), before.appeals.row(appeal_id))
      }
    }
}

// All that has changed is one booking's status, its cancellation or appeal, and whoever that then
// asked.
pub spec fn has_only_advanced(
  before: State,
  after: State,
  id: Str,
  status: Status,
  now: Moment,
) -> Bool {
  has_only_touched_jobs(before, after)
    and before.bookings.row(id) is some(was)
    and was.status.can_become(status)
    and identical(after.bookings.row(id), some(Booking { ..was, status }))
    and (every appeal_id: Text {
      has_same_terms(before.appeals.row(appeal_id), after.appeals.row(appeal_id))
        or (status is :withdrawn
          and before.appeals.row(appeal_id)?.opening.job == was.job
          and needs_no_more(before.appeals.row(appeal_id), after.appeals.row(appeal_id)))
    })
    and every other_id: Text {
      if before.bookings.row(other_id) is none and after.bookings.row(other_id) is some(added) {
        is_within_limits(after, other_id, added) and is_asked_in_turn(before, after, added, now)
      } else {
        other_id == id or identical(after.bookings.row(other_id), before.bookings.row(other_id))
      }
    }
}

// All that has changed is that some open bookings have been declined or canceled, in good time.
pub spec fn has_only_ended(before: State, after: State, moment: Moment) -> Bool {
  has_only_touched_jobs(before, after)
    and identical(after.tries, before.tries)
    and identical(after.volunteers, before.volunteers)
    and totals_follow(before, after)
    and places_follow(before, after)
    and (every id: Text { needs_no_more(before.appeals.row(id), after.appeals.row(id)) })
    and every id: Text {
      identical(after.bookings.row(id), before.bookings.row(id))
        or (before.bookings.row(id) is some(was)
          and after.bookings.row(id) is some(now)
          and identical(now, Booking { ..was, status: now.status })
          and was.status.can_become(now.status)
          and promises.is_time_for(was, now.status, moment)
          and now.status is :declined | :dropped | :withdrawn)
    }
}

// ## Going down an appeal's line

// All that has changed is that this appeal has been made, taken over cancellations and gone down
// its line.
pub spec fn has_only_started(
  before: State,
  after: State,
  id: Str,
  opening: Opening,
  now: Moment,
) -> Bool {
  has_only_touched_jobs(before, after)
    and has_only_added_turns(before, after, now)
    and promises.tries_go_one_at_a_time(before, after, now)
    and before.appeals.row(id) is none
    and after.appeals.row(id)?.opening == opening
    and after.appeals.differs_only_at(before.appeals, id)
    and every booking_id: Text {
      if promises.new_booking(before, after, booking_id) is some(added) {
        added.origin == :turn(id)
      }
    }
}

// All that has changed is that some appeals have gone down their lines.
pub spec fn has_only_asked(before: State, after: State, now: Moment) -> Bool {
  has_only_touched_jobs(before, after)
    and identical(after.cancellations, before.cancellations)
    and has_only_added_turns(before, after, now)
    and every id: Text {
      has_same_terms(before.appeals.row(id), after.appeals.row(id))
    }
}

spec fn has_only_added_turns(before: State, after: State, now: Moment) -> Bool {
  totals_follow(before, after)
    and stay_within_limits(before, after)
    and places_follow(before, after)
    and promises.tries_are_only_used_up(before, after, now)
    and (if has_true_turns(before) { has_true_turns(after) })
    and nobody_comes_or_goes(before, after)
    and every id: Text {
      if before.bookings.row(id) is none and after.bookings.row(id) is some(added) {
        is_within_limits(after, id, added) and is_asked_in_turn(before, after, added, now)
      } else {
        identical(after.bookings.row(id), before.bookings.row(id))
      }
    }
}

spec fn is_asked_in_turn(before: State, after: State, added: Booking, now: Moment) -> Bool {
  (organizer_id, volunteer_id) = (added.job.organizer_id, added.volunteer_id)
  added.origin is :turn(appeal_id)
    and promises.is_for_appeal(after, appeal_id, added)
    and promises.has_its_deadline(added, now)
    and before.organizers.row(organizer_id)?.standing == :approved
    and tries_today(after, organizer_id, volunteer_id, now)
      > tries_today(before, organizer_id, volunteer_id, now)
    and any entry_id: Text {
      before.entries.row(entry_id) is some(entry)
        and promises.is_in_directory(before, entry)
        and entry.volunteer_id == volunteer_id
        and entry.offer.travel == added.slot.travel
    }
}

pub spec fn has_only_tried(before: State, after: State, id: Str, now: Moment) -> Bool {
  identical(after, State { ..before, appeals: after.appeals, tries: after.tries })
    and has_paid_for(before, after, id, now)
    and promises.tries_are_only_used_up(before, after, now)
    and has_same_terms(before.appeals.row(id), after.appeals.row(id))
    and after.appeals.row(id)?.short == before.appeals.row(id)?.short
}

// All that has changed is that `added` has been saved, in one of the appeal's short places.
pub spec fn has_only_placed(before: State, after: State, id: Str, added: Booking) -> Bool {
  has_only_touched_jobs(before, after)
    and identical(after.cancellations, before.cancellations)
    and identical(after.tries, before.tries)
    and totals_follow(before, after)
    and stay_within_limits(before, after)
    and places_follow(before, after)
    and nobody_comes_or_goes(before, after)
    and after.appeals.differs_only_at(before.appeals, id)
    and has_same_terms(before.appeals.row(id), after.appeals.row(id))
    and identical(after.appeals.row(id)?.tried, before.appeals.row(id)?.tried)
    and before.appeals.row(id) is some(was)
    and after.appeals.row(id)?.short == was.short - 1
    and any booking_id: Text {
      before.bookings.row(booking_id) is none
        and identical(after.bookings.row(booking_id), some(added))
        and after.bookings.differs_only_at(before.bookings, booking_id)
        and is_within_limits(after, booking_id, added)
    }
}

// ## Canceling an appeal

// All that has changed is that some of these appeals have been marked as canceled.
pub spec fn has_only_closed(before: State, after: State, ids: [Text]) -> Bool {
  identical(after, State { ..before, appeals: after.appeals }) and every id: Text {
    identical(after.appeals.row(id), before.appeals.row(id))
      or (ids.has(id)
        and before.appeals.row(id) is some(was)
        and identical(after.appeals.row(id), some(Appeal { ..was, is_canceled: true })))
  }
}

// Whatever has changed is this appeal, or one of its requests that has been withdrawn.
pub spec fn has_only_withdrawn_from(before: State, after: State, appeal_id: Str) -> Bool {
  (every id: Text {
    id == appeal_id or identical(after.appeals.row(id), before.appeals.row(id))
  })
    and every id: Text {
      identical(after.bookings.row(id), before.bookings.row(id))
        or (after.bookings.row(id) is some(now)
          and now.status is :withdrawn
          and before.appeals.row(appeal_id)?.opening.job == now.job)
    }
}
