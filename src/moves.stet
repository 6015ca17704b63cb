// Moving a job to another date or other times, which asks its volunteer again.
import calls { Seen }
import time
import server/backend { Tx, User }
import ../share/slot { ClockTime, Slot }
import ./access
import ./actions
import ./availability
import ./booking { Booking }
import ./bookings { Progress }
import ./cover_search
import ./entry { Entry }
import ./ledger
import ./ledger_specs { has_true_totals }
import ./notices
import ./promises { minutes_in_month, minutes_taken_in, tries_today }
import ./spelling
import ./state { State }
import ./timing
import ./tries

pub data NewTime { date: time.Date, start: ClockTime, end: ClockTime }

// Returns false if the volunteer isn't available then, and never says why. That's an answer and not
// a failure, so that the try which it used is saved.
export mutation make(
  user: User,
  edit db: State,
  edit tx: Tx,
  seen: Seen<Progress>,
  wanted: NewTime,
) -> Bool {
  // A move that's refused leaves the job, and everything else but the tries, as it was.
  claim if fails or not result { identical(db, State { ..old db, tries: db.tries }) }

  // One that's taken changes only that job, and gives it the time that was wanted.
  claim if succeeds and result {
    db.bookings.differs_only_at((old db).bookings, seen.value.id)
      and (old db).bookings.row(seen.value.id) is some(was)
      and db.bookings.row(seen.value.id) is some(moved)
      and promises.is_move(was, moved)
      and promises.has_its_deadline(moved, tx.now)
      and is_offered(old db, was, wanted, moved.slot)
  }

  // The job then holds hours for its new time only, in whichever month that is.
  claim if succeeds
      and result
      and (old db).bookings.row(seen.value.id) is some(was)
      and db.bookings.row(seen.value.id) is some(moved) {
    every date: time.Date {
      minutes_in_month(db, was.volunteer_id, date)
        == minutes_in_month(old db, was.volunteer_id, date)
          - minutes_taken_in(was, date)
          + minutes_taken_in(moved, date)
    }
  }

  // A proper move gets an answer, and nothing else does.
  claim succeeds
    == ((old db).bookings.row(seen.value.id) is some(was)
      and may_move(old db, user.id, seen.value, was, (old tx).now)
      and slot_for(old db, was, wanted, (old tx).now) returns _)

  // The answer is just whether the volunteer could take it, and either one uses a try.
  claim if succeeds
      and (old db).bookings.row(seen.value.id) is some(was)
      and slot_for(old db, was, wanted, tx.now) returns slot {
    (if has_true_totals(old db) { result == promises.can_move(old db, seen.value.id, slot) })
      and tries_today(db, user.id, was.volunteer_id, tx.now)
        == tries_today(old db, user.id, was.volunteer_id, tx.now) + 1
  }

  (id, now) = (seen.value.id, tx.now)
  saved = access.booking_to_move(db, user, id)
  if actions.moving_refusal(saved, now) is some(reason) { fail calls.invalid(reason) }
  if cover_search.is_unanswered_cover(db, id, saved) {
    fail calls.invalid(
      "That's cover for a cancellation, so it can be moved only once it's accepted."
    )
  }

  seen.check_unchanged(bookings.progress(id, saved, now))
  slot = slot_for(db, saved, wanted, now)
  tries.check_has_one_left(db, user.id, saved.volunteer_id, now)
  tries.use_one(edit db, user.id, saved.volunteer_id, now)
  if not ledger.move(edit db, id, slot, timing.expiry(slot, now)) { return false }

  availability.note_asked(edit db, saved.volunteer_id, now)
  notices.tell_of_move(edit db, edit tx, saved, slot)
  true
}

// Fails unless a new request for the job could have that time. This goes by no secret.
fn slot_for(db: State, saved: Booking, wanted: NewTime, now: Moment) -> Slot {
  claim if succeeds {
    is_offered(db, saved, wanted, result) and timing.is_in_reach(result, now)
  }

  claim if fails and wanted.start < wanted.end {
    (wanted.date, wanted.start, wanted.end) == (saved.slot.date, saved.slot.start, saved.slot.end)
      or (every slot: Slot { not is_offered(db, saved, wanted, slot) })
      or any slot: Slot {
        is_offered(db, saved, wanted, slot) and not timing.is_in_reach(slot, now)
      }
  }

  entry = entry_for_job(db, saved) else fail calls.invalid(
    "They're no longer listed under {saved.job.skill}, so it can't be moved."
  )
  NewTime { date, start, end } = wanted
  prove if start < end {
    is_offered(db, saved, wanted, Slot { date, start, end, travel: entry.offer.travel })
  }

  slot = timing.checked_slot(date, start, end, entry.offer.travel, now)
  if slot.is_same_time(saved.slot) {
    fail calls.invalid("That's when it is already. Choose another date or other times.")
  }

  slot
}

// The volunteer's entry under the job's heading, if that's in the directory.
fn entry_for_job(db: State, saved: Booking) -> Entry? {
  claim if result is some(entry) {
    offers_job(db, saved, entry) and any id: Text { identical(db.entries.row(id), some(entry)) }
  } else {
    every id: Text {
      if db.entries.row(id) is some(entry) { not offers_job(db, saved, entry) }
    }
  }

  theirs = db.entries.all_with_key(it => it.volunteer, saved.volunteer_id).values()
  prove every entry in theirs { entry.volunteer_id == saved.volunteer_id }
  theirs.first_where(entry => {
    availability.is_listed(db, entry) and spelling.are_same(entry.offer.skill, saved.job.skill)
  })
}

spec fn may_move(db: State, user_id: Str, seen: Progress, was: Booking, now: Moment) -> Bool {
  was.job.organizer_id == user_id
    and db.organizers.row(user_id)?.standing == :approved
    and was.origin is :by_name
    and promises.is_time_to_move(was, now)
    and not (was.status is :pending and is_new_cover(db, seen.id, was))
    and (was.status, seen.stage) is (:pending, :pending) | (:accepted, :accepted)
    and seen.slot == was.slot
    and tries_today(db, user_id, was.volunteer_id, now) < 3
}

// Whether it's cover for a cancellation, and hasn't moved since it began to be.
spec fn is_new_cover(db: State, id: Str, was: Booking) -> Bool {
  any cancellation_id: Text {
    db.cancellations.row(cancellation_id) is some(cancellation)
      and cancellation.requests.has(id)
      and (was.moved_from is none or cancellation.unanswered_moves.has(id))
  }
}

// Whether the slot is the time that was wanted, with the travel of the volunteer's entry under the
// job's heading.
spec fn is_offered(db: State, was: Booking, wanted: NewTime, slot: Slot) -> Bool {
  (slot.date, slot.start, slot.end) == (wanted.date, wanted.start, wanted.end) and any id: Text {
    db.entries.row(id) is some(entry)
      and offers_job(db, was, entry)
      and entry.offer.travel == slot.travel
  }
}

spec fn offers_job(db: State, was: Booking, entry: Entry) -> Bool {
  promises.is_in_directory(db, entry)
    and entry.volunteer_id == was.volunteer_id
    and spelling.are_same(entry.offer.skill, was.job.skill)
}
