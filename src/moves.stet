// Moving a job to another date or other times, which asks its volunteer again.
import calls { Seen }
import time
import server/backend { Tx, User }
import ../share/slot { ClockTime, Slot }
import ./access
import ./actions
import ./availability
import ./booking { Booking }
import ./bookings { Progress }
import ./entry { Entry }
import ./gaps
import ./ledger
import ./notices
import ./requests { Request }
import ./spelling
import ./state { State }
import ./tries

pub data NewTime { date: time.Date, start: ClockTime, end: ClockTime }

// Returns false if the volunteer isn't available then, and never says why. That's an answer and not
// a failure, so that the try which it used is saved.
export mutation make(
  user: User,
  edit db: State,
  edit tx: Tx,
  seen: Seen<Progress>,
  wanted: NewTime,
) -> Bool {
  (id, now) = (seen.value.id, tx.now)
  saved = access.booking_to_move(db, user, id)
  if actions.moving_refusal(saved, now) is some(reason) { fail calls.invalid(reason) }
  if gaps.is_unanswered_cover(db, id, saved) {
    fail calls.invalid(
      "That's cover for a cancellation, so it can be moved only once it's accepted."
    )
  }

  seen.check_unchanged(bookings.progress(id, saved, now))
  slot = slot_for(db, saved, wanted, now)
  tries.check_has_one_left(db, user.id, saved.volunteer_id, now)
  tries.use_one(edit db, user.id, saved.volunteer_id, now)
  if not ledger.move(edit db, id, slot, requests.expiry(slot, now)) { return false }

  availability.note_asked(edit db, saved.volunteer_id, now)
  notices.tell_of_move(edit tx, saved, slot)
  true
}

// Fails unless a new request for the job could have that time. This goes by no secret.
fn slot_for(db: State, saved: Booking, wanted: NewTime, now: Moment) -> Slot {
  entry = listed_entry(db, saved) else fail calls.invalid(
    "They're no longer listed under {saved.job.skill}, so it can't be moved."
  )
  NewTime { date, start, end } = wanted
  request = Request { date, start, end, place: saved.job.place, duty: saved.job.duty }
  slot = requests.slots_of(request, entry.offer.travel, now)[0]
  if slot.is_same_time(saved.slot) {
    fail calls.invalid("That's when it is already. Choose another date or other times.")
  }

  slot
}

fn listed_entry(db: State, saved: Booking) -> Entry? {
  theirs = db.entries.all_with_key(it => it.volunteer, saved.volunteer_id).values()
  theirs.first_where(entry => {
    availability.is_listed(db, entry) and spelling.are_same(entry.offer.skill, saved.job.skill)
  })
}
