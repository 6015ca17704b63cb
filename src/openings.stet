// A job that needs someone, and who may be asked to do it.
import ../share/slot { Slot }
import ./availability
import ./booking { Booking, Job }
import ./entry { Entry }
import ./ledger
import ./promises
import ./sample
import ./spelling
import ./state { State }
import ./timing

// The slot's travel is ignored, since each volunteer has their own. `is_made_up` says whether it's
// for the sample town's people or for real ones, who never stand in for each other.
pub data Opening { job: Job, slot: Slot, is_made_up: Bool }

pub fn of_booking(booking: Booking) -> Opening {
  Opening {
    job: booking.job,
    slot: booking.slot,
    is_made_up: sample.is_made_up(booking.volunteer_id),
  }
}

// The same job, with this volunteer's own travel.
pub fn Opening.slot_for(self, entry: Entry) -> Slot { Slot { ..@slot, travel: entry.offer.travel } }

// This goes only by what the organizer can see for themselves.
pub fn is_open_to(db: State, opening: Opening, entry: Entry) -> Bool {
  spelling.are_same(entry.offer.skill, opening.job.skill)
    and availability.is_listed(db, entry)
    and entry.volunteer_id != opening.job.organizer_id
    and sample.is_made_up(entry.volunteer_id) == opening.is_made_up
    and not has_said_no(db, entry.volunteer_id, opening)
}

fn has_said_no(db: State, volunteer_id: Str, opening: Opening) -> Bool {
  claim result == promises.has_said_no(db, volunteer_id, opening.job.organizer_id, opening.slot)

  that_day = db.bookings.all_with_key(it => it.day, (volunteer_id, opening.slot.date)).values()
  that_day.any(other => {
    other.status is :declined | :dropped
      and other.job.organizer_id == opening.job.organizer_id
      and other.slot.overlap(opening.slot) > 0
  })
}

// This goes by the volunteer's private limits.
pub fn fits(db: State, opening: Opening, entry: Entry, now: Moment) -> Bool {
  wanted = opening.slot_for(entry)
  timing.gives_notice(wanted, now) and ledger.is_free(db, entry.volunteer_id, wanted)
}
