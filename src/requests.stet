// Asking for a volunteer.
import calls
import time
import server/backend { Tx, User }
import ../share/slot { ClockTime, Slot }
import ./access
import ./availability
import ./booking { Booking, Duty, Job, Place }
import ./ledger
import ./state { State }
import ./town_clock

const time_to_answer = 72h

pub data Request { date: time.Date, start: ClockTime, end: ClockTime, place: Place, duty: Duty }

// This never says why a date is unavailable.
pub data Outcome { asked: List<time.Date> = [], unavailable: List<time.Date> = [] }

export mutation make(
  user: User,
  edit db: State,
  edit tx: Tx,
  entry_id: Text,
  request: Request,
) -> Outcome {
  (entry, group) = access.entry_to_request(db, user, entry_id)
  Request { date, start, end, place, duty } = request
  if end <= start {
    fail calls.invalid("It has to end after it starts.", field: "end")
  }

  wanted = Slot { date, start, end, travel: entry.offer.travel }
  availability.check_timing(wanted, tx.now)
  job = Job { organizer_id: user.id, group, skill: entry.offer.skill, place, duty }
  if ask(edit db, edit tx, entry.volunteer_id, job, wanted) {
    Outcome { asked: [date] }
  } else {
    Outcome { unavailable: [date] }
  }
}

// Returns false, and changes nothing, if the volunteer isn't free.
pub fn ask(edit db: State, edit tx: Tx, volunteer_id: Str, job: Job, slot: Slot) -> Bool {
  expires = min(tx.now + time_to_answer, town_clock.moment(slot.date, slot.sets_out()))
  id = tx.new_id()
  if not ledger.hold(edit db, id, Booking { volunteer_id, job, slot, expires }) { return false }

  _ = db.volunteers.update(volunteer_id, volunteer => { volunteer.last_asked = tx.now })
  true
}
