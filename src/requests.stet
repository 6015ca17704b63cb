// Asking for a volunteer.
import calls
import time
import server/backend { Tx, User }
import ../share/hours { Travel }
import ../share/repeat { DateCount, Repeat }
import ../share/slot { ClockTime, Slot }
import ./access
import ./availability
import ./booking { Booking, Duty, Job, Place }
import ./gaps
import ./ledger
import ./notices
import ./state { State }
import ./town_clock
import ./tries

const time_to_answer = 72h

pub data Request {
  date: time.Date,
  start: ClockTime,
  end: ClockTime,
  place: Place,
  duty: Duty,
  repeat: Repeat = :once,
  date_count: DateCount = 1,
}

// This never says why a date is unavailable.
pub data Outcome { asked: List<time.Date> = [], unavailable: List<time.Date> = [] }

export mutation make(
  user: User,
  edit db: State,
  edit tx: Tx,
  entry_id: Text,
  request: Request,
) -> Outcome {
  (entry, group) = access.entry_to_request(db, user, entry_id)
  Request { place, duty, .. } = request
  job = Job { organizer_id: user.id, group, skill: entry.offer.skill, place, duty }
  slots = slots_of(request, entry.offer.travel, tx.now)

  tries.use_one(edit db, user.id, entry.volunteer_id, tx.now)
  made = ask(edit db, edit tx, entry.volunteer_id, job, slots)
  for (id, booking) in made {
    if gaps.filled_by(db, booking, tx.now) is some(gap_id) { gaps.add_request(edit db, gap_id, id) }
  }

  asked = made.map(((_, booking)) => booking.slot.date)
  Outcome { asked, unavailable: slots.map(it => it.date).filter(date => not asked.has(date)) }
}

fn slots_of(request: Request, travel: Travel, now: Moment) -> List<Slot> {
  claim if succeeds {
    every slot in result { availability.gives_notice(slot, now) }
  }

  Request { start, end, repeat, .. } = request
  if end <= start {
    fail calls.invalid("It has to end after it starts.", field: "end")
  }

  var slots = List<Slot>()
  count = if repeat is :once { 1 } else { request.date_count }
  for number in 0..count {
    date = request.date.plus_days(number * repeat.days) else panic("the date before it was checked")
    wanted = Slot { date, start, end, travel }
    availability.check_timing(wanted, now)
    slots.push(wanted)
  }

  slots
}

// Asks for each of the slots that the volunteer is free for, in order. Returns the bookings that
// were made, each with its id.
pub fn ask(
  edit db: State,
  edit tx: Tx,
  volunteer_id: Str,
  job: Job,
  slots: [Slot],
) -> List<(Text, Booking)> {
  (request_id, now) = (tx.new_id(), tx.now)
  wanted = slots.map(
    slot => (
      Text("{request_id}-{slot.date}"),
      Booking { volunteer_id, job, slot, expires: expiry(slot, now) },
    )
  )
  ledger.hold_each(edit db, wanted)

  made = wanted.filter(((id, _)) => db.bookings.has(id))
  if not made.is_empty() {
    _ = db.volunteers.update(volunteer_id, volunteer => { volunteer.last_asked = now })
    notices.tell_of_request(edit tx, made.map(it => it.1))
  }

  made
}

pub fn expiry(slot: Slot, asked_at: Moment) -> Moment {
  min(asked_at + time_to_answer, town_clock.moment(slot.date, slot.sets_out()))
}
