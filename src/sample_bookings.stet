// The sample town's bookings, which go through the ledger as any others do.
import time
import ../share/slot { Slot }
import ./actions
import ./appeal_specs
import ./booking { Booking, Job, Status }
import ./cancellations
import ./ledger
import ./ledger_specs
import ./openings { Opening }
import ./promises
import ./sample { has_only_made_up_jobs, is_made_up, made_up_id }
import ./sample_town { Errand, Neighbor }
import ./state { State }
import ./timing
import ./town_clock

pub fn add(edit db: State, load_id: Str, now: Moment) {
  claim has_only_made_up_jobs(old db, db, now) and ledger_specs.totals_follow(old db, db)
  claim identical(db.appeals, (old db).appeals) and identical(db.tries, (old db).tries)
  claim appeal_specs.places_follow(old db, db)
  claim every id: Text {
    if promises.new_booking(old db, db, id) is some(added) { added.origin is :by_name }
  }

  wanted = checked_plan(db, load_id, now)
  for (id, booking) in wanted {
    if booking.status is :dropped { cancellations.open(edit db, id) }
  }

  _ = ledger.hold_each(edit db, wanted)
}

fn checked_plan(db: State, load_id: Str, now: Moment) -> List<(Text, Booking)> {
  claim every pair in result { is_among_made_up(db, pair.1, now) }

  wanted = numbered(load_id, planned(load_id, now))
  if not wanted.all(it => is_among_made_up(db, it.1, now)) {
    panic("the sample town's people have just been added")
  }

  wanted
}

fn numbered(load_id: Str, bookings: [Booking]) -> List<(Text, Booking)> {
  List.filled_by(bookings.size, i => (Text("{load_id}-{i}"), bookings[i]))
}

// The rules let a coordinator save such a booking at any stage.
fn is_among_made_up(db: State, booking: Booking, now: Moment) -> Bool {
  is_made_up(booking.volunteer_id)
    and db.organizers.get(booking.job.organizer_id)?.standing == :approved
    and booking.status is not :expired
    and booking.origin is :by_name
    and now < booking.expires
}

fn planned(load_id: Str, now: Moment) -> List<Booking> {
  today = town_clock.today(now)
  var all = List<Booking>()
  for (day, who, errand) in sample_town.this_month {
    var booking = booking_of(load_id, who, errand, today.with_day(day), :accepted, now)
    if actions.is_over(booking, now) { booking.status = :worked(booking.held()) }
    all.push(booking)
  }

  for (status, plans) in [
    (Status.pending, sample_town.unanswered),
    (Status.dropped, sample_town.canceled),
  ] {
    for (days, who, errand) in plans {
      all.push(booking_of(load_id, who, errand, town_clock.today(now + 24h * days), status, now))
    }
  }

  all
}

fn booking_of(
  load_id: Str,
  who: Neighbor,
  errand: Errand,
  date: time.Date,
  status: Status,
  now: Moment,
) -> Booking {
  (_, _, travel, _) = sample_town.entries.first_where(it => (it.0, it.1) == (who, errand.skill))
    else panic("{who.name} doesn't offer {errand.skill}")
  slot = Slot { date, start: errand.start * 60, end: errand.end * 60, travel }
  job = job_of(load_id, errand)

  // The others count as asked and answered just now, even if their dates have passed.
  expires = if status is :pending { timing.expiry(slot, now) } else { now + 1h }
  Booking { volunteer_id: made_up_id(load_id, who.name), job, slot, expires, status }
}

fn job_of(load_id: Str, errand: Errand) -> Job {
  Job {
    organizer_id: made_up_id(load_id, errand.charity.name),
    group: errand.charity.title,
    skill: errand.skill,
    place: errand.place,
    duty: errand.duty(),
  }
}

// It uses made-up people even if real ones have the skill, since the job isn't real.
pub fn opening_of_appeal(load_id: Str, now: Moment) -> Opening {
  claim result.is_made_up

  (days, errand) = sample_town.appeal
  date = town_clock.today(now + 24h * days)
  slot = Slot { date, start: errand.start * 60, end: errand.end * 60, travel: 0 }
  Opening { job: job_of(load_id, errand), slot, is_made_up: true }
}
