// When a job may be asked for, and how long its volunteer has to answer. Requests by name, moves,
// appeals and cover all go by these.
import calls
import time
import ../share/hours { Travel }
import ../share/slot { ClockTime, Slot }
import ./booking { Origin }
import ./promises
import ./town_clock

// Fails, saying why, unless a job may be asked for at that time. This goes by no secret.
pub fn checked_slot(
  date: time.Date,
  start: ClockTime,
  end: ClockTime,
  travel: Travel,
  now: Moment,
) -> Slot {
  claim succeeds == (start < end and is_in_reach(Slot { date, start, end, travel }, now))
  claim if succeeds { result == Slot { date, start, end, travel } }

  if end <= start {
    fail calls.invalid("It has to end after it starts.", field: "end")
  }

  if date_problem(date, now) is some(problem) { fail calls.invalid(problem) }

  wanted = Slot { date, start, end, travel }
  if not gives_notice(wanted, now) {
    fail calls.invalid("That's too soon. A volunteer needs an hour to answer before setting out.")
  }

  wanted
}

pub fn date_problem(date: time.Date, now: Moment) -> Text? {
  if date < town_clock.today(now) { return "That date has passed." }
  if date > town_clock.last_date(now) {
    return "You can ask up to {town_clock.days_ahead} days ahead."
  }

  none
}

// A volunteer always has this long to answer before they would have to set out.
const least_notice = 1h

pub fn gives_notice(slot: Slot, now: Moment) -> Bool {
  town_clock.moment(slot.date, slot.sets_out()) >= now + least_notice
}

// Others are waiting behind someone whose turn it is.
table time_to_answer(origin: Origin) -> Duration {
  :turn(_) => 24h
  else     => 72h
}

pub fn expiry(slot: Slot, asked_at: Moment, origin: Origin = :by_name) -> Moment {
  min(asked_at + time_to_answer(origin), town_clock.moment(slot.date, slot.sets_out()))
}

pub spec fn is_in_reach(slot: Slot, now: Moment) -> Bool {
  town_clock.today(now) <= slot.date <= town_clock.last_date(now)
    and promises.setting_out(slot) >= now + 1h
}
