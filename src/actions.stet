// What people can do to a booking, and when. access.stet says who may.
import ./booking { Booking, Status }
import ./promises { is_time_for, is_time_to_move }
import ./town_clock

pub type Side = volunteer | organizer

pub table Action | side: Side | outcome: Status {
  accept         | :volunteer | :accepted
  decline        | :volunteer | :declined
  drop           | :volunteer | :dropped
  withdraw       | :organizer | :withdrawn
}

// A status as both sides are shown it, which is without the time that was worked.
pub type Stage = pending | accepted | declined | expired | withdrawn | dropped | worked

pub fn stage(booking: Booking, now: Moment) -> Stage {
  claim (result is :expired) == (booking.status is :expired or is_time_for(booking, :expired, now))

  match booking.status {
    // The job that expires a request may run late.
    :pending => if now < booking.expires { :pending } else { :expired }
    :accepted => :accepted
    :declined => :declined
    :expired => :expired
    :withdrawn => :withdrawn
    :dropped => :dropped
    :worked(_) => :worked
  }
}

pub fn has_started(booking: Booking, now: Moment) -> Bool {
  town_clock.moment(booking.slot.date, booking.slot.start) <= now
}

pub fn is_over(booking: Booking, now: Moment) -> Bool {
  town_clock.moment(booking.slot.date, booking.slot.end) <= now
}

// Returns why it's the wrong time for `action`, or none if it can be done.
pub fn refusal(booking: Booking, action: Action, now: Moment) -> Str? {
  claim if result is none { booking.status.can_become(action.outcome) }
  claim (result is none) == is_time_for(booking, action.outcome, now)

  refusals(action, stage(booking, now), has_started(booking, now))
}

table refusals(action: Action, current: Stage, is_under_way: Bool) -> Str? {
  :drop               | :pending   | _     => "That request hasn't been accepted, so decline it instead."
  _                   | :pending   | _     => none
  :accept or :decline | :accepted  | _     => "That request has already been accepted."
  _                   | :accepted  | true  => "That job has already begun, so it can't be canceled."
  _                   | :accepted  | false => none
  _                   | :declined  | _     => "That request has already been declined."
  _                   | :expired   | _     => "That request has expired."
  _                   | :withdrawn | _     => "The group has canceled that request."
  _                   | :dropped   | _     => "The volunteer has canceled that job."
  _                   | :worked    | _     => "That job has already been done."
}

// Returns why the job can't be moved now, or none if it can.
pub fn moving_refusal(booking: Booking, now: Moment) -> Str? {
  claim (result is none) == (booking.origin is :by_name and is_time_to_move(booking, now))

  if booking.origin is not :by_name { return "An appeal's requests can't be moved." }
  if booking.status is :accepted and has_started(booking, now) {
    return "That job has already begun, so it can't be moved."
  }

  refusal(booking, :withdraw, now)
}

// Returns why the time worked can't be confirmed now, or none if it can.
pub fn confirming_refusal(booking: Booking, now: Moment) -> Str? {
  claim (result is none) == is_time_for(booking, :worked(0), now)

  match booking.status {
    :accepted if is_over(booking, now) => none
    :accepted => "You can confirm your time once the job has ended."
    :worked(_) => "You've already confirmed your time for that job."
    else => "That job didn't go ahead, so there's no time to confirm."
  }
}
