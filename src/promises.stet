// What a volunteer is promised, in the spec's own terms. The claims elsewhere are stated with these
// functions, which never run. They read saved fields and call none of the app's code, so that a
// slip in a helper can't change a promise along with the code. Keep it that way. The one
// exception is the town's clock, which town_clock.tests compares with one that's worked by hand.
import time
import server/private_rows
import ../share/dates { Weekday }
import ../share/slot { Slot }
import ./booking { Booking, Status }
import ./entry { Entry }
import ./state { State }
import ./town_clock
import ./volunteer { Contact, Limits }

// The booking with this id, if the change from `before` to `after` made it.
pub spec fn new_booking(before: State, after: State, id: Str) -> Booking? {
  if before.bookings.row(id) is none { after.bookings.row(id) } else { none }
}

// The booking with this id, if the change made it or moved it. Either asks its volunteer for a
// time.
pub spec fn asked_booking(before: State, after: State, id: Str) -> Booking? {
  now = try after.bookings.row(id)
  if before.bookings.row(id) is some(was) and was.slot == now.slot { none } else { now }
}

pub spec fn limits_set_by(db: State, volunteer_id: Str) -> Limits? {
  stored = try db.limits.row(volunteer_id)
  stored.read(private_rows.read_as(volunteer_id))
}

// ## Hours

pub spec fn minutes_with_travel(slot: Slot) -> Int { slot.end - slot.start + 2 * slot.travel }

pub spec fn minutes_taken(booking: Booking) -> Int {
  if booking.status is :worked(minutes) { return minutes }
  if booking.status is :pending | :accepted { minutes_with_travel(booking.slot) } else { 0 }
}

// What all of a volunteer's bookings take in the calendar month of `date`, for every group and
// entry.
pub spec fn minutes_in_month(db: State, volunteer_id: Str, date: time.Date) -> Int {
  db.bookings.sum(it => {
    is_that_month = it.slot.date.year == date.year and it.slot.date.month == date.month
    if it.volunteer_id == volunteer_id and is_that_month { minutes_taken(it) } else { 0 }
  })
}

pub spec fn nobody_is_overdrawn(before: State, after: State) -> Bool {
  every id: Text {
    if asked_booking(before, after, id) is some(added) {
      limits_set_by(after, added.volunteer_id) is some(limits)
        and minutes_in_month(after, added.volunteer_id, added.slot.date) <= limits.allowance * 60
    }
  }
}

// The hours are counted from a booking's own travel, so that has to be what its volunteer set.
pub spec fn requests_are_for_what_is_offered(before: State, after: State) -> Bool {
  every id: Text {
    if asked_booking(before, after, id) is some(added)
        and not added.volunteer_id.starts_with("sample-") {
      any entry_id: Text {
        before.entries.row(entry_id) is some(entry)
          and is_in_directory(before, entry)
          and entry.volunteer_id == added.volunteer_id
          and entry.offer.travel == added.slot.travel
      }
    }
  }
}

// ## Being in two places

pub spec fn is_out(slot: Slot, minute: Int) -> Bool {
  slot.start - slot.travel <= minute < slot.end + slot.travel
}

pub spec fn share_a_minute(a: Slot, b: Slot) -> Bool {
  a.date == b.date and any minute: Int { is_out(a, minute) and is_out(b, minute) }
}

// Whether this booking has the volunteer at a job, or on the way, during any of the slot.
pub spec fn is_in_the_way(booking: Booking, volunteer_id: Str, slot: Slot) -> Bool {
  booking.volunteer_id == volunteer_id
    and booking.status is :pending | :accepted
    and share_a_minute(booking.slot, slot)
}

pub spec fn nobody_is_double_booked(before: State, after: State) -> Bool {
  every id: Text {
    if asked_booking(before, after, id) is some(added) and added.status is :pending | :accepted {
      every other_id: Text {
        if other_id != id and after.bookings.row(other_id) is some(other) {
          not is_in_the_way(other, added.volunteer_id, added.slot)
        }
      }
    }
  }
}

// ## Changes to a booking

// Without this, a booking could be handed to someone else, or take its hours a second time.
pub spec fn only_a_move_changes_terms(before: State, after: State) -> Bool {
  every id: Text {
    if before.bookings.row(id) is some(was) {
      after.bookings.row(id) is some(now) and (has_gone_forward(was, now) or is_move(was, now))
    }
  }
}

spec fn has_gone_forward(was: Booking, now: Booking) -> Bool {
  now == Booking { ..was, status: now.status } and match was.status {
    :pending => now.status is not :dropped | :worked(_)
    :accepted => now.status is not :pending | :declined | :expired
    else => now.status == was.status
  }
}

// The same job, which was open and isn't an appeal's, waits for an answer at another time.
pub spec fn is_move(was: Booking, now: Booking) -> Bool {
  Booking { slot, expires, .. } = now
  was.status is :pending | :accepted
    and was.origin is :by_name
    and (slot.date, slot.start, slot.end) != (was.slot.date, was.slot.start, was.slot.end)
    and now == Booking { ..was, slot, expires, status: :pending, moved_from: was.slot }
}

// Nobody finds themselves booked, or down as having worked, for a time that they weren't asked for.
pub spec fn a_yes_stays_with_its_time(before: State, after: State) -> Bool {
  every id: Text {
    if before.bookings.row(id) is some(was)
        and after.bookings.row(id) is some(now)
        and now.status is :accepted | :worked(_) {
      now.slot == was.slot
    }
  }
}

// ## Rest days

// Day number 0 is January 1, 1970, which was a Thursday.
pub spec fn day_of_week(date: time.Date) -> Weekday {
  match date.day_number().floor_mod(7) {
    0 => :thursday
    1 => :friday
    2 => :saturday
    3 => :sunday
    4 => :monday
    5 => :tuesday
    else => :wednesday
  }
}

pub spec fn is_rest_day(limits: Limits, date: time.Date) -> Bool {
  (any blocked in limits.rest_dates { blocked == date })
    or any weekday in limits.rest_weekdays { weekday == day_of_week(date) }
}

pub spec fn nobody_loses_a_rest_day(before: State, after: State) -> Bool {
  every id: Text {
    if asked_booking(before, after, id) is some(added) {
      limits_set_by(after, added.volunteer_id) is some(limits)
        and not is_rest_day(limits, added.slot.date)
    }
  }
}

// ## Being available

pub spec fn is_in_directory(db: State, entry: Entry) -> Bool {
  entry.offer.is_listed and db.volunteers.row(entry.volunteer_id)?.has_left == false
}

pub spec fn can_take(db: State, volunteer_id: Str, slot: Slot) -> Bool {
  limits_set_by(db, volunteer_id) is some(limits)
    and not is_rest_day(limits, slot.date)
    and minutes_in_month(db, volunteer_id, slot.date) + minutes_with_travel(slot)
      <= limits.allowance * 60
    and every id: Text {
      if db.bookings.row(id) is some(other) { not is_in_the_way(other, volunteer_id, slot) }
    }
}

// What a booking takes in the calendar month of `date`.
pub spec fn minutes_taken_in(booking: Booking, date: time.Date) -> Int {
  is_that_month = booking.slot.date.year == date.year and booking.slot.date.month == date.month
  if is_that_month { minutes_taken(booking) } else { 0 }
}

// This is `can_take`, as if the booking that would move weren't there.
pub spec fn can_move(db: State, id: Str, slot: Slot) -> Bool {
  db.bookings.row(id) is some(own)
    and limits_set_by(db, own.volunteer_id) is some(limits)
    and not is_rest_day(limits, slot.date)
    and minutes_in_month(db, own.volunteer_id, slot.date)
        - minutes_taken_in(own, slot.date)
        + minutes_with_travel(slot)
      <= limits.allowance * 60
    and every other_id: Text {
      if other_id != id and db.bookings.row(other_id) is some(other) {
        not is_in_the_way(other, own.volunteer_id, slot)
      }
    }
}

// Whether an hour's job could still be asked for, at some quarter hour from 6 am to 10 pm.
pub spec fn could_do_an_hour(db: State, entry: Entry, date: time.Date, now: Moment) -> Bool {
  any start in 360..=1320 { could_start_at(db, entry, date, start, now) }
}

pub spec fn could_start_at(
  db: State,
  entry: Entry,
  date: time.Date,
  start: Int,
  now: Moment,
) -> Bool {
  if start % 15 != 0 or not (360 <= start <= 1320) { return false }

  hour = Slot { date, start, end: start + 60, travel: entry.offer.travel }
  setting_out(hour) >= now + 1h and can_take(db, entry.volunteer_id, hour)
}

// ## Deadlines

pub spec fn setting_out(slot: Slot) -> Moment {
  town_clock.moment(slot.date, slot.start - slot.travel)
}

// A new or moved request starts unanswered, with at least an hour to go. It expires after 72 hours,
// or 24 if it came down an appeal's line, or when its volunteer would set out if that's sooner. The
// sample town is loaded with a made-up history.
pub spec fn requests_get_their_deadline(before: State, after: State, now: Moment) -> Bool {
  every id: Text {
    if asked_booking(before, after, id) is some(added)
        and not added.volunteer_id.starts_with("sample-") {
      has_its_deadline(added, now)
    }
  }
}

pub spec fn has_its_deadline(added: Booking, now: Moment) -> Bool {
  latest = if added.origin is :turn(_) { now + 24h } else { now + 72h }
  added.status is :pending
    and added.expires == min(latest, setting_out(added.slot))
    and added.expires >= now + 1h
}

// Whether `now` is a time at which the booking may be given this status.
pub spec fn is_time_for(booking: Booking, next: Status, now: Moment) -> Bool {
  Slot { date, start, end, .. } = booking.slot
  match (booking.status, next) {
    (:pending, :accepted | :declined | :withdrawn) => now < booking.expires
    (:pending, :expired) => now >= booking.expires
    (:accepted, :withdrawn | :dropped) => now < town_clock.moment(date, start)
    (:accepted, :worked(_)) => now >= town_clock.moment(date, end)
    else => false
  }
}

pub spec fn is_time_to_move(booking: Booking, now: Moment) -> Bool {
  match booking.status {
    :pending => now < booking.expires
    :accepted => now < town_clock.moment(booking.slot.date, booking.slot.start)
    else => false
  }
}

pub spec fn nothing_is_early_or_late(before: State, after: State, now: Moment) -> Bool {
  every id: Text {
    if before.bookings.row(id) is some(was) and after.bookings.row(id) is some(changed) {
      if changed.slot != was.slot {
        is_time_to_move(was, now)
      } else {
        changed.status == was.status or is_time_for(was, changed.status, now)
      }
    }
  }
}

// ## Tries

pub spec fn tries_today(db: State, organizer_id: Str, volunteer_id: Str, now: Moment) -> Int {
  saved = db.tries.row((organizer_id, volunteer_id)) else return 0
  if saved.date == town_clock.today(now) { saved.count } else { 0 }
}

// A count only goes up, to at most three. So no try is given back, even by withdrawing.
pub spec fn tries_are_only_used_up(before: State, after: State, now: Moment) -> Bool {
  every pair: (Text, Text) {
    after.tries.row(pair) == before.tries.row(pair)
      or tries_today(before, pair.0, pair.1, now) < tries_today(after, pair.0, pair.1, now) <= 3
  }
}

// This leaves out a coordinator's changes, since disabling a volunteer may pass on places in
// several appeals.
pub spec fn tries_go_one_at_a_time(before: State, after: State, now: Moment) -> Bool {
  every pair: (Text, Text) {
    after.tries.row(pair) == before.tries.row(pair)
      or tries_today(after, pair.0, pair.1, now) == tries_today(before, pair.0, pair.1, now) + 1
  }
}

pub spec fn each_request_uses_a_try(before: State, after: State) -> Bool {
  every id: Text {
    if asked_booking(before, after, id) is some(added) {
      after.tries.row((added.job.organizer_id, added.volunteer_id))
        != before.tries.row((added.job.organizer_id, added.volunteer_id))
    }
  }
}

// ## Appeals

// This is 1 if the booking is one of the appeal's, and is waiting, accepted or done.
pub spec fn place_in(booking: Booking, appeal_id: Str) -> Int {
  match booking.origin {
    :turn(id) | :appeal_cover(id)
      if id == appeal_id and booking.status is :pending | :accepted | :worked(_) => 1
    else => 0
  }
}

pub spec fn no_appeal_has_too_many(db: State) -> Bool {
  every id: Text {
    if db.appeals.row(id) is some(appeal) {
      db.bookings.sum(it => place_in(it, id)) <= appeal.needed
    }
  }
}

pub spec fn no_appeal_asks_anyone_twice(db: State) -> Bool {
  every id: Text {
    every other_id: Text {
      if db.bookings.row(id) is some(one)
          and db.bookings.row(other_id) is some(other)
          and one.origin is :turn(_)
          and one.origin == other.origin
          and one.volunteer_id == other.volunteer_id {
        id == other_id
      }
    }
  }
}

// Whether the appeal is still going, and this is its job, for someone of the kind that it uses.
pub spec fn is_for_appeal(db: State, appeal_id: Str, added: Booking) -> Bool {
  db.appeals.row(appeal_id) is some(appeal)
    and not appeal.is_canceled
    and added.job == appeal.opening.job
    and added.slot == Slot { ..appeal.opening.slot, travel: added.slot.travel }
    and added.volunteer_id.starts_with("sample-") == appeal.opening.is_made_up
}

pub spec fn appeals_ask_for_their_own_jobs(before: State, after: State) -> Bool {
  every id: Text {
    if new_booking(before, after, id) is some(added)
        and added.origin is :turn(appeal_id) | :appeal_cover(appeal_id) {
      is_for_appeal(after, appeal_id, added)
    }
  }
}

// Whether they've declined or canceled a job of the organizer's that shares any of the slot's time.
pub spec fn has_said_no(db: State, volunteer_id: Str, organizer_id: Str, slot: Slot) -> Bool {
  any id: Text {
    db.bookings.row(id) is some(other)
      and other.volunteer_id == volunteer_id
      and other.job.organizer_id == organizer_id
      and other.status is :declined | :dropped
      and other.slot.date == slot.date
      and other.slot.start < slot.end
      and slot.start < other.slot.end
  }
}

// This holds whoever's change it is, and with nobody signed in.
pub spec fn each_turn_uses_a_try(before: State, after: State, now: Moment) -> Bool {
  every id: Text {
    if new_booking(before, after, id) is some(added) and added.origin is :turn(_) {
      tries_today(after, added.job.organizer_id, added.volunteer_id, now)
        > tries_today(before, added.job.organizer_id, added.volunteer_id, now)
    }
  }
}

// ## Approval

// This doesn't compare names, so it holds however a group is respelled.
pub spec fn nobody_becomes_approved(before: State, after: State) -> Bool {
  every id: Text {
    if after.organizers.row(id)?.standing == :approved {
      before.organizers.row(id)?.standing == :approved
    }
  }
}

// ## Private rows

// A row opens for its owner, so one that was filed under another's id would open for the wrong
// person.
pub spec fn everyone_owns_their_rows(db: State) -> Bool {
  every id: Text {
    (if db.limits.row(id) is some(limits) { limits.owner == id })
      and if db.contacts.row(id) is some(contact) { contact.owner == id }
  }
}

// The details that a booking gives an organizer. They're its own volunteer's, and only once that
// volunteer has accepted, only while the organizer is approved, and only until the end of the
// seventh day after the job's date.
pub spec fn contact_earned(
  db: State,
  organizer_id: Str,
  booking: Booking,
  now: Moment,
) -> Contact? {
  is_earned = booking.job.organizer_id == organizer_id
    and db.organizers.row(organizer_id)?.standing == :approved
    and booking.status is :accepted | :worked(_)
    and town_clock.today(now).day_number() <= booking.slot.date.day_number() + 7
  if not is_earned { return none }

  stored = try db.contacts.row(booking.volunteer_id)
  stored.read(private_rows.read_as(booking.volunteer_id))
}
