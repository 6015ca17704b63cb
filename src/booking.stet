// A booking is one request for one date, from the moment that it's made until it has ended.
import time
import server/store
import ../share/hours
import ../share/slot { Slot }
import ./entry { Skill }

pub type Place = Text
  where not it.is_blank() and it.char_count() <= 100, "Say where, in up to 100 characters."

pub type Duty = Text
  where not it.is_blank() and it.char_count() <= 400, "Say what's needed, in up to 400 characters."

// The minutes that a job really took, travel included.
pub type Worked = Int
  where 0 <= it <= 24 * 60 and it % hours.step == 0, "Choose up to a day, in quarters of an hour."

pub type Status =
  | pending
  | accepted
  | declined
  | expired
  | withdrawn  // The organizer canceled it.
  | dropped    // The volunteer canceled it, after accepting.
  | worked(Worked)

pub fn Status.is_open(self) -> Bool { self is :pending | :accepted }

pub table Status.can_become(self, next: Status) -> Bool {
  :pending  | :accepted or :declined or :expired or :withdrawn => true
  :accepted | :withdrawn or :dropped or :worked(_) => true
  _         | _                                    => false
}

// What a group needs done. It has its own copy of the group and the skill, so it still makes sense
// once the entry has gone.
pub data Job { organizer_id: Text, group: Text, skill: Skill, place: Place, duty: Duty }

// How a volunteer came to be asked. The last two have an appeal's id. Cover for a cancellation is
// asked for by name, and its `Cancellation` lists it.
pub type Origin =
  | by_name
  | turn(Text)          // The appeal's line reached them.
  | appeal_cover(Text)  // The coordinator asked them to fill a short place.

// Older data has it under this name.
pub Origin is store.Row { appeal_cover as "cover" }

// `moved_from` is the slot that it had just before its latest move.
pub data Booking {
  volunteer_id: Text,
  job: Job,
  slot: Slot,
  expires: Moment,
  status: Status = :pending,
  origin: Origin = :by_name,
  moved_from: Slot? = none,
}

pub fn Booking.appeal_id(self) -> Text? {
  match @origin {
    :by_name => none
    :turn(id) | :appeal_cover(id) => id
  }
}

// How many of an appeal's places it takes up.
pub fn Booking.places(self) -> Int {
  if @origin is not :by_name and @status is :pending | :accepted | :worked(_) { 1 } else { 0 }
}

// The minutes that it takes from its volunteer's allowance.
pub fn Booking.held(self) -> Int {
  match @status {
    :pending | :accepted => @slot.minutes()
    :worked(minutes) => minutes
    :declined | :expired | :withdrawn | :dropped => 0
  }
}

// A volunteer's id and the first day of a month.
pub type MonthKey = (Text, time.Date)

pub fn month_key(volunteer_id: Str, date: time.Date) -> MonthKey {
  (volunteer_id, time.Date { year: date.year, month: date.month, day: 1 })
}

pub fn Booking.month(self) -> MonthKey { month_key(@volunteer_id, @slot.date) }

pub data BookingIndexes {
  day: store.Index<(Text, time.Date)>,
  month: store.Index<MonthKey>,
  volunteer: store.Index<Text>,
  organizer: store.Index<Text>,
  appeal: store.Index<Text>,
  expires: store.Due,
}

pub BookingIndexes is store.Indexes<Text, Booking> {
  fn add_keys(edit self, _id: Text, booking: Booking) {
    @day.add((booking.volunteer_id, booking.slot.date))
    @month.add(booking.month())
    @volunteer.add(booking.volunteer_id)
    @organizer.add(booking.job.organizer_id)
    if booking.appeal_id() is some(appeal_id) { @appeal.add(appeal_id) }
    if booking.status is :pending { @expires.add(booking.expires) }
  }
}
