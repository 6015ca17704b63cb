// When a job is, by the town's clocks.
import time
import ./dates
import ./hours { Travel }

// Jobs run from 6 am to 11 pm. So a job and its travel stay within one date, and never meet the
// hour at which the clocks change.
pub const earliest = 6 * 60
pub const latest = 23 * 60

// The minutes since midnight.
pub type ClockTime = Int
  where earliest <= it <= latest and it % hours.step == 0,
    "Choose a quarter hour from 6 am to 11 pm."

pub data Slot { date: time.Date, start: ClockTime, end: ClockTime, travel: Travel }
  where start < end

pub fn Slot.sets_out(self) -> Int { @start - @travel }
pub fn Slot.gets_home(self) -> Int { @end + @travel }

pub fn Slot.times(self) -> Text { "{dates.clock(@start)} to {dates.clock(@end)}" }

// This leaves out the travel.
pub fn Slot.is_same_time(self, other: Slot) -> Bool {
  (@date, @start, @end) == (other.date, other.start, other.end)
}

// How much of an allowance it takes.
pub fn Slot.minutes(self) -> Int {
  claim result == @travel + (@end - @start) + @travel

  @gets_home() - @sets_out()
}

// The minutes for which both jobs are under way, leaving out travel.
pub fn Slot.overlap(self, other: Slot) -> Int {
  if @date != other.date { return 0 }
  max(0, min(@end, other.end) - max(@start, other.start))
}

// `ledger_specs.clashing_is_sharing_a_minute` proves that this is true just if the volunteer would
// be out for both at once.
pub fn Slot.clashes(self, other: Slot) -> Bool {
  @date == other.date and @sets_out() < other.gets_home() and other.sets_out() < @gets_home()
}
