// Dates and times in March 2027. A scene starts on Monday the 1st, at 4 am by the town's clocks.
import time
import server/scenarios { wait }

pub fn march(day: Int) -> time.Date { time.Date.of(2027, 3, day) else panic("no such day") }

// Waits until the town's clocks show this time, on a day in March. This works the time out by hand,
// so that a slip in town_clock.stet can't move a deadline and its test together.
pub fn wait_until(day: Int, hour: Int, minute: Int = 0) {
  hours_behind_utc = if (day, hour) < (14, 2) { 5 } else { 4 }
  wait(march(day).start_of_day() + 1h * (hour + hours_behind_utc) + 1m * minute - Clock.now())
}
