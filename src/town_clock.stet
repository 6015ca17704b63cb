// Goes between moments and what the town's calendars and clocks show.
import time
import tzdata
import zone
import ../share/town

const town_zone = tzdata.load(town.time_zone) else panic("share/town.stet names an unknown zone")

// How far ahead a volunteer can be asked for.
pub const days_ahead = 180

pub fn local_time(at: Moment) -> zone.LocalTime { town_zone.to_local(at) }

pub fn today(now: Moment) -> time.Date { local_time(now).date }

pub fn last_date(now: Moment) -> time.Date {
  today(now).plus_days(days_ahead) else panic("the calendar runs until the year 9999")
}

// `minutes` counts from midnight.
pub fn moment(date: time.Date, minutes: Int) -> Moment {
  time_of_day = time.TimeOfDay.from_ms_since_midnight(minutes * 60_000)
  match town_zone.to_moment(zone.LocalTime { date, time: time_of_day }) {
    :unique(found) | :ambiguous(found, _) | :skipped(_, found) => found
  }
}
