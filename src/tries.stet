// Rations the requests that are refused outright. The volunteer never hears of those, so an
// organizer could otherwise try shorter and shorter jobs, and measure the hours that are left.
import calls
import time
import ./state { State }
import ./town_clock

const max_misses = 3

pub data Misses { date: time.Date, count: Int }

fn misses_today(db: State, organizer_id: Str, volunteer_id: Str, now: Moment) -> Int {
  misses = db.misses.get((organizer_id, volunteer_id)) else return 0
  if misses.date == town_clock.today(now) { misses.count } else { 0 }
}

pub fn check_any_left(db: State, organizer_id: Str, volunteer_id: Str, now: Moment) {
  if misses_today(db, organizer_id, volunteer_id, now) >= max_misses {
    fail calls.invalid(
      "You've tried this volunteer {max_misses} times today. Ask someone else, or try tomorrow."
    )
  }
}

pub fn count_miss(edit db: State, organizer_id: Str, volunteer_id: Str, now: Moment) {
  count = misses_today(db, organizer_id, volunteer_id, now) + 1
  db.misses.put((organizer_id, volunteer_id), Misses { date: town_clock.today(now), count })
}
