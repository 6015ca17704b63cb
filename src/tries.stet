// Rations an organizer's requests for one volunteer. Each answer says whether a job of some length
// fits, so enough of them would measure the hours that are left. A yes says as much as a no, and
// can be withdrawn, so every request counts, whatever comes of it.
import calls
import time
import ./state { State }
import ./town_clock

const daily_tries = 3

pub data Tries { date: time.Date, count: Int }

// Fails if the organizer has none left today.
pub fn use_one(edit db: State, organizer_id: Str, volunteer_id: Str, now: Moment) {
  date = town_clock.today(now)
  saved = db.tries.get((organizer_id, volunteer_id))
  count = if saved is some(last) and last.date == date { last.count } else { 0 }
  if count >= daily_tries {
    fail calls.invalid(
      "You've tried this volunteer {daily_tries} times today. Ask someone else, or try tomorrow."
    )
  }

  db.tries.put((organizer_id, volunteer_id), Tries { date, count: count + 1 })
}
