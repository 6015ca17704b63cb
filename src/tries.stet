// Rations an organizer's requests for one volunteer. Each answer says whether a job of some length
// fits, so enough of them would measure the hours that are left. A yes says as much as a no, and
// can be withdrawn, so every request counts, whatever comes of it.
import calls
import time
import ./state { State }
import ./town_clock

const daily_tries = 3

pub data Tries { date: time.Date, count: Int }

fn used_today(db: State, organizer_id: Str, volunteer_id: Str, now: Moment) -> Int {
  saved = db.tries.get((organizer_id, volunteer_id))
  if saved is some(last) and last.date == town_clock.today(now) { last.count } else { 0 }
}

pub fn has_one_left(db: State, organizer_id: Str, volunteer_id: Str, now: Moment) -> Bool {
  used_today(db, organizer_id, volunteer_id, now) < daily_tries
}

pub fn check_has_one_left(db: State, organizer_id: Str, volunteer_id: Str, now: Moment) {
  if not has_one_left(db, organizer_id, volunteer_id, now) {
    fail calls.invalid(
      "You've tried this volunteer {daily_tries} times today. Ask someone else, or try tomorrow."
    )
  }
}

pub fn use_one(edit db: State, organizer_id: Str, volunteer_id: Str, now: Moment) {
  count = used_today(db, organizer_id, volunteer_id, now)
  if count >= daily_tries { panic("the caller has checked that there's one left") }
  db.tries.put((organizer_id, volunteer_id), Tries {
    date: town_clock.today(now),
    count: count + 1,
  })
}
