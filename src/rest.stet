// Blocking out rest days. Each call says what the day should be, so a repeated one does no harm.
import calls
import time
import server/backend { Now, User }
import server/private_rows { Private }
import ../share/dates { Weekday }
import ./access
import ./state { State }
import ./town_clock

export mutation set_date(user: User, edit db: State, now: Now, date: time.Date, is_resting: Bool) {
  var limits = access.limits(db, user, user.id)
  days_ahead = time.days_between(town_clock.today(now), date)
  if days_ahead < 0 { fail calls.invalid("That date has passed.") }
  if days_ahead > 366 {
    fail calls.invalid("You can block out days up to a year ahead.")
  }

  limits.rest_dates.retain(other => other != date)
  if is_resting { limits.rest_dates.push(date) }
  db.limits.put(user.id, Private(user.id, limits))
}

export mutation set_weekday(user: User, edit db: State, weekday: Weekday, is_resting: Bool) {
  var limits = access.limits(db, user, user.id)
  limits.rest_weekdays.retain(other => other != weekday)
  if is_resting { limits.rest_weekdays.push(weekday) }
  db.limits.put(user.id, Private(user.id, limits))
}
