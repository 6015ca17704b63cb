// The directory, as an organizer reads it.
import time
import server/backend { Now, User }
import ./access
import ./account
import ./availability
import ./sample
import ./state { State }
import ./timing
import ./town_clock

pub data Listing {
  key id: Text,
  name: Text,
  skill: Text,
  description: Text,
  travel: Int,
  is_made_up: Bool,
  may_ask: Bool,
}

// `listings` has the least recently asked first. `problem` is what's wrong with the date.
pub data Directory {
  today: time.Date,
  last_date: time.Date,
  may_appeal: Bool,
  listings: List<Listing> = [],
  problem: Text? = none,
}

// With a date, this leaves out whoever is unavailable then, whatever the reason.
export query search(user: User, db: State, now: Now, date: time.Date?) -> Directory {
  entries = access.directory(db, user)
  var found = Directory {
    today: town_clock.today(now),
    last_date: town_clock.last_date(now),
    may_appeal: access.is_organizer(db, user),
  }

  if date is some(day) { found.problem = timing.date_problem(day, now) }
  if found.problem is not none { return found }

  shown = if date is some(day) {
    availability.those_free_on(db, entries, day, now)
  } else {
    entries
  }

  found.listings = shown.map(((id, entry)) => Listing {
    id,
    name: account.name_of(db, entry.volunteer_id),
    skill: entry.offer.skill,
    description: entry.offer.description,
    travel: entry.offer.travel,
    is_made_up: sample.is_made_up(entry.volunteer_id),
    may_ask: access.asking_refusal(db, user, entry) is none,
  })

  found
}
