// Who can be asked for, and whose turn it is.
import time
import ../share/hours
import ../share/name_order
import ../share/slot { Slot }
import ./account
import ./entry { Entry }
import ./ledger
import ./ledger_specs { has_true_totals }
import ./line_specs
import ./promises { could_do_an_hour, could_start_at }
import ./state { State }
import ./timing

// All the entries of each volunteer who is free for any of theirs.
pub fn those_free_on(
  db: State,
  entries: [(Text, Entry)],
  date: time.Date,
  now: Moment,
) -> List<(Text, Entry)> {
  claim if has_true_totals(db) {
    result == entries.filter(it => could_help(db, entries, it.1.volunteer_id, date, now))
  }

  // Nobody is half listed, since the entries that are missing would show why.
  claim every shown in result {
    every other in entries {
      if other.1.volunteer_id == shown.1.volunteer_id { result.has(other) }
    }
  }

  free = free_volunteers(db, entries, date, now)
  var found = List<(Text, Entry)>()
  for done, listed in entries {
    invariant found == entries[..done].filter(it => free.has(it.1.volunteer_id))
    invariant if has_true_totals(db) {
      found == entries[..done].filter(it => could_help(db, entries, it.1.volunteer_id, date, now))
    }

    prove entries[..done + 1] == entries[..done] + [listed]
    prove if has_true_totals(db) {
      free.has(listed.1.volunteer_id) == could_help(db, entries, listed.1.volunteer_id, date, now)
    }

    if free.has(listed.1.volunteer_id) { found.push(listed) }
  }

  found
}

fn free_volunteers(db: State, entries: [(Text, Entry)], date: time.Date, now: Moment) -> Set<Text> {
  claim if has_true_totals(db) {
    every id: Text { result.has(id) == could_help(db, entries, id, date, now) }
  }

  Set.of(entries.filter(it => is_free_on(db, it.1, date, now)).map(it => it.1.volunteer_id))
}

spec fn could_help(
  db: State,
  entries: [(Text, Entry)],
  volunteer_id: Str,
  date: time.Date,
  now: Moment,
) -> Bool {
  any listed in entries {
    listed.1.volunteer_id == volunteer_id and could_do_an_hour(db, listed.1, date, now)
  }
}

// Whether the volunteer could do an hour's job at some time on this date. The search asks nothing
// finer, since an organizer could then measure the hours that someone has left.
fn is_free_on(db: State, entry: Entry, date: time.Date, now: Moment) -> Bool {
  claim if has_true_totals(db) { result == could_do_an_hour(db, entry, date, now) }

  for start in slot.earliest..=slot.latest - 60 by hours.step {
    invariant if has_true_totals(db) {
      every earlier in 360..start { not could_start_at(db, entry, date, earlier, now) }
    }

    hour = Slot { date, start, end: start + 60, travel: entry.offer.travel }
    if timing.gives_notice(hour, now) and ledger.is_free(db, entry.volunteer_id, hour) {
      return true
    }
  }

  false
}

// Sorting by this puts those who have never been asked first, and then the least recently asked.
pub fn turn(db: State, volunteer_id: Str) -> (Moment, Text) {
  claim result.0 == line_specs.last_asked(db, volunteer_id)

  last_asked = db.volunteers.get(volunteer_id)?.last_asked else Moment.epoch()
  (last_asked, name_order.sort_key(account.name_of(db, volunteer_id)))
}

pub fn note_asked(edit db: State, volunteer_id: Str, now: Moment) {
  _ = db.volunteers.update(volunteer_id, volunteer => { volunteer.last_asked = now })
}

// The entries that are in the directory, each with its id, in the order of their volunteers' turns.
pub fn listed_entries(db: State) -> List<(Text, Entry)> {
  listed = db.entries.all().to_list().filter(((_, entry)) => is_listed(db, entry))
  listed.sorted_by(((_, entry)) => turn(db, entry.volunteer_id))
}

pub fn is_listed(db: State, entry: Entry) -> Bool {
  entry.offer.is_listed and is_active(db, entry.volunteer_id)
}

pub fn is_active(db: State, volunteer_id: Str) -> Bool {
  db.volunteers.get(volunteer_id)?.has_left == false
}
