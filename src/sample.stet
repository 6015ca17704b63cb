// Loads the made-up town, and removes it. Its people have no accounts, so nobody can sign in as
// them, and a coordinator answers for them.
import calls
import server/backend { Staff, Tx }
import server/private_rows { Private }
import ./appeal_specs
import ./appeals
import ./change_specs
import ./departures
import ./entry { Entry, Offer }
import ./ledger_specs
import ./line
import ./organizer { Application, Organizer }
import ./promises
import ./sample_bookings
import ./sample_town { Charity, Neighbor }
import ./state { State }
import ./volunteer { Contact, Limits, Volunteer }

pub fn is_made_up(person_id: Str) -> Bool { person_id.starts_with("sample-") }

pub type MadeUpId = Text where is_made_up(it)

// Bookings are never deleted, so each load has ids of its own.
pub fn made_up_id(load_id: Str, name: Str) -> MadeUpId {
  MadeUpId.of("sample-{load_id}-{name}") else panic("it has the prefix")
}

fn is_in_town(db: State) -> Bool { db.volunteers.all().keys().any(id => is_made_up(id)) }

export query is_loaded(_: Staff, db: State) -> Bool { is_in_town(db) }

export mutation load(_: Staff, edit db: State, edit tx: Tx) {
  if is_in_town(db) { fail calls.invalid("The sample town is already loaded.") }

  (load_id, now) = (tx.new_id(), tx.now)
  add_people(edit db, load_id, now)
  add_jobs(edit db, edit tx, load_id)
}

fn add_jobs(edit db: State, edit tx: Tx, load_id: Str) {
  claim has_only_made_up_jobs(old db, db, tx.now) and change_specs.is_same_change(old tx, tx)
  claim ledger_specs.totals_follow(old db, db) and appeal_specs.places_follow(old db, db)
  claim if appeal_specs.has_true_turns(old db) { appeal_specs.has_true_turns(db) }
  claim promises.appeals_ask_for_their_own_jobs(old db, db)
  claim promises.each_turn_uses_a_try(old db, db, tx.now)
  claim promises.tries_are_only_used_up(old db, db, tx.now)

  sample_bookings.add(edit db, load_id, tx.now)
  prove if appeal_specs.has_true_turns(old db) { appeal_specs.has_true_turns(db) }
  opening = sample_bookings.opening_of_appeal(load_id, tx.now)
  _ = appeals.start(edit db, edit tx, opening, sample_town.people_appealed_for)
}

fn add_people(edit db: State, load_id: Str, now: Moment) {
  claim spares_real_people(old db, db)
  claim identical(db.bookings, (old db).bookings) and identical(db.used, (old db).used)
  claim identical(db.appeals, (old db).appeals)

  add_volunteers(edit db, load_id, now)
  add_entries(edit db, load_id)
  add_organizers(edit db, load_id)
}

fn add_volunteers(edit db: State, load_id: Str, now: Moment) {
  for number, who in Neighbor.all {
    id = made_up_id(load_id, who.name)
    rest_weekdays = if who.rests is some(weekday) { List.filled(1, weekday) } else { [] }
    contact = Contact { phone: "555-01{20 + number}", email: "{who.name}@example.org" }
    db.names.put(id, who.full_name)
    db.volunteers.put(id, Volunteer { last_asked: now - 30h * number })
    db.limits.put(id, Private(id, Limits { allowance: who.hours, rest_weekdays }))
    db.contacts.put(id, Private(id, contact))
  }
}

fn add_entries(edit db: State, load_id: Str) {
  for number, (who, skill, travel, description) in sample_town.entries {
    offer = Offer { skill, description, travel }
    db.entries.insert("{load_id}-{number}", Entry {
      volunteer_id: made_up_id(load_id, who.name),
      offer,
    })
  }
}

fn add_organizers(edit db: State, load_id: Str) {
  for number, charity in Charity.all {
    id = made_up_id(load_id, charity.name)
    db.names.put(id, charity.organizer)
    db.organizers.put(id, Organizer {
      application: Application { group: charity.title, phone: "555-01{60 + number}" },
      email: "{charity.name}@example.org",
      standing: if charity is :river { :waiting } else { :approved },
    })
  }
}

// Their names stay, for any real organizer who asked for one of them.
export mutation remove(_: Staff, edit db: State, edit tx: Tx) {
  // Nobody would be left to ask for an appeal that uses them, so no place is passed on.
  using_them = db.appeals.all().to_list().filter(it => it.1.opening.is_made_up).map(it => it.0)
  line.close_each(edit db, using_them, tx.now)

  people = db.names.all().keys().filter(id => is_made_up(id))
  _ = departures.wind_up(edit db, edit tx, volunteer_ids: people, organizer_ids: people)
  remove_people(edit db, people)
  remove_entries(edit db)
}

fn remove_people(edit db: State, people: [Text]) {
  for id in people {
    invariant spares_real_people(old db, db)

    if not is_made_up(id) { panic("only made-up people are removed") }
    db.volunteers.remove(id)
    db.limits.remove(id)
    db.contacts.remove(id)
    db.organizers.remove(id)
  }
}

fn remove_entries(edit db: State) {
  for id in db.entries.all().keys() {
    invariant spares_real_people(old db, db)

    if db.entries.get(id) is some(entry) and is_made_up(entry.volunteer_id) {
      db.entries.remove(id)
    }
  }
}

spec fn spares_real_people(before: State, after: State) -> Bool {
  (if promises.everyone_owns_their_rows(before) { promises.everyone_owns_their_rows(after) })
    and every id: Text {
      (is_made_up(id) or identical(after.limits.row(id), before.limits.row(id)))
        and (is_made_up(id) or identical(after.contacts.row(id), before.contacts.row(id)))
        and (identical(after.entries.row(id), before.entries.row(id))
          or not (is_real(before.entries.row(id)) or is_real(after.entries.row(id))))
    }
}

spec fn is_real(row: Entry?) -> Bool { row is some(entry) and not is_made_up(entry.volunteer_id) }

// The new bookings are for made-up people, and fit. No older booking or appeal has changed.
pub spec fn has_only_made_up_jobs(before: State, after: State, now: Moment) -> Bool {
  change_specs.has_only_touched_jobs(before, after)
    and (every id: Text {
      before.appeals.row(id) is none or identical(after.appeals.row(id), before.appeals.row(id))
    })
    and every id: Text {
      if before.bookings.row(id) is none and after.bookings.row(id) is some(added) {
        ledger_specs.is_within_limits(after, id, added)
          and is_made_up(added.volunteer_id)
          and before.organizers.row(added.job.organizer_id)?.standing == :approved
          and added.status is not :expired
          and now < added.expires
      } else {
        identical(after.bookings.row(id), before.bookings.row(id))
      }
    }
}
