// The desk's calls for finding someone to cover a job that its volunteer has canceled.
import calls
import server/backend { Now, Staff, Tx, User }
import ../share/slot { Slot }
import ./access
import ./account
import ./asking
import ./cancellations
import ./cover_search
import ./diary
import ./entry { Entry }
import ./openings { Opening }
import ./state { State }

// `left_after` is the minutes that they would still have that month.
pub data Candidate { key entry_id: Text, name: Text, left_after: Int }

pub data CancellationCard {
  key id: Text,
  group: Text,
  skill: Text,
  place: Text,
  slot: Slot,
  canceled_by: Text,
  waiting_for: Text?,
  candidates: List<Candidate>,
}

export query list(staff: Staff, db: State, now: Now) -> List<CancellationCard> {
  found = cover_search.all_unfilled(db, now).map(((id, canceled)) => CancellationCard {
    id,
    group: canceled.job.group,
    skill: canceled.job.skill,
    place: canceled.job.place,
    slot: canceled.slot,
    canceled_by: account.name_of(db, canceled.volunteer_id),
    waiting_for: cover_search.waiting_for(db, id).map(asked => account.name_of(db, asked)),
    candidates: candidates(db, User.of_staff(staff), openings.of_booking(canceled), now),
  })

  found.sorted_by(it => (it.slot.date, it.slot.start))
}

// The least recently asked come first.
pub fn candidates(db: State, user: User, opening: Opening, now: Moment) -> List<Candidate> {
  able = access.directory(db, user).filter(((_, entry)) => could_cover(db, entry, opening, now))
  able.map(((entry_id, entry)) => {
    tally = diary.tally_of(db, user, entry.volunteer_id, opening.slot.date.year_month())
    left_after = tally.left() - opening.slot_for(entry).minutes()
    Candidate { entry_id, name: account.name_of(db, entry.volunteer_id), left_after }
  })
}

fn could_cover(db: State, entry: Entry, opening: Opening, now: Moment) -> Bool {
  openings.is_open_to(db, opening, entry) and openings.fits(db, opening, entry, now)
}

// Makes an ordinary request in the group's name, which its volunteer is free to decline.
export mutation ask(_: Staff, edit db: State, edit tx: Tx, id: Text, entry_id: Text) {
  canceled =
    cover_search.unfilled(db, id, tx.now) else fail calls.invalid("That job no longer needs cover.")
  if cover_search.waiting_for(db, id) is not none {
    fail calls.invalid("Someone has already been asked to cover that job.")
  }

  opening = openings.of_booking(canceled)
  entry = entry_to_ask(db, opening, entry_id, tx.now)
  made = asking.ask(edit db, edit tx, entry.volunteer_id, opening.job, [opening.slot_for(entry)])
  for (request_id, request) in made {
    cancellations.add_replacement(edit db, id, request_id, request)
  }
}

// Fails unless they can be asked to cover it.
pub fn entry_to_ask(db: State, opening: Opening, entry_id: Str, now: Moment) -> Entry {
  if db.organizers.get(opening.job.organizer_id)?.standing != :approved {
    fail calls.invalid("That job's organizer has named another group. Approve them first.")
  }

  entry = db.entries.get(entry_id) else fail calls.invalid("That entry has been removed.")
  if not could_cover(db, entry, opening, now) {
    fail calls.invalid("They can no longer cover that job.")
  }

  entry
}

export mutation dismiss(user: User, edit db: State, now: Now, id: Text) {
  access.check_may_dismiss_cancellation(db, user, id)
  if cover_search.waiting_for(db, id) is not none {
    fail calls.invalid(
      "Someone has been asked to cover that job, so withdraw that request instead."
    )
  }

  if cover_search.unfilled(db, id, now) is none {
    fail calls.invalid("That job is no longer waiting for cover. Someone may have accepted it.")
  }

  cancellations.close(edit db, id)
}
