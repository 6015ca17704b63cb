// Finding someone to cover a job that its volunteer has canceled.
import calls
import server/backend { Now, Staff, Tx, User }
import ../share/slot { Slot }
import ./access
import ./account
import ./availability
import ./booking { Booking }
import ./diary
import ./entry { Entry }
import ./gaps
import ./ledger
import ./requests
import ./sample
import ./spelling
import ./state { State }

// `left_after` is the minutes that they would still have that month.
pub data Candidate { key entry_id: Text, name: Text, left_after: Int }

pub data Cancellation {
  key id: Text,
  group: Text,
  skill: Text,
  place: Text,
  slot: Slot,
  canceled_by: Text,
  waiting_for: Text?,
  candidates: List<Candidate>,
}

export query list(staff: Staff, db: State, now: Now) -> List<Cancellation> {
  found = gaps.all_unfilled(db, now).map(((id, canceled)) => Cancellation {
    id,
    group: canceled.job.group,
    skill: canceled.job.skill,
    place: canceled.job.place,
    slot: canceled.slot,
    canceled_by: account.name_of(db, canceled.volunteer_id),
    waiting_for: gaps.waiting_for(db, id).map(asked => account.name_of(db, asked)),
    candidates: candidates(db, User.of_staff(staff), canceled, now),
  })

  found.sorted_by(it => (it.slot.date, it.slot.start))
}

// The least recently asked come first.
fn candidates(db: State, user: User, canceled: Booking, now: Moment) -> List<Candidate> {
  able = access.directory(db, user).filter(((_, entry)) => could_cover(db, entry, canceled, now))
  able.map(((entry_id, entry)) => {
    tally = diary.tally_of(db, user, entry.volunteer_id, canceled.slot.date.year_month())
    left_after = tally.left() - slot_for(entry, canceled).minutes()
    Candidate { entry_id, name: account.name_of(db, entry.volunteer_id), left_after }
  })
}

fn could_cover(db: State, entry: Entry, canceled: Booking, now: Moment) -> Bool {
  wanted = slot_for(entry, canceled)
  spelling.are_same(entry.offer.skill, canceled.job.skill)
    and availability.is_listed(db, entry)
    and entry.volunteer_id != canceled.job.organizer_id
    and sample.is_made_up(entry.volunteer_id) == sample.is_made_up(canceled.volunteer_id)
    and not has_said_no(db, entry.volunteer_id, canceled)
    and availability.gives_notice(wanted, now)
    and ledger.is_free(db, entry.volunteer_id, wanted)
}

// The same job, with this volunteer's own travel.
fn slot_for(entry: Entry, canceled: Booking) -> Slot {
  Slot { ..canceled.slot, travel: entry.offer.travel }
}

fn has_said_no(db: State, volunteer_id: Str, canceled: Booking) -> Bool {
  that_day = db.bookings.all_with_key(it => it.day, (volunteer_id, canceled.slot.date)).values()
  that_day.any(other => {
    other.status is :declined | :dropped
      and other.job.organizer_id == canceled.job.organizer_id
      and other.slot.overlap(canceled.slot) > 0
  })
}

// Makes an ordinary request in the group's name, which its volunteer is free to decline.
export mutation ask(_: Staff, edit db: State, edit tx: Tx, id: Text, entry_id: Text) {
  canceled =
    gaps.unfilled(db, id, tx.now) else fail calls.invalid("That job no longer needs cover.")
  if gaps.waiting_for(db, id) is not none {
    fail calls.invalid("Someone has already been asked to cover that job.")
  }

  if db.organizers.get(canceled.job.organizer_id)?.standing != :approved {
    fail calls.invalid("That job's organizer has named another group. Approve them first.")
  }

  entry = db.entries.get(entry_id) else fail calls.invalid("That entry has been removed.")
  if not could_cover(db, entry, canceled, tx.now) {
    fail calls.invalid("They can no longer cover that job.")
  }

  made =
    requests.ask(edit db, edit tx, entry.volunteer_id, canceled.job, [slot_for(entry, canceled)])
  for (request_id, _) in made { gaps.add_request(edit db, id, request_id) }
}

export mutation dismiss(user: User, edit db: State, now: Now, id: Text) {
  access.check_may_dismiss_gap(db, user, id)
  if gaps.waiting_for(db, id) is not none {
    fail calls.invalid(
      "Someone has been asked to cover that job, so withdraw that request instead."
    )
  }

  if gaps.unfilled(db, id, now) is none {
    fail calls.invalid("That job is no longer waiting for cover. Someone may have accepted it.")
  }

  db.gaps.remove(id)
}
