// Asking for whoever's turn it is.
import calls
import time
import server/backend { Now, Tx, User }
import ../share/headcount { Headcount }
import ../share/slot { ClockTime, Slot }
import ./access
import ./appeal { Appeal }
import ./appeal_specs
import ./booking { Duty, Job, Place }
import ./cancellations
import ./change_specs { has_only_started, is_same_change }
import ./lifecycle
import ./line
import ./openings { Opening }
import ./promises
import ./sample
import ./spelling
import ./state { State }
import ./timing
import ./town_clock

pub data NewAppeal {
  date: time.Date,
  start: ClockTime,
  end: ClockTime,
  place: Place,
  duty: Duty,
  needed: Headcount,
}

// An appeal as its organizer sees it, with nothing about who was passed over.
pub data AppealCard {
  key id: Text,
  skill: Text,
  place: Text,
  duty: Text,
  slot: Slot,
  needed: Int,
  accepted: Int,
  waiting: Int,
  short: Int,
  is_canceled: Bool,
  is_open: Bool,
  is_over: Bool,
}

export mutation make(
  user: User,
  edit db: State,
  edit tx: Tx,
  heading: Text,
  wanted: NewAppeal,
) -> AppealCard {
  claim succeeds == (opening_for(old db, user, heading, wanted, (old tx).now) returns _)

  id = start(edit db, edit tx, opening_for(db, user, heading, wanted, tx.now), wanted.needed)
  card(db, tx.now, id, line.saved(db, id))
}

// A refusal uses no try, so none of these may depend on anyone's hours.
pub fn opening_for(db: State, user: User, heading: Str, wanted: NewAppeal, now: Moment) -> Opening {
  group = access.group_to_ask_for(db, user)
  listed = access.directory(db, user).filter(it => spelling.are_same(it.1.offer.skill, heading))
  (_, first) =
    listed.first() else fail calls.not_found("That heading is no longer in the directory.")

  NewAppeal { date, start, end, place, duty, .. } = wanted
  Opening {
    job: Job { organizer_id: user.id, group, skill: first.offer.skill, place, duty },
    slot: timing.checked_slot(date, start, end, travel: 0, now),
    is_made_up: listed.all(it => sample.is_made_up(it.1.volunteer_id)),
  }
}

// Returns the new appeal's id.
pub fn start(edit db: State, edit tx: Tx, opening: Opening, needed: Headcount) -> Text {
  claim has_only_started(old db, db, result, opening, tx.now) and is_same_change(old tx, tx)
  claim promises.nobody_loses_a_rest_day(old db, db)
  claim promises.nobody_is_double_booked(old db, db)
  claim promises.each_request_uses_a_try(old db, db)
  claim promises.each_turn_uses_a_try(old db, db, tx.now)
  claim every id: Text {
    if promises.new_booking(old db, db, id) is some(added) { added.job == opening.job }
  }

  id = tx.new_id()
  db.appeals.insert(id, Appeal { opening, needed, short: needed })
  cancellations.close_for_appeal(edit db, opening, needed, tx.now)
  prove appeal_specs.places_follow(old db, db)
  prove if appeal_specs.has_true_turns(old db) { appeal_specs.has_true_turns(db) }
  line.fill(edit db, edit tx, id, needed)
  id
}

export mutation cancel(user: User, edit db: State, edit tx: Tx, id: Text) {
  appeal = access.own_appeal(db, user, id)
  if appeal.is_canceled { fail calls.invalid("That appeal has already been canceled.") }
  if not appeal.is_open(tx.now) {
    fail calls.invalid("That job has already begun, so it can't be canceled.")
  }

  lifecycle.cancel_appeal(edit db, edit tx, id)
}

// The people who have been asked are among `bookings.requested`.
export query mine(user: User, db: State, now: Now) -> List<AppealCard> {
  cards = access.own_appeals(db, user).map(((id, appeal)) => card(db, now, id, appeal))
  cards.sorted_by(it => (it.slot.date, it.slot.start))
}

fn card(db: State, now: Moment, id: Str, appeal: Appeal) -> AppealCard {
  Opening { job, slot, .. } = appeal.opening
  asked = db.bookings.all_with_key(it => it.appeal, id).values()
  AppealCard {
    id,
    skill: job.skill,
    place: job.place,
    duty: job.duty,
    slot,
    needed: appeal.needed,
    accepted: asked.count(it => it.status is :accepted | :worked(_)),
    waiting: asked.count(it => it.status is :pending),
    short: appeal.short,
    is_canceled: appeal.is_canceled,
    is_open: appeal.is_open(now),
    is_over: town_clock.moment(slot.date, slot.end) <= now,
  }
}
