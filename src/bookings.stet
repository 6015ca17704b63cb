// Bookings as people are shown them, and the mutations that change their status.
import calls { Seen }
import zone
import server/backend { Now, Tx, User }
import ../share/slot { Slot }
import ./access
import ./account
import ./actions { Action, Side, Stage }
import ./booking { Booking, Worked }
import ./cover_search
import ./lifecycle
import ./promises { is_time_for }
import ./state { State }
import ./town_clock

// What a decision has to compare. With the slot in it, a yes to one time isn't a yes to another.
pub data Progress { id: Text, stage: Stage, slot: Slot }

pub fn progress(id: Str, booking: Booking, now: Moment) -> Progress {
  Progress { id, stage: actions.stage(booking, now), slot: booking.slot }
}

pub data ContactDetails { phone: Text, email: Text }

// `person` and `contact` are those of the other side. An organizer never gets `worked`, and a
// volunteer never gets `appeal_id`.
pub data Card {
  key id: Text,
  stage: Stage,
  slot: Slot,
  moved_from: Slot?,
  group: Text,
  skill: Text,
  place: Text,
  duty: Text,
  person: Text,
  contact: ContactDetails?,
  expires: zone.LocalTime,  // By the town's clocks, which may not be the reader's.
  is_over: Bool,
  actions: List<Action>,
  may_move: Bool,
  needs_cover: Bool,
  may_confirm: Bool,
  worked: Int?,
  appeal_id: Text?,
}

pub fn card(db: State, user: User, now: Moment, side: Side, id: Str, booking: Booking) -> Card {
  Booking { job, slot, expires, .. } = booking
  (other_id, contact) = match side {
    :organizer => (booking.volunteer_id, access.volunteer_contact(db, user, booking, now))
    :volunteer => (job.organizer_id, access.organizer_contact(db, booking))
  }

  Card {
    id,
    stage: actions.stage(booking, now),
    slot,
    moved_from: booking.moved_from,
    group: job.group,
    skill: job.skill,
    place: job.place,
    duty: job.duty,
    person: account.name_of(db, other_id),
    contact: contact.map(it => ContactDetails { phone: it.phone, email: it.email }),
    expires: town_clock.local_time(expires),
    is_over: actions.is_over(booking, now),
    actions: Action.all.filter(action => {
      action.side == side
        and access.may(user, booking, action)
        and actions.refusal(booking, action, now) is none
    }),
    may_move: side is :organizer
      and access.may_move(db, user, booking)
      and actions.moving_refusal(booking, now) is none
      and not cover_search.is_unanswered_cover(db, id, booking),
    needs_cover: side is :organizer
      and cover_search.unfilled(db, id, now) is not none
      and cover_search.waiting_for(db, id) is none,
    may_confirm: side is :volunteer
      and access.speaks_for(user, booking.volunteer_id)
      and actions.confirming_refusal(booking, now) is none,
    worked: if side is :volunteer and booking.status is :worked(minutes) { minutes } else { none },
    appeal_id: if side is :organizer { booking.appeal_id() } else { none },
  }
}

pub fn by_date(cards: [Card]) -> List<Card> { cards.sorted_by(it => (it.slot.date, it.slot.start)) }

// The requests that the user has made.
export query requested(user: User, db: State, now: Now) -> List<Card> {
  claim succeeds and every shown in result {
    db.bookings.row(shown.id) is some(saved)
      and saved.job.organizer_id == user.id
      and shown.worked is none
      and shown.contact?.phone == promises.contact_earned(db, user.id, saved, now)?.phone
      and shown.contact?.email == promises.contact_earned(db, user.id, saved, now)?.email
  }

  by_date(
    access.own_requests(db, user)
      .map(((id, booking)) => card(db, user, now, :organizer, id, booking))
  )
}

export mutation act(user: User, edit db: State, edit tx: Tx, seen: Seen<Progress>, action: Action) {
  // Whoever acts on their own booking in good time, as it stands, isn't refused.
  claim if (old db).bookings.row(seen.value.id) is some(was)
      and user.id == (if action is :withdraw { was.job.organizer_id } else { was.volunteer_id })
      and is_time_for(was, action.outcome, (old tx).now)
      and (was.status, seen.value.stage) is (:pending, :pending) | (:accepted, :accepted)
      and seen.value.slot == was.slot {
    succeeds and db.bookings.row(seen.value.id)?.status == action.outcome
  }

  // An answer only ever counts for the date and times that were shown with it.
  claim if succeeds { db.bookings.row(seen.value.id)?.slot == seen.value.slot }

  id = seen.value.id
  saved = access.booking_for(db, user, id, action)
  if actions.refusal(saved, action, tx.now) is some(reason) { fail calls.invalid(reason) }

  seen.check_unchanged(progress(id, saved, tx.now))
  lifecycle.advance(edit db, edit tx, id, action.outcome)
}

// The time that was worked takes the place of the time that was held.
export mutation confirm_time(user: User, edit db: State, edit tx: Tx, id: Text, minutes: Worked) {
  claim if (old db).bookings.row(id) is some(was) and user.id == was.volunteer_id {
    succeeds == is_time_for(was, :worked(minutes), (old tx).now)
  }

  claim if succeeds { db.bookings.row(id)?.status == :worked(minutes) }

  saved = access.booking_to_confirm(db, user, id)
  if actions.confirming_refusal(saved, tx.now) is some(reason) { fail calls.invalid(reason) }
  lifecycle.advance(edit db, edit tx, id, :worked(minutes))
}
