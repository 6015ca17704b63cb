// A volunteer's month: their hours, their bookings and what's waiting for them.
import time { YearMonth }
import server/backend { Now, User }
import ../share/dates { Weekday }
import ../share/tally { Tally }
import ./access
import ./account
import ./booking { Booking }
import ./bookings { Card }
import ./state { State }
import ./town_clock

pub data Day { key date: time.Date, minutes: Int, is_resting: Bool }

// `to_answer` and `to_confirm` are from every month, so that nothing waits unseen.
pub data Diary {
  name: Text,
  today: time.Date,
  month: YearMonth,
  tally: Tally,
  days: List<Day>,
  rest_weekdays: List<Weekday>,
  is_own: Bool,
  is_listed: Bool,
  to_answer: List<Card>,
  to_confirm: List<Card>,
  in_month: List<Card>,
}

export query mine(user: User, db: State, now: Now, month: YearMonth?) -> Diary {
  open(db, user, now, user.id, month)
}

pub fn open(db: State, user: User, now: Moment, volunteer_id: Str, wanted: YearMonth?) -> Diary {
  today = town_clock.today(now)
  month = wanted else today.year_month()
  tally = tally_of(db, user, volunteer_id, month)
  saved = access.bookings_of(db, user, volunteer_id)
    .filter(((_, it)) => it.status.is_open() or it.slot.date.year_month() == month)
  cards =
    bookings.by_date(saved.map(((id, it)) => bookings.card(db, user, now, :volunteer, id, it)))
  entries = db.entries.all_with_key(it => it.volunteer, volunteer_id).values()

  Diary {
    name: account.name_of(db, volunteer_id),
    today,
    month,
    tally,
    days: days_of(db, user, volunteer_id, month),
    rest_weekdays: access.limits(db, user, volunteer_id).rest_weekdays,
    is_own: volunteer_id == user.id,
    is_listed: entries.any(entry => entry.offer.is_listed),
    to_answer: cards.filter(card => card.stage is :pending),
    to_confirm: cards.filter(needs_confirming),
    in_month: cards.filter(card => {
      card.slot.date.year_month() == month
        and card.stage is not :pending
        and not needs_confirming(card)
    }),
  }
}

fn needs_confirming(card: Card) -> Bool { card.stage is :accepted and card.is_over }

fn days_of(db: State, user: User, volunteer_id: Str, month: YearMonth) -> List<Day> {
  limits = access.limits(db, user, volunteer_id)
  saved = access.bookings_in(db, user, volunteer_id, month)
  month.first_day().through(month.last_day()).map(date => Day {
    date,
    minutes: saved.filter(it => it.slot.date == date).sum(it => it.held()),
    is_resting: limits.is_resting(date),
  })
}

pub fn tally_of(db: State, user: User, volunteer_id: Str, month: YearMonth) -> Tally {
  allowance = access.limits(db, user, volunteer_id).minutes()
  added_up(allowance, access.bookings_in(db, user, volunteer_id, month))
}

fn added_up(allowance: Int, saved: [Booking]) -> Tally {
  var sums = Tally { allowance }
  for booking in saved {
    match booking.status {
      :pending => sums.asked += booking.held()
      :accepted => sums.booked += booking.held()
      :worked(_) => sums.worked += booking.held()
      :declined | :expired | :withdrawn | :dropped => {}
    }
  }

  sums
}
