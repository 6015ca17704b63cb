// Asking for a volunteer by name, for one date or as a repeat.
import calls
import time
import server/backend { Tx, User }
import ../share/hours { Travel }
import ../share/repeat { DateCount, Repeat }
import ../share/slot { ClockTime, Slot }
import ./access
import ./account
import ./asking { is_waiting }
import ./booking { Duty, Job, Place }
import ./cancellations
import ./entry { Entry }
import ./ledger_specs { has_true_totals }
import ./promises { can_take, tries_today }
import ./spelling
import ./state { State }
import ./timing
import ./tries

pub data Request {
  date: time.Date,
  start: ClockTime,
  end: ClockTime,
  place: Place,
  duty: Duty,
  repeat: Repeat = :once,
  date_count: DateCount = 1,
}

// This never says why a date is unavailable.
pub data Outcome { asked: List<time.Date> = [], unavailable: List<time.Date> = [] }

// `heading` is the one that the organizer was shown the entry under.
export mutation make(
  user: User,
  edit db: State,
  edit tx: Tx,
  entry_id: Text,
  heading: Text,
  request: Request,
) -> Outcome {
  // Nobody is asked for anything but what the organizer saw and typed.
  claim every id: Text {
    if promises.new_booking(old db, db, id) is some(added) {
      spelling.are_same(added.job.skill, heading)
        and added.job.place == request.place
        and added.job.duty == request.duty
    }
  }

  // A proper request gets an answer, and a date is left out only if the volunteer can't take it.
  claim if (old db).entries.row(entry_id) is some(listed)
      and may_ask(old db, user.id, listed, (old tx).now)
      and spelling.are_same(listed.offer.skill, heading)
      and slots_of(request, listed.offer.travel, (old tx).now) returns wanted {
    succeeds
      and if has_true_totals(old db) {
        every slot in wanted {
          is_waiting(db, user.id, listed.volunteer_id, slot)
            or not can_take(db, listed.volunteer_id, slot)
        }
      }
  }

  // The reply only sorts the dates that were wanted, by whether the volunteer could take them.
  claim if succeeds
      and has_true_totals(old db)
      and (old db).entries.row(entry_id) is some(listed)
      and slots_of(request, listed.offer.travel, (old tx).now) returns wanted {
    result.unavailable == wanted.map(it => it.date).filter(date => not result.asked.has(date))
      and result.asked.size <= wanted.size
      and (if result.asked.is_empty() {
        every slot in wanted { not can_take(old db, listed.volunteer_id, slot) }
      })
      and every date in result.asked {
        any slot in wanted {
          slot.date == date
            and can_take(old db, listed.volunteer_id, slot)
            and is_waiting(db, user.id, listed.volunteer_id, slot)
        }
      }
  }

  // Every answer uses one of the day's three tries, whatever it says.
  claim if succeeds and (old db).entries.row(entry_id) is some(listed) {
    tries_today(old db, user.id, listed.volunteer_id, tx.now) < 3
      and tries_today(db, user.id, listed.volunteer_id, tx.now)
        == tries_today(old db, user.id, listed.volunteer_id, tx.now) + 1
  }

  (entry, group) = access.entry_to_request(db, user, entry_id)
  if not spelling.are_same(entry.offer.skill, heading) {
    fail calls.invalid("{account.name_of(db, entry.volunteer_id)} no longer offers {heading}.")
  }

  Request { place, duty, .. } = request
  job = Job { organizer_id: user.id, group, skill: entry.offer.skill, place, duty }
  slots = slots_of(request, entry.offer.travel, tx.now)

  tries.check_has_one_left(db, user.id, entry.volunteer_id, tx.now)
  tries.use_one(edit db, user.id, entry.volunteer_id, tx.now)
  made = asking.ask(edit db, edit tx, entry.volunteer_id, job, slots)
  for (id, booking) in made { cancellations.note_request(edit db, id, booking, tx.now) }

  asked = made.map(((_, booking)) => booking.slot.date)
  Outcome { asked, unavailable: slots.map(it => it.date).filter(date => not asked.has(date)) }
}

fn slots_of(request: Request, travel: Travel, now: Moment) -> List<Slot> {
  claim if succeeds {
    every slot in result { timing.gives_notice(slot, now) }
  }

  claim succeeds == every i in 0..dates_wanted(request) {
    slot_wanted(request, travel, i) is some(slot) and timing.is_in_reach(slot, now)
  }

  claim if succeeds {
    result.size == dates_wanted(request)
      and every i in 0..result.size { slot_wanted(request, travel, i) == result[i] }
  }

  Request { start, end, repeat, .. } = request
  var slots = List<Slot>()
  count = if repeat is :once { 1 } else { request.date_count }
  for number in 0..count {
    date = request.date.plus_days(number * repeat.days) else panic("the date before it was checked")
    slots.push(timing.checked_slot(date, start, end, travel, now))
  }

  slots
}

spec fn may_ask(db: State, organizer_id: Str, entry: Entry, now: Moment) -> Bool {
  db.organizers.row(organizer_id)?.standing == :approved
    and entry.offer.is_listed
    and entry.volunteer_id != organizer_id
    and db.volunteers.row(entry.volunteer_id)?.has_left == false
    and tries_today(db, organizer_id, entry.volunteer_id, now) < 3
}

spec fn dates_wanted(request: Request) -> Int {
  if request.repeat is :once { 1 } else { request.date_count }
}

spec fn slot_wanted(request: Request, travel: Travel, number: Int) -> Slot? {
  if request.end <= request.start or not (0 <= number < 6) { return none }
  date = try request.date.plus_days(number * request.repeat.days)
  Slot { date, start: request.start, end: request.end, travel }
}
