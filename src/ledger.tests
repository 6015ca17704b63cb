import server/private_rows { Private }
import ./volunteer { Limits }
import ./helpers/calendar { march }
import ./helpers/values { request_for }

fn state_with(limits: Limits) -> State {
  var db = State {}
  db.limits.put("vera", Private("vera", limits))
  db
}

test "an allowance can be used to the last minute, and starts again each month" {
  var db = state_with(Limits { allowance: 5 })
  expect hold(edit db, "1", request_for(march(1), 9, 11))
  expect not hold(edit db, "2", request_for(march(31), 9, 11))
  expect hold(edit db, "3", request_for(march(31), 9, 10))
  expect used(db, "vera", march(15)) == 300

  later = time.Date.parse(each("2027-04-01", "2028-03-01")) else never
  expect hold(edit db, "4", request_for(later, 9, 13))
}

test "two jobs need room between them for the journey home and the next one out" {
  var db = state_with(Limits { allowance: 50 })
  expect hold(edit db, "1", request_for(march(9), 9, 11))
  expect not hold(edit db, "2", request_for(march(9), 11, 12))
  expect hold(edit db, "3", request_for(march(9), 12, 13))
}

test "a rest day may be one date, or the same day of every week" {
  db = state_with(Limits { allowance: 50, rest_dates: [march(9)], rest_weekdays: [:sunday] })
  refused = march(1)
    .through(march(15))
    .filter(date => { not is_free(db, "vera", request_for(date, 9, 10).slot) })

  expect refused == [march(7), march(9), march(14)]
}

test "a job that moves frees its own hours, but only in their own month" {
  var db = state_with(Limits { allowance: 5 })
  april = march(31).plus_days(1) else never
  expect hold(edit db, "1", request_for(march(9), 9, 11))
  expect hold(edit db, "2", request_for(april, 9, 11))

  (fitting, too_long) = (request_for(april, 13, 14), request_for(april, 13, 15))
  expect not move(edit db, "1", too_long.slot, too_long.expires)
  expect (used(db, "vera", march(1)), used(db, "vera", april)) == (180, 180)
  expect move(edit db, "1", fitting.slot, fitting.expires)
  expect (used(db, "vera", march(1)), used(db, "vera", april)) == (0, 300)
}

type Small = Int where 0 <= it <= 3

type Step =
  | ask(day: Bool, from: Small, length: Small)
  | move(id: Small, day: Bool, from: Small, length: Small)
  | accept(Small)
  | cancel(Small)

type HalfHours = List<(Int, Int, Int)>

fn half_hours(day: Int, from: Int, to: Int, id: Int) -> HalfHours {
  List.filled_by((to - from) * 2 + 2, i => (day, from * 2 - 1 + i, id))
}

fn fit_beside(wanted: HalfHours, taken: HalfHours) -> Bool {
  taken.size + wanted.size <= 14
    and not wanted.any(mine => taken.any(other => (other.0, other.1) == (mine.0, mine.1)))
}

// The model lists every half hour that's taken, as its day, its number and the booking that has it.
test "the ledger agrees with a diary that's kept in half hours" (steps: List<Step>) {
  var db = state_with(Limits { allowance: 7 }), taken = List<(Int, Int, Int)>(), count = 0
  for step in steps {
    match step {
      :ask(is_later, offset, length) => {
        (day, from, to) = (if is_later { 10 } else { 9 }, 9 + offset, 10 + offset + length)
        wanted = half_hours(day, from, to, count)
        fits = fit_beside(wanted, taken)
        expect hold(edit db, "{count}", request_for(march(day), from, to)) == fits
        if fits {
          taken.append(wanted)
          count += 1
        }
      }
      :move(id, is_later, offset, length) => if taken.any(it => it.2 == id) {
        (day, from, to) = (if is_later { 10 } else { 9 }, 9 + offset, 10 + offset + length)
        (wanted, others) = (half_hours(day, from, to, id), taken.filter(it => it.2 != id))
        fits = fit_beside(wanted, others)
        Booking { slot, expires, .. } = request_for(march(day), from, to)
        expect move(edit db, "{id}", slot, expires) == fits
        if fits { taken = others + wanted }
      }
      :accept(id) => if db.bookings.get("{id}")?.status == :pending {
        set_status(edit db, "{id}", :accepted)
      }
      :cancel(id) => if taken.any(it => it.2 == id) {
        set_status(edit db, "{id}", :withdrawn)
        taken.retain(it => it.2 != id)
      }
    }

    expect used(db, "vera", march(1)) == taken.size * 30
  }
}
