// The proofs about deadlines take this clock on trust, so here it's compared with New York's rule.

test "the town's clocks go forward on March 14, 2027" {
  [before, after] = [13, 14].map(day => time.Date.of(2027, 3, day) else never) else never
  expect moment(after, 9 * 60) - moment(before, 9 * 60) == 23h
  expect today(moment(before, 23 * 60)) == before
}

const first_day = time.Date.of(2027, 1, 1) else never

// Summer time runs from the second Sunday in March until the first in November.
fn hours_behind_utc(date: time.Date) -> Int {
  last_sunday = date.day - date.weekday() % 7
  is_summer = match date.month {
    3 => last_sunday >= 8
    4..=10 => true
    11 => last_sunday < 1
    else => false
  }

  if is_summer { 4 } else { 5 }
}

test "the clock is right at each quarter hour that a volunteer could be out, for three years" {
  for days in 0..3 * 365 {
    date = first_day.plus_days(days) else never
    for minutes in 5 * 60..24 * 60 by 15 {
      expected = date.start_of_day() + 1h * hours_behind_utc(date) + 1m * minutes
      expect moment(date, minutes) == expected and today(expected) == date
    }
  }
}

test "the last date to ask for is 180 days away, even near midnight with a clock change between" {
  for days in 0..365 {
    date = first_day.plus_days(days) else never
    for minutes in [30, 12 * 60, 23 * 60 + 30] {
      expect last_date(moment(date, minutes)) == date.plus_days(180)
    }
  }
}

test "the date changes at the town's midnight, and not a moment sooner, for three years" {
  for days in 0..3 * 365 {
    (date, next) = (first_day.plus_days(days) else never, first_day.plus_days(days + 1) else never)
    midnight = next.start_of_day() + 1h * hours_behind_utc(date)
    expect today(midnight - 1ms) == date

    // The clocks change in these hours, and mustn't bring back a day that has ended.
    for minutes in 0..5 * 60 by 15 { expect today(midnight + 1m * minutes) == next }
  }
}
