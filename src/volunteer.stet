// What's saved about a volunteer. A form shows the message that follows each `where`.
import time
import ../share/dates { Weekday }

pub type Allowance = Int where 0 <= it <= 200, "Choose a whole number of hours, from 0 to 200."

pub type Phone = Text
  where it.size <= 30 and it.bytes.count(byte => byte.is_digit()) >= 7,
    "Enter a phone number with at least 7 digits."

// `last_asked` covers all of their entries and every group.
pub data Volunteer { last_asked: Moment? = none, has_left: Bool = false }

// `allowance` is in hours for each calendar month.
pub data Limits {
  allowance: Allowance,
  rest_dates: List<time.Date> = [],
  rest_weekdays: List<Weekday> = [],
}

pub fn Limits.minutes(self) -> Int { @allowance * 60 }

pub fn Limits.is_resting(self, date: time.Date) -> Bool {
  @rest_dates.has(date) or @rest_weekdays.has(dates.weekday(date))
}

pub data Contact { phone: Phone, email: Text }
