// Dates and times of day.
import time

pub table Weekday | title: Str {
  monday          | "Monday"
  tuesday         | "Tuesday"
  wednesday       | "Wednesday"
  thursday        | "Thursday"
  friday          | "Friday"
  saturday        | "Saturday"
  sunday          | "Sunday"
}

pub fn weekday(date: time.Date) -> Weekday { Weekday.all[date.weekday() - 1] }

// "Tue, Mar 9"
pub fn short(date: time.Date) -> Text {
  "{weekday(date).title.first_bytes(3)}, {month_name(date).first_bytes(3)} {date.day}"
}

// "Tuesday, March 9"
pub fn long(date: time.Date) -> Text { "{weekday(date).title}, {month_name(date)} {date.day}" }

// "Tuesday, March 9 at 9:30 am"
pub fn long_with_time(date: time.Date, at: time.TimeOfDay) -> Text {
  "{long(date)} at {clock(Int(at.hour) * 60 + at.minute)}"
}

pub fn month_name(date: time.Date) -> Text { time.month_names[date.month - 1] }

// Writes the minutes since midnight as "9:30 am".
pub fn clock(minutes: Int) -> Text {
  hour = minutes / 60
  "{(hour + 11) % 12 + 1}:{(minutes % 60).zero_pad(2)} {if hour < 12 { "am" } else { "pm" }}"
}

expect [375, 705, 720, 1380].map(clock) == ["6:15 am", "11:45 am", "12:00 pm", "11:00 pm"]
