// Lengths of time. The app counts in minutes, and everything is a whole number of quarter hours.

pub const step = 15

// The minutes that a volunteer needs to get to a job, and again to get home.
pub type Travel = Int
  where 0 <= it <= 60 and it % step == 0, "Choose up to an hour, in quarters of an hour."

// Writes a length of time as "45 min", "2 h" or "3½ h".
pub fn text(minutes: Int) -> Text {
  if 0 < minutes < 60 { return "{minutes} min" }
  "{minutes / 60}{fraction(minutes % 60)} h"
}

table fraction(minutes: Int) -> Str {
  15   => "¼"
  30   => "½"
  45   => "¾"
  else => ""
}

expect [0, 45, 60, 75, 210, 645].map(text) == ["0 h", "45 min", "1 h", "1¼ h", "3½ h", "10¾ h"]

pub fn travel_text(minutes: Int) -> Text {
  if minutes == 0 { "No travel" } else { "{text(minutes)} of travel each way" }
}
