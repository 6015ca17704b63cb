// Values that several tests build, with no server.
import time
import unicode
import ../../share/slot { Slot }
import ../booking { Booking, Job }
import ../entry { Skill }

// Omar's request for Vera. The times are whole hours, and she travels for half an hour each way.
pub fn request_for(date: time.Date, from: Int, to: Int) -> Booking {
  Booking {
    volunteer_id: "vera",
    job: Job {
      organizer_id: "omar",
      group: "Food Bank",
      skill: "Driving",
      place: "Hall",
      duty: "Go",
    },
    slot: Slot { date, start: from * 60, end: to * 60, travel: 30 },
    expires: Moment.epoch() + 1h,
  }
}

pub table Space | typed: Str {
  plain         | " "
  doubled       | "  "
  tab           | "\t"
  no_break      | "\u{a0}"
  wide          | "\u{3000}"
}

pub data Spelling { is_capitals: Bool, is_composed: Bool, space: Space, is_padded: Bool }

// One of the ways to type "Café work".
pub fn Spelling.typed(self) -> Skill {
  cafe = if @is_composed { "Caf\u{e9}" } else { "Cafe\u{301}" }
  padding = if @is_padded { @space.typed } else { "" }
  text: Text = "{padding}{cafe}{@space.typed}work{padding}"
  if @is_capitals { unicode.upper(text) } else { text }
}
