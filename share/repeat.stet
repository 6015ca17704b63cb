// How a request repeats. Each of its dates becomes a booking of its own.

pub table Repeat | label: Str         | days: Int {
  once           | "Just once"        | 0
  weekly         | "Every week"       | 7
  fortnightly    | "Every two weeks"  | 14
  four_weekly    | "Every four weeks" | 28
}

// A group can't claim someone for good, and has to ask again after this many dates.
pub const max_dates = 6

pub type DateCount = Int where 1 <= it <= max_dates, "Ask for up to 6 dates at a time."
