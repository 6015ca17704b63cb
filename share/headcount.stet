// How many people an appeal may be for.

pub const max_people = 6

pub type Headcount = Int where 1 <= it <= max_people, "Ask for 1 to 6 people."
