// Where one month of a volunteer's allowance has gone, in minutes.
import ./hours

pub data Tally { allowance: Int, worked: Int = 0, booked: Int = 0, asked: Int = 0 }

pub fn Tally.used(self) -> Int { @worked + @booked + @asked }

// This is below zero if the volunteer has lowered their allowance, or a job ran long.
pub fn Tally.left(self) -> Int { @allowance - @used() }

pub fn Tally.left_text(self) -> Text {
  if @left() < 0 { "{hours.text(-@left())} over" } else { "{hours.text(@left())} left" }
}

// A quarter or less is left, or too little for a usual job.
pub fn Tally.is_nearly_spent(self) -> Bool {
  @used() > 0 and (@left() * 4 <= @allowance or @left() < 120)
}

expect Tally { allowance: 720, booked: 540 }.is_nearly_spent()
expect not Tally { allowance: 720, booked: 525 }.is_nearly_spent()
expect Tally { allowance: 180, asked: 75 }.is_nearly_spent()
expect not Tally { allowance: 0 }.is_nearly_spent()
