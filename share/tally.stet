// Where one month of a volunteer's allowance has gone, in minutes.
import ./hours

pub data Tally { allowance: Int, worked: Int = 0, booked: Int = 0, asked: Int = 0 }

pub fn Tally.used(self) -> Int { @worked + @booked + @asked }

// This is below zero if the volunteer has lowered their allowance, or a job ran long.
pub fn Tally.left(self) -> Int { @allowance - @used() }

pub fn Tally.left_text(self) -> Text {
  if @left() < 0 { "{hours.text(-@left())} over" } else { "{hours.text(@left())} left" }
}
