// An appeal is one job for several people, who are asked as their turns come.
import time
import server/store
import ./openings { Opening }
import ./town_clock

// Each of the `needed` places is short, or else has a booking that's waiting, accepted or done.
// `tried` has the ids of the volunteers whom its line has asked or passed over.
pub data Appeal {
  opening: Opening,
  needed: Size,
  short: Size,
  tried: List<Text> = [],
  is_canceled: Bool = false,
} where short <= needed

// Whether it can still be covered or canceled.
pub fn Appeal.is_open(self, now: Moment) -> Bool {
  not @is_canceled and now < town_clock.moment(@opening.slot.date, @opening.slot.start)
}

pub data AppealIndexes { organizer: store.Index<Text>, date: store.Index<time.Date> }

pub AppealIndexes is store.Indexes<Text, Appeal> {
  fn add_keys(edit self, _id: Text, appeal: Appeal) {
    @organizer.add(appeal.opening.job.organizer_id)
    @date.add(appeal.opening.slot.date)
  }
}
