// An appeal is one job for several people, who are asked as their turns come.
import server/store
import ./openings { Opening }

// Each of the `needed` places is short, or else has a booking that's waiting, accepted or done.
// `tried` has the ids of the volunteers whom its line has asked or passed over.
pub data Appeal { opening: Opening, needed: Size, short: Size, tried: List<Text> = [] }
  where short <= needed

pub data AppealIndexes { organizer: store.Index<Text> }

pub AppealIndexes is store.Indexes<Text, Appeal> {
  fn add_keys(edit self, _id: Text, appeal: Appeal) {
    @organizer.add(appeal.opening.job.organizer_id)
  }
}
