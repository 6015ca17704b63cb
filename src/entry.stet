// An entry in the directory, which is one thing that one volunteer offers.
import server/store
import ../share/hours { Travel }

// The heading that an entry is filed under, such as "Van driving".
pub type Skill = Text
  where not it.is_blank() and it.char_count() <= 40, "Name the skill in up to 40 characters."

pub type Description = Text
  where not it.is_blank() and it.char_count() <= 240, "Describe it in up to 240 characters."

// The part of an entry that its volunteer writes.
pub data Offer {
  skill: Skill,
  description: Description,
  travel: Travel = 15,
  is_listed: Bool = true,
}

pub data Entry { volunteer_id: Text, offer: Offer }

pub data EntryIndexes { volunteer: store.Index<Text> }

pub EntryIndexes is store.Indexes<Text, Entry> {
  fn add_keys(edit self, _id: Text, entry: Entry) { @volunteer.add(entry.volunteer_id) }
}
