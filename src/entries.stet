// A volunteer's own entries.
import calls { Edit, Seen }
import server/backend { Tx, User }
import ./access
import ./entry { Entry, Offer }
import ./skills
import ./spelling
import ./state { State }

// One person can't fill the directory.
const max_entries = 12

pub data OwnEntry { key id: Text, offer: Offer }

export query mine(user: User, db: State) -> List<OwnEntry> { entries_of(db, user.id) }

fn entries_of(db: State, volunteer_id: Str) -> List<OwnEntry> {
  rows = db.entries.all_with_key(it => it.volunteer, volunteer_id)
  rows.map(row => OwnEntry { id: row.key(), offer: row.value().offer })
}

export mutation add(user: User, edit db: State, edit tx: Tx, offer: Offer) -> Text {
  access.check_is_volunteer(db, user)
  if entries_of(db, user.id).size >= max_entries {
    fail calls.invalid("You can have {max_entries} entries. Remove one to make room.")
  }

  id = tx.new_id()
  db.entries.insert(id, Entry { volunteer_id: user.id, offer: filed(db, user, id, offer) })
  id
}

export mutation update(user: User, edit db: State, id: Text, change: Edit<Offer>) -> Offer {
  saved = access.own_entry(db, user, id)
  offer = filed(db, user, id, change.over(saved.offer))
  db.entries.put(id, Entry { ..saved, offer })
  offer
}

export mutation remove(user: User, edit db: State, seen: Seen<OwnEntry>) {
  id = seen.value.id
  seen.check_unchanged(OwnEntry { id, offer: access.own_entry(db, user, id).offer })
  db.entries.remove(id)
}

// Puts an offer under its heading, where the volunteer may appear only once.
fn filed(db: State, user: User, id: Str, offer: Offer) -> Offer {
  skill = skills.heading_for(db, offer.skill)
  if entries_of(db, user.id)
      .any(other => other.id != id and spelling.are_same(other.offer.skill, skill)) {
    fail calls.invalid("You already have an entry under {skill}.")
  }

  Offer { ..offer, skill }
}
