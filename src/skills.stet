// The directory's headings. Volunteers may make up their own, but the directory spells each skill
// one way, so that everyone who has it is listed and counted together.
import calls
import server/backend { User }
import ../share/name_order
import ./availability
import ./entry { Entry, Skill }
import ./promises
import ./spelling
import ./state { State }

const usual: List<Skill> = [
  "Checking accounts", "Cooking for a crowd", "First aid", "Gardening", "Grant writing",
  "Interpreting, Arabic", "Interpreting, Spanish", "Photography", "Small repairs", "Van driving",
  "Website help",
]

// The usual headings, and those of these entries.
fn headings(entries: [Entry]) -> List<Skill> {
  claim every skill in result {
    usual.has(skill) or entries.any(it => it.offer.skill == skill)
  }

  Set.of(usual + entries.map(entry => entry.offer.skill))
    .keys()
    .sorted_by(it => name_order.sort_key(it))
}

export query suggestions(_user: User, db: State) -> List<Skill> {
  // Nothing that a member wrote is suggested unless it's in the directory.
  claim succeeds and every skill in result { usual.has(skill) or is_offered(db, skill) }

  listed = db.entries.all().values().filter(entry => availability.is_listed(db, entry))
  prove every entry in listed { is_offered(db, entry.offer.skill) }
  headings(listed)
}

spec fn is_offered(db: State, skill: Str) -> Bool {
  any id: Text {
    db.entries.row(id) is some(entry)
      and entry.offer.skill == skill
      and promises.is_in_directory(db, entry)
  }
}

// Returns the heading that's already in use for what was typed, or else a new one.
pub fn heading_for(db: State, typed: Skill) -> Skill {
  tidied = Skill.of(spelling.tidy(typed)) else fail calls.invalid("Name the skill.")

  // This includes a disabled volunteer's, so that they're under the same heading if they come back.
  in_use = headings(db.entries.all().values().filter(entry => entry.offer.is_listed))
  in_use.first_where(skill => spelling.are_same(skill, tidied)) else tidied
}
