// The directory's headings. Volunteers may make up their own, but a skill is only ever spelled one
// way, so that everyone who has it is listed and counted together.
import calls
import unicode
import server/backend { User }
import ./entry { Skill }
import ./state { State }

const usual: List<Skill> = [
  "Checking accounts", "Cooking for a crowd", "First aid", "Gardening", "Grant writing",
  "Interpreting, Arabic", "Interpreting, Spanish", "Photography", "Small repairs", "Van driving",
  "Website help",
]

fn known(db: State) -> List<Skill> {
  var skills = Set.of(usual)
  for row in db.entries.all() {
    offer = row.value().offer
    if offer.is_listed { skills.add(offer.skill) }
  }

  skills.keys().sorted()
}

export query suggestions(_user: User, db: State) -> List<Skill> { known(db) }

// Returns the heading that's already in use for what was typed, or else a new one.
pub fn heading_for(db: State, typed: Skill) -> Skill {
  tidied = tidy(typed)
  key = unicode.name_key(tidied)
  known(db).first_where(skill => unicode.name_key(skill) == key) else tidied
}

fn tidy(typed: Skill) -> Skill {
  words = unicode.trim(typed).words().list()
  Skill.of(words.join(" ")) else fail calls.invalid("Name the skill.")
}
