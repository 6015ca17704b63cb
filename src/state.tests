// These tests break each rule in `State.rules` on purpose. The mutations never do, so nothing else
// would notice if a rule were weakened or removed.
import ./entry { Offer }
import ./organizer { Application }

const food_bank = Organizer {
  application: Application { group: "Food Bank", phone: "555-0199" },
  email: "omar@example.com",
  standing: :approved,
}

// Vera is a volunteer, who gives five hours a month, and Omar is an approved organizer.
fn starting_state() -> State {
  var db = State {}
  db.volunteers.put("vera", Volunteer {})
  db.limits.put("vera", Private("vera", Limits { allowance: 5 }))
  db.organizers.put("omar", food_bank)
  db
}

// Returns the name of the rule that stops `user_id` from making this edit, or "" if none does. Cora
// is the coordinator.
fn broken_by(user_id: Str, make_edit: fn(edit State)) -> Text {
  role = if user_id == "cora" { Role.coordinator } else { Role.member }
  before = starting_state()
  var after = copy before, tx = saved_state.fake_tx(user_id, Moment.epoch(), role.rank())
  make_edit(edit after)
  saved_state.run_rules(before, after, edit tx)
  if tx.broken_rule is some(rule) { "{rule.text()}" } else { "" }
}

test "only a coordinator can set someone else's name" {
  expect broken_by(each("vera", "cora"), db => db.names.put("vera", "Vera")) == ""
  expect broken_by("omar", db => db.names.put("vera", "Vera")).contains("name")
}

test "only a volunteer sets their own limits and contact details" {
  more = Private("vera", Limits { allowance: 50 })
  contact = Private("vera", Contact { phone: "555-0100", email: "" })
  other = each("omar", "cora", "")
  expect broken_by("vera", db => db.limits.put("vera", more)) == ""
  expect broken_by(other, db => db.limits.put("vera", more)).contains("own limits")
  expect broken_by(other, db => db.contacts.put("vera", contact)).contains("own limits")
}

test "only a volunteer writes their own entries" {
  van = Entry { volunteer_id: "vera", offer: Offer { skill: "Driving", description: "A van" } }
  expect broken_by("vera", db => db.entries.put("van", van)) == ""
  expect broken_by(each("omar", "cora"), db => db.entries.put("van", van)).contains("own entries")
}

test "only a coordinator approves an organizer" {
  scouts = Organizer {
    ..food_bank,
    application: Application { group: "Scouts", phone: "555-0199" },
  }

  expect broken_by("cora", db => db.organizers.put("mal", scouts)) == ""
  expect broken_by("mal", db => db.organizers.put("mal", scouts)).contains("approves")
  expect broken_by("omar", db => db.organizers.put("omar", scouts)).contains("approves")
}
