import calls { Edit }
import server/access_test { Customer }
import server/request_search
import server/scenarios { TestClient, wait }
import ./appeals { NewAppeal }
import ./cover
import ./entries
import ./entry { Offer }
import ./main { play }
import ./moves { NewTime }
import ./people
import ./requests { Request }
import ./shortfalls
import ./terms { Terms }
import ./helpers/readings { own_diary }
import ./helpers/steps { accept_all, acting, moving }
import ./helpers/users { approved_organizer, invited, joined, signed_in }

// This fails if a user can see or change what's another's, or use what's only for coordinators. It
// finds each export by itself. privacy.tests covers what the shared routes might give away.
test "each route keeps users apart" with scenarios {
  set_time_limit(10m)
  access_test.run(play, set_up_users, [
    :shared("/_calls/account/join"),
    :shared("/_calls/reset/*"),
    :shared_input("/_calls/requests/make", "entry_id"),
    :shared_input("/_calls/appeals/make", "heading"),
    :shared_reply("/_calls/directory/search"),
    :shared_reply("/_calls/skills/suggestions"),  // The headings, without who is under them.
  ])
}

const only_for_coordinators: List<Text> = [
  "/_calls/people/*",
  "/_calls/desk/*",
  "/_calls/sample/*",
  "/_calls/organizers/list",
  "/_calls/organizers/decide",
  "/_calls/cover/list",
  "/_calls/cover/ask",
  "/_calls/shortfalls/list",
  "/_calls/shortfalls/ask",
]

// List what a lower role may use after `except`, so that a route that's added later is refused too.
const only_for_admins = """
  /_calls/people/* except /_calls/people/list /_calls/people/invite /_calls/people/withdraw
  /_calls/people/set_disabled
  """

// This is called twice on one server. Each time it makes an organizer and a volunteer, with a
// booking at each stage between them, and an appeal that's short. The organizer volunteers too.
fn set_up_users(name: Str) -> Customer {
  (organizer, helper) = (approved_organizer(name, "Friends of {name}"), joined("kind-{name}"))
  (signed_out, admin) = (joined("old-{name}"), signed_in("admin"))
  expect signed_out.post("/_calls/sign_out", "").status() == 204
  ((clerk, _), (leaver, leaver_id)) =
    (invited("clerk-{name}", :coordinator), invited("left-{name}", :coordinator))

  _ = list_entry(organizer, name)
  make_bookings(organizer, helper, list_entry(helper, name), name)
  admin.send(
    Server.cover.ask(own_diary(helper).in_month[0].id, list_entry(joined("spare-{name}"), name))
  )
  make_appeal(organizer, helper, name)
  Customer {
    people: [organizer, helper],
    staff: [copy admin, copy clerk],  // They may see every user's data.
    staff_only: only_for_coordinators,
    refused: [(signed_out, "/_calls/account/me"), (clerk, only_for_admins)],
    leavers: [(leaver, admin.new_call(Server.people.set_disabled(leaver_id, true)))],
  }
}

fn list_entry(helper: TestClient, name: Str) -> Text {
  given = Terms { allowance: 12, phone: "555-0100 {name}" }
  helper.send(Server.terms.sign_up(given))
  _ = helper.send(Server.terms.update(Edit.of(given, given)))
  _ = helper.send(Server.entries.add(Offer {
    skill: "Gardening by {name}",
    description: "{name} digs.",
    is_listed: false,
  }))

  helper.send(Server.entries.add(Offer { skill: "First aid", description: "Ask for {name}." }))
}

// The first ends up over, the next two canceled, the fourth accepted and the last moved and
// unanswered.
fn make_bookings(organizer: TestClient, helper: TestClient, entry_id: Str, name: Str) {
  date = own_diary(helper).today.plus_days(1) else never
  request = Request { date, start: 360, end: 420, place: "{name} hall", duty: "Help {name}." }
  _ = organizer.send(Server.requests.make(entry_id, "First aid", Request {
    ..request,
    repeat: :weekly,
    date_count: 4,
  }))

  last = Request { ..request, date: date.with_day(28) }
  _ = organizer.send(Server.requests.make(entry_id, "First aid", last))
  accept_all(helper)
  for card in own_diary(helper).in_month[1..3] { helper.send(acting(card, :drop)) }

  // The search can't guess a booking's id, stage and slot together, but it replays these calls. So
  // the last job goes back to where it began, with a try to spare, and they all work again.
  later = NewTime { date: last.date, start: 420, end: 480 }
  expect organizer.send(moving(own_diary(helper).in_month[4], later))
  wait(48h)
  as_at_first = NewTime { date: last.date, start: last.start, end: last.end }
  expect organizer.send(moving(own_diary(helper).to_answer[0], as_at_first))
}

// It's under a heading of the customer's own, so that it asks none of the other's people.
fn make_appeal(organizer: TestClient, helper: TestClient, name: Str) {
  offer = Offer {
    skill: if name == access_test.names[0] { "Gardening" } else { "Photography" },
    description: "Ask for {name}.",
  }

  _ = helper.send(Server.entries.add(offer))
  date = own_diary(helper).today.with_day(27)
  wanted = NewAppeal {
    date,
    start: 360,
    end: 420,
    place: "{name} hall",
    duty: "Help {name}.",
    needed: 4,
  }

  id = organizer.send(Server.appeals.make(offer.skill, wanted)).id
  spare = signed_in("spare-{name}").send(Server.entries.add(offer))
  signed_in("admin").send(Server.shortfalls.ask(id, spare))
}

test "no request breaks a rule or panics" (seed: request_search.Seed) with scenarios {
  set_time_limit(20m)
  request_search.run(play, seed, set_up_users)
}
