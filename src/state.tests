// These tests break each rule in `State.rules` on purpose. The mutations never do, so nothing else
// would notice if a rule were weakened or removed.
import time
import ../share/slot { Slot }
import ./booking { Job, Origin, Status }
import ./entry { Offer }
import ./openings
import ./organizer { Application }
import ./helpers/calendar { march }
import ./helpers/values { request_for }

const food_bank = Organizer {
  application: Application { group: "Food Bank", phone: "555-0199" },
  email: "omar@example.com",
  standing: :approved,
}

// Vera is a volunteer, who gives five hours a month and rests on March 20. Omar is an approved
// organizer, whose request "1" holds three of those hours. His appeal "A" is one place short.
fn starting_state(status: Status) -> State {
  var db = State {}
  db.volunteers.put("vera", Volunteer {})
  db.limits.put("vera", Private("vera", Limits { allowance: 5, rest_dates: [march(20)] }))
  db.organizers.put("omar", food_bank)
  force(edit db, "1", Booking { ..first_request, status })
  db.appeals.put("A", short_appeal)
  db
}

const in_turn = Booking { ..request_for(march(10), 9, 10), origin: :turn("A") }
const short_appeal = Appeal { opening: openings.of_booking(in_turn), needed: 1, short: 1 }

const first_request = request_for(march(9), 9, 11)

// Saves a booking and its month's total, with none of the ledger's checks.
fn force(edit db: State, id: Str, booking: Booking) {
  if db.bookings.get(id) is some(was) {
    db.used.put(was.month(), (db.used.get(was.month()) else 0) - was.held())
  }

  db.bookings.put(id, booking)
  db.used.put(booking.month(), (db.used.get(booking.month()) else 0) + booking.held())
}

// Returns the name of the rule that stops `user_id` from making this edit, or "" if none does. Cora
// is the coordinator.
fn broken_by(
  user_id: Str,
  later: Duration = 0s,
  was: Status = :pending,
  make_edit: fn(edit State),
) -> Text {
  role = if user_id == "cora" { Role.coordinator } else { Role.member }
  before = starting_state(was)
  var after = copy before, tx = saved_state.fake_tx(user_id, Moment.epoch() + later, role.rank())
  make_edit(edit after)
  saved_state.run_rules(before, after, edit tx)
  if tx.broken_rule is some(rule) { "{rule.text()}" } else { "" }
}

test "only a coordinator can set someone else's name" {
  expect broken_by(each("vera", "cora"), db => db.names.put("vera", "Vera")) == ""
  expect broken_by("omar", db => db.names.put("vera", "Vera")).contains("name")
}

test "only a volunteer sets their own limits and contact details" {
  more = Private("vera", Limits { allowance: 50 })
  contact = Private("vera", Contact { phone: "555-0100", email: "" })
  other = each("omar", "cora", "")
  expect broken_by("vera", db => db.limits.put("vera", more)) == ""
  expect broken_by(other, db => db.limits.put("vera", more)).contains("own limits")
  expect broken_by(other, db => db.contacts.put("vera", contact)).contains("own limits")
}

test "only a volunteer writes their own entries" {
  van = Entry { volunteer_id: "vera", offer: Offer { skill: "Driving", description: "A van" } }
  expect broken_by("vera", db => db.entries.put("van", van)) == ""
  expect broken_by(each("omar", "cora"), db => db.entries.put("van", van)).contains("own entries")
}

test "only a coordinator approves an organizer" {
  scouts = Organizer {
    ..food_bank,
    application: Application { group: "Scouts", phone: "555-0199" },
  }

  expect broken_by("cora", db => db.organizers.put("mal", scouts)) == ""
  expect broken_by("mal", db => db.organizers.put("mal", scouts)).contains("approves")
  expect broken_by("omar", db => db.organizers.put("omar", scouts)).contains("approves")
}

test "an organizer may respell their group, but can't change their standing along with it" {
  var respelled = food_bank
  respelled.application.group = "food  bank"
  expect broken_by("omar", db => db.organizers.put("omar", respelled)) == ""

  var before = State {}
  tx = saved_state.fake_tx("omar", Moment.epoch(), Role.member.rank())
  before.organizers.put("omar", Organizer { ..food_bank, standing: each(:waiting, :refused) })
  var after = copy before
  after.organizers.put("omar", respelled)
  expect not rules.only_coordinators_approve(before, after, tx)
}

fn broken_by_asking(user_id: Str, booking: Booking) -> Text {
  broken_by(user_id, db => force(edit db, "2", booking))
}

test "a new request has to fit, even if the coordinator makes it" {
  asker = each("omar", "cora")
  expect broken_by_asking(asker, request_for(march(9), 12, 13)) == ""
  expect broken_by_asking(asker, request_for(march(10), 9, 11)).contains("overdraws")
  expect broken_by_asking(asker, request_for(march(9), 11, 12)).contains("double-booked")
  expect broken_by_asking(asker, request_for(march(20), 9, 10)).contains("rest day")
}

test "a request is from an approved organizer" {
  var booking = request_for(march(10), 9, 10)
  booking.job.organizer_id = each("omar", "mal")
  expect broken_by_asking("mal", booking).contains("approved organizer")
}

test "a booking keeps its terms, and only goes forward" {
  changed = each(request_for(march(9), 9, 12), Booking { ..first_request, status: :worked(60) })
  expect broken_by("vera", db => force(edit db, "1", changed)).contains("goes forward")
  expect broken_by("cora", db => {
    db.bookings.remove("1")
    db.used.remove(first_request.month())
  }).contains("goes forward")
}

fn moved_to(date: time.Date, from: Int, to: Int) -> Booking {
  Booking { ..request_for(date, from, to), moved_from: first_request.slot }
}

fn broken_by_moving(booking: Booking, user_id: Str = "omar", was: Status = :accepted) -> Text {
  broken_by(user_id, was: was, db => force(edit db, "1", booking))
}

test "a moved job has to fit, though not beside its own old time" {
  expect broken_by_moving(moved_to(march(9), 9, 13), was: each(:pending, :accepted)) == ""
  expect broken_by_moving(moved_to(march(10), 9, 14)).contains("overdraws")
  expect broken_by_moving(moved_to(march(20), 9, 11)).contains("rest day")

  var before = starting_state(:accepted)
  force(edit before, "2", request_for(march(10), 9, 10))
  var after = copy before
  force(edit after, "1", moved_to(march(10), 10, 11))
  expect not rules.never_double_booked(before, after)
}

test "a move keeps the job, drops its yes, and doesn't bring back one that has ended" {
  moved = moved_to(march(10), 9, 11)
  for changed in [
    Booking { ..moved, status: :accepted },
    Booking { ..moved, moved_from: none },
    Booking { ..moved, job: Job { ..moved.job, place: "Barn" } },
    Booking { ..moved, slot: Slot { ..first_request.slot, travel: 0 } },
    Booking { ..first_request, expires: moved.expires + 1h },
  ] {
    expect broken_by_moving(changed).contains("goes forward")
  }

  was = each(Status.declined, :expired, :withdrawn, :dropped, :worked(60))
  expect broken_by_moving(moved, was: was).contains("goes forward")
}

test "an appeal's request can't be moved" {
  origin = each(Origin.turn("A"), Origin.appeal_cover("A"))
  var before = State {}, after = State {}
  force(edit before, "1", Booking { ..first_request, origin })
  force(edit after, "1", Booking { ..moved_to(march(10), 9, 11), origin })
  expect not rules.only_goes_forward(before, after)
}

test "only its own approved organizer moves a job" {
  moved = moved_to(march(10), 9, 11)
  expect broken_by_moving(moved, each("vera", "cora", "mal", "")).contains("moves a job")
  expect broken_by("omar", db => {
    db.organizers.put("omar", Organizer { ..food_bank, standing: :waiting })
    force(edit db, "1", moved)
  }).contains("moves a job")
}

test "a moved job can't go on holding hours in its old month" {
  in_april = moved_to(march(31).plus_days(1) else never, 9, 11)
  expect broken_by_moving(in_april) == ""
  expect broken_by("omar", db => {
    force(edit db, "1", in_april)
    db.used.put(first_request.month(), 180)
  }).contains("what its bookings hold")
}

fn who_may_give(status: Status, later: Duration = 0s, was: Status = :pending) -> List<Str> {
  ["vera", "omar", "cora", "mal"].filter(user_id => {
    broken_by(user_id, later, was, db => force(edit db, "1", Booking { ..first_request, status }))
      == ""
  })
}

test "the right person decides, in time" {
  expect who_may_give(:accepted, later: 59m) == ["vera"]
  expect who_may_give(:accepted, later: 1h).is_empty()
  expect who_may_give(:declined) == ["vera", "cora"]
  expect who_may_give(:withdrawn) == ["omar", "cora"]
  expect who_may_give(:expired, later: 59m).is_empty()
}

test "the right person cancels or confirms a job that has been accepted" {
  expect who_may_give(:dropped, was: :accepted) == ["vera", "cora"]
  expect who_may_give(:withdrawn, was: :accepted) == ["omar", "cora"]
  expect who_may_give(:worked(60), was: :accepted) == ["vera"]
  expect who_may_give(:worked(90), was: :worked(60)).is_empty()
}

test "canceling can't give back more or less than was held" {
  left_over = each(15, 180)
  expect broken_by("omar", db => {
    force(edit db, "1", Booking { ..first_request, status: :withdrawn })
    db.used.put(first_request.month(), left_over)
  }).contains("what its bookings hold")
}

fn broken_by_filling(user_id: Str, booking: Booking, short: Size = 0) -> Text {
  broken_by(user_id, db => {
    force(edit db, "2", booking)
    db.appeals.put("A", Appeal { ..short_appeal, short })
  })
}

test "with nobody signed in, an appeal asks only for its own job, and only in turn" {
  expect broken_by_filling("", in_turn) == ""
  other = each(
    Booking { ..in_turn, slot: request_for(march(11), 9, 10).slot },
    Booking { ..in_turn, job: Job { ..in_turn.job, place: "Barn" } },
    Booking { ..in_turn, origin: :appeal_cover("A") },
  )
  expect broken_by_filling("", other).contains("approved organizer")
}

test "an appeal can't take someone on without giving them a place" {
  expect broken_by_filling("cora", in_turn, short: 1).contains("each place")
  expect broken_by("cora", db => db.appeals.put("A", Appeal { ..short_appeal, short: 0 }))
    .contains("each place")
}

test "an appeal keeps its job, and only its organizer or a coordinator makes it or needs fewer" {
  (id, appeal) = each(
    ("B", short_appeal),
    ("A", Appeal { ..short_appeal, needed: 0, short: 0 }),
    ("A", Appeal { ..short_appeal, is_canceled: true }),
  )
  expect ["vera", "omar", "cora", ""].filter(
    user_id => broken_by(user_id, db => db.appeals.put(id, appeal)) == ""
  ) == ["omar", "cora"]

  moved = Appeal { ..short_appeal, opening: openings.of_booking(first_request) }
  for changed in [moved, Appeal { ..short_appeal, needed: 2, short: 2 }] {
    expect broken_by("omar", db => db.appeals.put("A", changed)).contains("keeps its job")
  }

  expect broken_by("omar", db => db.appeals.remove("A")).contains("keeps its job")
}

test "nobody covers two cancellations at once" {
  (second, rule) = each(("3", ""), ("1", "nobody covers two cancellations at once"))
  broken = broken_by("cora", db => {
    db.cancellations.put("one", Cancellation { requests: ["2", "1"] })
    db.cancellations.put("other", Cancellation { requests: [second] })
  })

  expect broken == rule
}
