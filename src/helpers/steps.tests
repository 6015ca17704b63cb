// What people do in a scene. A name that ends in -ing makes a call and doesn't send it.
import calls { ExportCall, Seen }
import server/scenarios { TestClient }
import ../../share/headcount { Headcount }
import ../actions { Action }
import ../appeals { AppealCard, NewAppeal }
import ../bookings { Card, Progress }
import ../cover
import ../moves { NewTime }
import ../requests { Outcome, Request }
import ../shortfalls { Need }
import ./calendar { march }
import ./readings { first_request, open_request, own_diary, to_cover }
import ./users { Driver, signed_in }

// ## Asking by name

// A request for a day in March, between two whole hours.
pub fn on_day(day: Int, from: Int = 9, to: Int = 11) -> Request {
  Request {
    date: march(day),
    start: from * 60,
    end: to * 60,
    place: "The hall",
    duty: "Move boxes",
  }
}

pub fn requesting(
  entry_id: Str,
  day: Int,
  from: Int = 9,
  to: Int = 11,
  heading: Str = "Van driving",
) -> ExportCall<Outcome> {
  Server.requests.make(entry_id, heading, on_day(day, from, to))
}

pub fn asks(
  client: TestClient,
  entry_id: Str,
  day: Int,
  from: Int = 9,
  to: Int = 11,
  heading: Str = "Van driving",
) -> Bool {
  not client.send(requesting(entry_id, day, from, to, heading)).asked.is_empty()
}

// ## Answering and canceling

pub fn seeing(shown: Card) -> Seen<Progress> {
  Seen.of(Progress { id: shown.id, stage: shown.stage, slot: shown.slot })
}

pub fn acting(shown: Card, action: Action) -> ExportCall<()> {
  Server.bookings.act(seeing(shown), action)
}

// The volunteer does this to the request that `open_request` gives.
pub fn does(who: Driver, action: Action) { who.client.send(acting(open_request(who), action)) }

pub fn accept_all(client: TestClient) {
  for card in own_diary(client).to_answer { client.send(acting(card, :accept)) }
}

// The organizer asks for the driver, who accepts that and anything else that's waiting.
pub fn books(organizer: TestClient, who: Driver, day: Int, from: Int = 9, to: Int = 11) {
  expect asks(organizer, who.van, day, from, to)
  accept_all(who.client)
}

// ## Moving

// A day in March, between two whole hours.
pub fn to_day(day: Int, from: Int = 9, to: Int = 11) -> NewTime {
  NewTime { date: march(day), start: from * 60, end: to * 60 }
}

pub fn moving(shown: Card, wanted: NewTime) -> ExportCall<Bool> {
  Server.moves.make(seeing(shown), wanted)
}

// The organizer moves the first job in their list.
pub fn moves_to(organizer: TestClient, wanted: NewTime) -> Bool {
  organizer.send(moving(first_request(organizer), wanted))
}

// ## Appeals and cover

// The job is on Saturday, March 13, from 9 to 11 am.
pub fn for_people(needed: Headcount) -> NewAppeal {
  NewAppeal { date: march(13), start: 540, end: 660, place: "The hall", duty: "Move boxes", needed }
}

pub fn appealing(needed: Headcount) -> ExportCall<AppealCard> {
  Server.appeals.make("Van driving", for_people(needed))
}

// Returns the appeal's id.
pub fn appeals_for(organizer: TestClient, needed: Headcount) -> Text {
  organizer.send(appealing(needed)).id
}

pub fn dismissing(id: Str, needed: Int) -> ExportCall<()> {
  Server.shortfalls.dismiss(Seen.of(Need { id, needed }))
}

// The coordinator asks them to cover the first cancellation on the desk.
pub fn coordinator_asks(who: Driver) {
  signed_in("admin").send(Server.cover.ask(to_cover()[0].id, who.van))
}
