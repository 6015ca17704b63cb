// Reads back what the server shows each kind of person.
import time
import server/scenarios { TestClient }
import ../../share/dates
import ../appeals
import ../bookings { Card }
import ../cover { CancellationCard }
import ../diary { Diary }
import ../directory
import ../shortfalls { Shortfall }
import ../terms { Terms }
import ./steps { requesting }
import ./users { Driver, change_terms, signed_in }

// ## A volunteer

pub fn own_diary(client: TestClient) -> Diary { client.send(Server.diary.mine(none)) }

// Their request with the latest date among those that are waiting, or else among this month's
// accepted ones.
pub fn open_request(who: Driver) -> Card {
  diary = own_diary(who.client)
  (diary.in_month + diary.to_answer).last_where(it => it.stage is :pending | :accepted) else never
}

pub fn deadline(who: Driver) -> Text {
  expires = own_diary(who.client).to_answer[0].expires
  dates.long_with_time(expires.date, expires.time)
}

pub fn hours_held(who: Driver) -> Int { own_diary(who.client).tally.used() / 60 }

// ## An organizer

pub fn names_listed(client: TestClient, date: time.Date? = none) -> List<Text> {
  client.send(Server.directory.search(date)).listings.map(listing => listing.name)
}

pub fn first_request(organizer: TestClient) -> Card {
  organizer.send(Server.bookings.requested())[0]
}

// Each person in the organizer's list, as in "ana pending".
pub fn asked(organizer: TestClient) -> List<Text> {
  organizer.send(Server.bookings.requested()).map(card => "{card.person} {card.stage.name}")
}

// How many are needed, accepted, waiting and short, in the organizer's only appeal.
pub fn counts(organizer: TestClient) -> [Int; 4] {
  [only] = organizer.send(Server.appeals.mine()) else panic("they should have one appeal")
  [only.needed, only.accepted, only.waiting, only.short]
}

// Finds out by using them up, while the volunteer gives no hours.
pub fn tries_left(organizer: TestClient, who: Driver) -> Int {
  saved = who.client.send(Server.terms.mine()) else never
  _ = change_terms(who.client, Terms { ..saved, allowance: 0 })
  var left = 0
  while organizer.post_call(requesting(who.van, 30)).status() == 200 { left += 1 }
  _ = change_terms(who.client, saved)
  left
}

// ## The coordinator

pub fn to_cover() -> List<CancellationCard> { signed_in("admin").send(Server.cover.list()) }

pub fn short_appeals() -> List<Shortfall> { signed_in("admin").send(Server.shortfalls.list()) }

// Each cancellation on the desk, as in "waiting for cy" or "offers dee, eve".
pub fn cover_lines() -> List<Text> {
  to_cover().map(job => {
    if job.waiting_for is some(name) { return Text("waiting for {name}") }
    Text("offers {job.candidates.map(it => it.name).join(", ")}")
  })
}

// This leaves out the sample town's.
pub fn omars_cancellations() -> List<CancellationCard> {
  to_cover().filter(it => it.group == "Food Bank")
}

// From which hour to which.
pub fn span_of(cancellation: CancellationCard) -> (Int, Int) {
  (cancellation.slot.start / 60, cancellation.slot.end / 60)
}
