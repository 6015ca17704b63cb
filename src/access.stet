// Who may see and do what. Queries and mutations get their rows from these functions, and don't
// test the user themselves.
import calls
import time
import server/backend { User }
import server/private_rows { Private }
import ./actions { Action }
import ./appeal { Appeal }
import ./availability
import ./booking { Booking }
import ./entry { Entry }
import ./promises
import ./roles { Role }
import ./sample
import ./state { State }
import ./town_clock
import ./volunteer { Contact, Limits }

pub fn is_coordinator(user: User) -> Bool { user.role >= Role.coordinator.rank() }

pub fn is_organizer(db: State, user: User) -> Bool {
  db.organizers.get(user.id)?.standing == :approved
}

pub fn speaks_for(user: User, person_id: Str) -> Bool {
  person_id == user.id or (sample.is_made_up(person_id) and is_coordinator(user))
}

// ## A volunteer's private rows

// Opens a row for its owner or a coordinator, and for nobody else.
pub fn confidential<T>(user: User, stored: Private<T>) -> read T? {
  from stored
  claim (result is not none) == (stored.owner == user.id or user.role >= Role.coordinator.rank())

  if stored.owner != user.id and not is_coordinator(user) { return none }
  stored.read(private_rows.read_as(stored.owner))
}

const not_a_volunteer = "That's only for someone who has signed up as a volunteer."

pub fn limits(db: State, user: User, volunteer_id: Str) -> Limits {
  stored = db.limits.get(volunteer_id) else fail calls.not_found(not_a_volunteer)
  confidential(user, stored) else fail calls.not_found(not_a_volunteer)
}

pub fn contact(db: State, user: User, volunteer_id: Str) -> Contact {
  stored = db.contacts.get(volunteer_id) else fail calls.not_found(not_a_volunteer)
  confidential(user, stored) else fail calls.not_found(not_a_volunteer)
}

// ## Entries

pub fn check_is_volunteer(db: State, user: User) {
  if not db.volunteers.has(user.id) { fail calls.forbidden(not_a_volunteer) }
}

pub fn own_entry(db: State, user: User, id: Str) -> Entry {
  if db.entries.get(id) is some(saved) and saved.volunteer_id == user.id { return saved }
  fail calls.not_found("That entry has been removed.")
}

const not_an_organizer = "That's only for organizers whom the coordinator has approved."

pub fn directory(db: State, user: User) -> List<(Text, Entry)> {
  if not is_organizer(db, user) and not is_coordinator(user) {
    fail calls.forbidden(not_an_organizer)
  }

  availability.listed_entries(db)
}

// Returns why the user may not request this entry, or none if they may.
pub fn asking_refusal(db: State, user: User, entry: Entry) -> Str? {
  if not is_organizer(db, user) { return not_an_organizer }
  if entry.volunteer_id == user.id { return "That's your own entry." }
  none
}

pub fn group_to_ask_for(db: State, user: User) -> Text {
  if not is_organizer(db, user) { fail calls.forbidden(not_an_organizer) }
  db.organizers.get(user.id)?.application.group else panic("an organizer has a group")
}

// Returns the entry, and the group that the user asks for.
pub fn entry_to_request(db: State, user: User, id: Str) -> (Entry, Text) {
  group = group_to_ask_for(db, user)
  entry = listed_entry(db, id)
  if asking_refusal(db, user, entry) is some(reason) { fail calls.forbidden(reason) }
  (entry, group)
}

fn listed_entry(db: State, id: Str) -> Entry {
  if db.entries.get(id) is some(entry) and availability.is_listed(db, entry) { return entry }
  fail calls.not_found("That entry is no longer in the directory.")
}

// ## Appeals

pub fn own_appeals(db: State, user: User) -> List<(Text, Appeal)> {
  db.appeals.all_with_key(it => it.organizer, user.id).to_list()
}

pub fn own_appeal(db: State, user: User, id: Str) -> Appeal {
  if db.appeals.get(id) is some(saved) and saved.opening.job.organizer_id == user.id {
    return saved
  }

  fail calls.not_found("That isn't one of your appeals.")
}

pub fn appeal_to_dismiss_from(db: State, user: User, id: Str) -> Appeal {
  if is_coordinator(user) and db.appeals.get(id) is some(saved) { return saved }
  own_appeal(db, user, id)
}

// ## Bookings

pub fn own_requests(db: State, user: User) -> List<(Text, Booking)> {
  db.bookings.all_with_key(it => it.organizer, user.id).to_list()
}

fn check_may_read_diary(user: User, volunteer_id: Str) {
  if volunteer_id != user.id and not is_coordinator(user) { fail calls.not_found() }
}

pub fn bookings_of(db: State, user: User, volunteer_id: Str) -> List<(Text, Booking)> {
  check_may_read_diary(user, volunteer_id)
  db.bookings.all_with_key(it => it.volunteer, volunteer_id).to_list()
}

pub fn bookings_in(
  db: State,
  user: User,
  volunteer_id: Str,
  month: time.YearMonth,
) -> List<Booking> {
  check_may_read_diary(user, volunteer_id)
  db.bookings
    .all_with_key(it => it.month, booking.month_key(volunteer_id, month.first_day()))
    .values()
}

// A coordinator may pass on a volunteer's no, as after a phone call, but never say yes for them.
pub fn may(user: User, saved: Booking, action: Action) -> Bool {
  match action {
    :accept => speaks_for(user, saved.volunteer_id)
    :decline | :drop => saved.volunteer_id == user.id or is_coordinator(user)
    :withdraw => saved.job.organizer_id == user.id
  }
}

pub fn booking_for(db: State, user: User, id: Str, action: Action) -> Booking {
  if db.bookings.get(id) is some(saved) and may(user, saved, action) { return saved }
  fail calls.not_found("That isn't one of your requests.")
}

pub fn may_move(db: State, user: User, saved: Booking) -> Bool {
  may(user, saved, :withdraw) and is_organizer(db, user)
}

pub fn booking_to_move(db: State, user: User, id: Str) -> Booking {
  saved = booking_for(db, user, id, :withdraw)
  if not may_move(db, user, saved) { fail calls.forbidden(not_an_organizer) }
  saved
}

// Whoever may accept a request also confirms the time that it took.
pub fn booking_to_confirm(db: State, user: User, id: Str) -> Booking {
  booking_for(db, user, id, :accept)
}

pub fn check_may_dismiss_cancellation(db: State, user: User, id: Str) {
  if not is_coordinator(user) { _ = booking_for(db, user, id, :withdraw) }
}

// An organizer could go on ringing a volunteer, past their allowance, so the details lapse.
const days_of_contact = 7

pub fn volunteer_contact(db: State, user: User, saved: Booking, now: Moment) -> Contact? {
  claim result == promises.contact_earned(db, user.id, saved, now)

  if saved.job.organizer_id != user.id or not is_organizer(db, user) { return none }
  if saved.status is not :accepted | :worked(_) { return none }

  last_day = saved.slot.date.plus_days(days_of_contact) else panic("no job is in the year 9999")
  if town_clock.today(now) > last_day { return none }

  stored = try db.contacts.get(saved.volunteer_id)
  stored.read(private_rows.read_as(saved.volunteer_id))
}

// For whoever has been asked, who may want to talk before they answer.
pub fn organizer_contact(db: State, saved: Booking) -> Contact? {
  if not saved.status.is_open() { return none }

  organizer = try db.organizers.get(saved.job.organizer_id)
  Contact { phone: organizer.application.phone, email: organizer.email }
}
