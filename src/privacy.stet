// Proves that what an organizer is sent doesn't depend on a volunteer's secrets. Each function
// makes the same call in two worlds, and compares the replies or refusals. Nothing calls this code.
import calls { Seen }
import time
import server/backend { Now, Tx, User }
import server/private_rows { Private }
import server/store
import ./access
import ./account
import ./appeal { Appeal }
import ./appeals { NewAppeal }
import ./availability
import ./booking { MonthKey }
import ./bookings { Progress }
import ./diary
import ./directory
import ./entries
import ./line
import ./moves { NewTime }
import ./openings
import ./organizers
import ./promises
import ./requests { Request }
import ./skills
import ./state { State }
import ./terms
import ./town_clock
import ./volunteer { Contact, Limits }

type Answer<T, E> = replied(T) | refused(E)

fn answer<T, E>(call: fn() -> T fails E) -> Answer<T, E> {
  :replied(call() catch failure { return :refused(failure) })
}

fn agree<T, E>(one: State, other: State, call: fn(State) -> T fails E) -> ProofOnly<Bool> {
  (first, second) = (answer(() => call(one)), answer(() => call(other)))
  proof_only(identical(first, second))
}

// ## Queries that show nothing of someone else's secrets
// These are all that are open to someone who isn't a coordinator. Add a function for each new one.

// One volunteer's allowance, rest days and contact details, and everyone's monthly totals.
pub data Secrets {
  volunteer_id: Text,
  limits: Limits,
  contact: Contact?,
  used: store.Table<MonthKey, Size>,
}

// Returns the world with those secrets in it, unless they're the user's own.
fn swapped(db: State, user: User, secrets: Secrets) -> State {
  var other = copy db
  id = secrets.volunteer_id
  if id == user.id { return other }

  other.used = copy secrets.used
  other.limits.put(id, Private(id, secrets.limits))
  if secrets.contact is some(contact) { other.contacts.put(id, Private(id, contact)) }
  other
}

pub fn not_in_account(db: State, user: User, secrets: Secrets) -> ProofOnly<Bool> fails nothing {
  claim result

  agree(db, swapped(db, user, secrets), it => account.me(user, it))
}

pub fn not_in_requests(db: State, user: User, now: Now, secrets: Secrets) -> ProofOnly<Bool>
    fails nothing {
  claim result

  // The query's own claim says whose contact details it has. A week after someone's last job for
  // the user, a new phone number changes nothing at all in the reply.
  if secrets.contact is not none and has_recent_job(db, user, now, secrets.volunteer_id) {
    return proof_only(true)
  }

  other = swapped(db, user, secrets)
  prove every pair in access.own_requests(db, user) {
    promises.contact_earned(db, user.id, pair.1, now)
      == promises.contact_earned(other, user.id, pair.1, now)
  }

  agree(db, other, it => bookings.requested(user, it, now))
}

// Whether the volunteer has accepted a job of the user's, dated at most seven days ago.
fn has_recent_job(db: State, user: User, now: Now, volunteer_id: Str) -> Bool {
  access.own_requests(db, user).any(((_, it)) => {
    it.volunteer_id == volunteer_id
      and it.status is :accepted | :worked(_)
      and town_clock.today(now).day_number() - it.slot.date.day_number() <= 7
  })
}

pub fn not_in_appeals(db: State, user: User, now: Now, secrets: Secrets) -> ProofOnly<Bool>
    fails nothing {
  claim result

  agree(db, swapped(db, user, secrets), it => appeals.mine(user, it, now))
}

pub fn not_in_whole_directory(db: State, user: User, now: Now, secrets: Secrets) -> ProofOnly<Bool>
    fails nothing {
  claim result

  agree(db, swapped(db, user, secrets), it => directory.search(user, it, now, none))
}

pub fn not_in_own_diary(
  db: State,
  user: User,
  now: Now,
  month: time.YearMonth?,
  secrets: Secrets,
) -> ProofOnly<Bool> fails nothing {
  claim result

  agree(db, swapped(db, user, secrets), it => diary.mine(user, it, now, month))
}

pub fn not_in_own_entries(db: State, user: User, secrets: Secrets) -> ProofOnly<Bool>
    fails nothing {
  claim result

  agree(db, swapped(db, user, secrets), it => entries.mine(user, it))
}

pub fn not_in_own_terms(db: State, user: User, secrets: Secrets) -> ProofOnly<Bool> fails nothing {
  claim result

  agree(db, swapped(db, user, secrets), it => terms.mine(user, it))
}

pub fn not_in_application(db: State, user: User, secrets: Secrets) -> ProofOnly<Bool>
    fails nothing {
  claim result

  agree(db, swapped(db, user, secrets), it => organizers.mine(user, it))
}

pub fn not_in_skills(db: State, user: User, secrets: Secrets) -> ProofOnly<Bool> fails nothing {
  claim result

  agree(db, swapped(db, user, secrets), it => skills.suggestions(user, it))
}

// ## Calls that show whether someone is available, and never why not

// Returns the world with everyone's limits, contact details and bookings taken from `source`.
fn all_swapped(db: State, source: State) -> State {
  State {
    ..copy db,
    limits: copy source.limits,
    contacts: copy source.contacts,
    bookings: copy source.bookings,
    used: copy source.used,
  }
}

// A search by date is the same in any two worlds where the same people could do an hour's job.
// The claim on `those_free_on` says that this is all that it goes by.
pub fn a_search_hides_why(
  db: State,
  user: User,
  now: Now,
  date: time.Date,
  source: State,
) -> ProofOnly<Bool> fails nothing {
  claim result

  other = all_swapped(db, source)
  listed = availability.listed_entries(db)
  free = availability.those_free_on(db, listed, date, now)
  if free != availability.those_free_on(other, listed, date, now) { return proof_only(true) }
  agree(db, other, it => directory.search(user, it, now, date))
}

// Whatever the secrets are, a request that fails does so in the same words. One that's answered
// says nothing beyond which dates were taken, and `requests.make` claims which those are.
pub fn a_request_hides_why(
  edit db: State,
  user: User,
  edit tx: Tx,
  edit other_tx: Tx,
  entry_id: Text,
  heading: Text,
  request: Request,
  source: State,
) -> ProofOnly<Bool> fails nothing {
  claim result

  if tx.now != other_tx.now { return proof_only(true) }

  var other = all_swapped(db, source)
  first = answer(() => requests.make(user, edit db, edit tx, entry_id, heading, request))

  // allow(lost-edit): Only the reply matters.
  second = answer(() => requests.make(user, edit other, edit other_tx, entry_id, heading, request))
  if first is :replied(one) and second is :replied(two) and one.asked != two.asked {
    return proof_only(true)
  }

  proof_only(identical(first, second))
}

// The same goes for a move, whose answer is only a yes or a no. The job itself is no secret.
pub fn a_move_hides_why(
  edit db: State,
  user: User,
  edit tx: Tx,
  edit other_tx: Tx,
  seen: Seen<Progress>,
  wanted: NewTime,
  source: State,
) -> ProofOnly<Bool> fails nothing {
  claim result

  id = seen.value.id
  if tx.now != other_tx.now or db.bookings.get(id) != source.bookings.get(id) {
    return proof_only(true)
  }

  var other = all_swapped(db, source)
  first = answer(() => moves.make(user, edit db, edit tx, seen, wanted))

  // allow(lost-edit): Only the reply matters.
  second = answer(() => moves.make(user, edit other, edit other_tx, seen, wanted))
  if first is :replied(_) and second is :replied(_) { return proof_only(true) }
  proof_only(identical(first, second))
}

// Whom an appeal reaches and asks is the same whatever the allowances, rest days and monthly totals
// are, so long as the job fits the same ones among those it reaches. Each of those uses a try.
pub fn a_line_shows_only_those_it_tries(
  db: State,
  appeal: Appeal,
  now: Now,
  source: State,
) -> ProofOnly<Bool> fails nothing {
  claim result

  other = State { ..copy db, limits: copy source.limits, used: copy source.used }
  differs = line.next_turn(db, appeal, now).reached.any(entry => {
    openings.fits(db, appeal.opening, entry, now)
      != openings.fits(other, appeal.opening, entry, now)
  })

  if differs { return proof_only(true) }
  agree(db, other, it => line.next_turn(it, appeal, now))
}

// An appeal that's refused uses no try, so whether it is, and in what words, depends on no secret.
pub fn a_refused_appeal_shows_nothing(
  db: State,
  user: User,
  now: Now,
  heading: Text,
  wanted: NewAppeal,
  source: State,
) -> ProofOnly<Bool> fails nothing {
  claim result

  agree(db, all_swapped(db, source), it => appeals.opening_for(it, user, heading, wanted, now))
}
