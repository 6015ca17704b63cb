// What the server saves, and the rules that it follows. Rows are held in memory, and each change is
// synced to a log on disk before the reply is sent.
import server/members
import server/private_rows { Private }
import server/saved_state
import server/store
import ./appeal { Appeal, AppealIndexes }
import ./appeal_specs { has_true_places, has_true_turns }
import ./booking { Booking, BookingIndexes, MonthKey }
import ./cancellation { Cancellation, CancellationIndexes }
import ./entry { Entry, EntryIndexes }
import ./ledger_specs { has_true_totals }
import ./notices { Notice }
import ./organizer { Organizer }
import ./promises
import ./roles { Role }
import ./rules
import ./tries { Tries }
import ./volunteer { Contact, Limits, Volunteer }

// A form shows the message that follows each `where`.
pub type UserName = Text
  where not it.is_blank() and it.char_count() <= 100, "Enter a name of up to 100 characters."

pub type State {
  // These are all keyed by a person's id.
  pub names: store.Table<Text, UserName> = store.Table(),
  pub volunteers: store.Table<Text, Volunteer> = store.Table(),
  pub limits: store.Table<Text, Private<Limits>> = store.Table(),
  pub contacts: store.Table<Text, Private<Contact>> = store.Table(),
  pub organizers: store.Table<Text, Organizer> = store.Table(),

  pub entries: store.Table<Text, Entry, store.InMemory, EntryIndexes> = store.Table(),
  pub bookings: store.Table<Text, Booking, store.InMemory, BookingIndexes> = store.Table(),
  pub cancellations: store.Table<Text, Cancellation, store.InMemory, CancellationIndexes> =
    store.Table(),
  pub appeals: store.Table<Text, Appeal, store.InMemory, AppealIndexes> = store.Table(),

  // The minutes that a volunteer's bookings hold in each month.
  pub used: store.Table<MonthKey, Size> = store.Table(),

  // By an organizer's id and a volunteer's.
  pub tries: store.Table<(Text, Text), Tries> = store.Table(),

  // Mail that waits behind an earlier one, by its person's id and one that sorts by time.
  pub outbox: store.Table<(Text, Text), Notice> = store.Table(),
}

// A table stays on disk under the name that it was first saved with, so that older data still
// opens. At first only a refused request used a try, and cancellations were called gaps.
pub State is store.Tables {
  tries as "misses"
  cancellations as "gaps"
}

pub const database = saved_state.Database<State>.new()

// Users sign in with an email address that they've shown is theirs. Their session is in a cookie.
pub const store_options: saved_state.Options = saved_state.Options {
  members: members.Options {
    token_transport: :cookie,
    names: :confirmed_emails,
    // So that an admin who leaves can be removed by another. Any admin can then demote or disable
    // the rest, so say that in your README.
    top_role: Role.admin.rank(),
  },
}

pub State is saved_state.Stored {
  keeps_members = true
  keeps_jobs = true
  staff_role = Role.coordinator.rank()  // The lowest rank for an export that takes `Staff`.

  // This runs after every change, whichever mutation, job or sign-up made it. If a rule is broken,
  // nothing is saved. The rules are written out in rules.stet, and broken on purpose in
  // state.tests.
  fn rules(before: State, after: State, edit tx: saved_state.Tx) {
    // A new table won't compile until it's listed here, so that its rules aren't forgotten.
    State {
      names: _,
      volunteers: _,
      limits: _,
      contacts: _,
      organizers: _,
      entries: _,
      bookings: _,
      cancellations: _,
      appeals: _,
      used: _,
      tries: _,
      outbox: _,
    } = after

    kept_names = tx.keeps_rule(
      "only a coordinator can set someone else's name",
      rules.only_own_name(before, after, tx),
    )
    proved require kept_names

    kept_terms = tx.keeps_rule(
      "only a volunteer sets their own limits and contact details",
      rules.only_own_terms(before, after, tx),
    )
    proved require kept_terms

    kept_entries = tx.keeps_rule(
      "only a volunteer writes their own entries",
      rules.only_own_entries(before, after, tx),
    )
    proved require kept_entries

    kept_approvals = tx.keeps_rule(
      "only a coordinator approves an organizer",
      rules.only_coordinators_approve(before, after, tx),
    )
    proved require kept_approvals

    kept_allowances =
      tx.keeps_rule("no request overdraws an allowance", rules.never_overdrawn(before, after))
    proved require kept_allowances

    kept_times = tx.keeps_rule("nobody is double-booked", rules.never_double_booked(before, after))
    proved require kept_times

    kept_rest_days =
      tx.keeps_rule("nobody is asked for on a rest day", rules.never_on_rest_days(before, after))
    proved require kept_rest_days

    kept_askers = tx.keeps_rule(
      "a request is from an approved organizer",
      rules.only_approved_organizers_ask(before, after, tx),
    )
    proved require kept_askers

    kept_order = tx.keeps_rule(
      "a booking keeps its terms and only goes forward, unless it's moved and asked again",
      rules.only_goes_forward(before, after),
    )
    proved require kept_order

    kept_movers = tx.keeps_rule(
      "only its own approved organizer moves a job",
      rules.only_own_moves(before, after, tx),
    )
    proved require kept_movers

    kept_deciders = tx.keeps_rule(
      "the right person decides, in time",
      rules.only_the_right_person_decides(before, after, tx),
    )
    proved require kept_deciders

    kept_appeals = tx.keeps_rule(
      "an appeal keeps its job, and only its organizer or a coordinator makes it or needs fewer",
      rules.only_own_appeals(before, after, tx),
    )
    proved require kept_appeals

    // This one is only tested as each change is made. A proof starts from any saved rows at all,
    // and nothing proved rules out a request that's already listed by two cancellations.
    tx.guard_rule("nobody covers two cancellations at once", rules.nobody_covers_two(before, after))

    // Those rules share helpers with the code that they test, and these promises share none.
    if not tx.skips_proof {
      proved require if has_true_totals(before) { has_true_totals(after) }
      proved require if has_true_totals(after) { promises.nobody_is_overdrawn(before, after) }
      proved require promises.requests_are_for_what_is_offered(before, after)
      proved require promises.nobody_is_double_booked(before, after)
      proved require promises.nobody_loses_a_rest_day(before, after)
      proved require promises.a_yes_stays_with_its_time(before, after)
      proved require promises.only_a_move_changes_terms(before, after)
      proved require promises.requests_get_their_deadline(before, after, tx.now)
      proved require promises.nothing_is_early_or_late(before, after, tx.now)
      proved require if promises.everyone_owns_their_rows(before) {
        promises.everyone_owns_their_rows(after)
      }

      proved require promises.tries_are_only_used_up(before, after, tx.now)
      proved require tx.role >= Role.coordinator.rank()
        or promises.tries_go_one_at_a_time(before, after, tx.now)
      proved require tx.role >= Role.coordinator.rank()
        or promises.each_request_uses_a_try(before, after)
      proved require tx.role >= Role.coordinator.rank()
        or promises.nobody_becomes_approved(before, after)

      proved require if has_true_places(before) { has_true_places(after) }
      proved require if has_true_turns(before) { has_true_turns(after) }
      proved require promises.appeals_ask_for_their_own_jobs(before, after)
      proved require promises.each_turn_uses_a_try(before, after, tx.now)
    }
  }

  // A new release also tests this on the rows that it starts with.
  fn invariants(before: State, after: State, edit checks: saved_state.Checks) {
    adds_up = rules.totals_add_up(before, after)
    kept_totals = checks.keeps_rule("a month's used hours are what its bookings hold", adds_up)
    proved require kept_totals

    kept_places = checks.keeps_rule(
      "each place of an appeal is short or has one person",
      rules.places_add_up(before, after),
    )
    proved require kept_places
  }
}

// Every change keeps these true, so they always are.
pub proof fn a_new_server_starts_right() {
  claim has_true_totals(State {}) and promises.everyone_owns_their_rows(State {})
  claim has_true_places(State {}) and has_true_turns(State {})
}

pub proof fn appeals_keep_their_promises(db: State) {
  claim if has_true_places(db) { promises.no_appeal_has_too_many(db) }
  claim if has_true_turns(db) { promises.no_appeal_asks_anyone_twice(db) }

  prove every id: Text {
    appeal_specs.taken(db, id) == db.bookings.sum(it => promises.place_in(it, id))
  }
}
