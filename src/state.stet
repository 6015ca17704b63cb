// What the server saves, and the rules that it follows. Rows are held in memory, and each change is
// synced to a log on disk before the reply is sent.
import server/members
import server/private_rows { Private }
import server/saved_state
import server/store
import ./booking { Booking, BookingIndexes, MonthKey }
import ./entry { Entry, EntryIndexes }
import ./organizer { Organizer }
import ./roles { Role }
import ./rules
import ./volunteer { Contact, Limits, Volunteer }

// A form shows the message that follows each `where`.
pub type UserName = Text
  where not it.is_blank() and it.char_count() <= 100, "Enter a name of up to 100 characters."

pub type State {
  // These are all keyed by a person's id.
  pub names: store.Table<Text, UserName> = store.Table(),
  pub volunteers: store.Table<Text, Volunteer> = store.Table(),
  pub limits: store.Table<Text, Private<Limits>> = store.Table(),
  pub contacts: store.Table<Text, Private<Contact>> = store.Table(),
  pub organizers: store.Table<Text, Organizer> = store.Table(),

  pub entries: store.Table<Text, Entry, store.InMemory, EntryIndexes> = store.Table(),
  pub bookings: store.Table<Text, Booking, store.InMemory, BookingIndexes> = store.Table(),

  // The minutes that a volunteer's bookings hold in each month.
  pub used: store.Table<MonthKey, Size> = store.Table(),
}

pub State is store.Tables

pub const database = saved_state.Database<State>.new()

// Users sign in with an email address that they've shown is theirs. Their session is in a cookie.
pub const store_options: saved_state.Options = saved_state.Options {
  members: members.Options {
    token_transport: :cookie,
    names: :confirmed_emails,
    // So that an admin who leaves can be removed by another. Any admin can then demote or disable
    // the rest, so say that in your README.
    top_role: Role.admin.rank(),
  },
}

pub State is saved_state.Stored {
  keeps_members = true
  keeps_jobs = true
  staff_role = Role.coordinator.rank()  // The lowest rank for an export that takes `Staff`.

  // This runs after every change, whichever mutation, job or sign-up made it. If a rule is broken,
  // nothing is saved. To add a rule, copy one of these, and test it in state.tests.
  fn rules(before: State, after: State, edit tx: saved_state.Tx) {
    // A new table won't compile until it's listed here. Give it a rule, or write `name: _`.
    State { names, volunteers: _, limits, contacts, organizers, entries, bookings: _, used: _ } =
      after

    only_own_name = names.all_changes(before.names, (id, _, _) => id == tx.user_id)
    tx.guard_rule(
      "only a coordinator can set someone else's name",
      only_own_name or rules.is_by_coordinator(tx),
    )

    only_own_terms = limits.all_changes(before.limits, (id, _, _) => rules.is_by(tx, id))
      and contacts.all_changes(before.contacts, (id, _, _) => rules.is_by(tx, id))
    tx.guard_rule("only a volunteer sets their own limits and contact details", only_own_terms)

    only_own_entries = entries.all_old_rows(
      before.entries,
      row => rules.is_by(tx, row.volunteer_id),
    ) and entries.all_new_values(before.entries, row => row.volunteer_id, id => rules.is_by(tx, id))
    tx.guard_rule("only a volunteer writes their own entries", only_own_entries)

    no_approvals = organizers.all_new_values(
      before.organizers,
      row => (row.standing, row.application.group),
      ((standing, _)) => standing is :waiting,
    )
    tx.guard_rule(
      "only a coordinator approves an organizer",
      no_approvals or rules.is_by_coordinator(tx),
    )
  }

  // A new release also tests this on the rows that it starts with.
  fn invariants(before: State, after: State, edit checks: saved_state.Checks) {
    adds_up = after.bookings.totals_match(
      before.bookings,
      key: booking => booking.month(),
      amount: booking => booking.held(),
      totals: after.used,
      totals_before: before.used,
      total: minutes => minutes,
    )
    checks.guard_rule("a month's used hours are what its bookings hold", adds_up)
  }
}
