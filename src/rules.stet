// The tests that `State.rules` makes of every change. Each is given the State before and after it.
import server/private_rows
import server/saved_state { Tx }
import ../share/slot { Slot }
import ./appeal_specs
import ./booking { Booking }
import ./ledger
import ./roles { Role }
import ./sample
import ./spelling
import ./state { State }
import ./volunteer { Limits }

fn is_by_coordinator(tx: Tx) -> Bool { tx.role >= Role.coordinator.rank() }

// The sample town's people have no accounts, so a coordinator acts for them.
fn is_by(tx: Tx, person_id: Str) -> Bool {
  person_id == tx.user_id or (sample.is_made_up(person_id) and is_by_coordinator(tx))
}

// ## People and entries

pub fn only_own_name(before: State, after: State, tx: Tx) -> Bool {
  is_by_coordinator(tx) or after.names.all_changes(before.names, (id, _, _) => id == tx.user_id)
}

pub fn only_own_terms(before: State, after: State, tx: Tx) -> Bool {
  after.limits.all_changes(before.limits, (id, _, _) => is_by(tx, id))
    and after.contacts.all_changes(before.contacts, (id, _, _) => is_by(tx, id))
}

pub fn only_own_entries(before: State, after: State, tx: Tx) -> Bool {
  after.entries.all_old_rows(before.entries, row => is_by(tx, row.volunteer_id))
    and after.entries.all_new_values(before.entries, row => row.volunteer_id, id => is_by(tx, id))
}

pub fn only_coordinators_approve(before: State, after: State, tx: Tx) -> Bool {
  is_by_coordinator(tx)
    or after.organizers.all_changes(before.organizers, (_, previous, current) => {
      now = current else return true
      now.standing is :waiting
        or (previous is some(was)
          and was.standing == now.standing
          and spelling.are_same(was.application.group, now.application.group))
    })
}

// ## New and moved bookings

// The booking, if the change has made it or given it another slot.
fn newly_asked(previous: Booking?, current: Booking?) -> Booking? {
  if previous?.slot == current?.slot { none } else { current }
}

pub fn never_overdrawn(before: State, after: State) -> Bool {
  after.bookings.all_changes(before.bookings, (_, previous, current) => {
    added = newly_asked(previous, current) else return true
    limits = limits_of(after, added.volunteer_id) else return false
    ledger.used(after, added.volunteer_id, added.slot.date) <= limits.allowance * 60
  })
}

pub fn never_double_booked(before: State, after: State) -> Bool {
  after.bookings.all_changes(before.bookings, (id, previous, current) => {
    added = newly_asked(previous, current) else return true
    not added.status.is_open()
      or not ledger.has_clash(after, added.volunteer_id, added.slot, own_id: id)
  })
}

pub fn never_on_rest_days(before: State, after: State) -> Bool {
  after.bookings.all_changes(before.bookings, (_, previous, current) => {
    added = newly_asked(previous, current) else return true
    limits_of(after, added.volunteer_id) is some(limits) and not limits.is_resting(added.slot.date)
  })
}

pub fn only_approved_organizers_ask(before: State, after: State, tx: Tx) -> Bool {
  after.bookings.all_changes(before.bookings, (_, previous, current) => {
    now = current else return true
    id = now.job.organizer_id
    previous?.job.organizer_id == id
      or (after.organizers.get(id)?.standing == :approved
        and (is_by(tx, id) or is_by_coordinator(tx) or is_passed_on(before, now)))
  })
}

// An appeal goes on asking for its own job when its organizer isn't there.
fn is_passed_on(before: State, added: Booking) -> Bool {
  added.origin is :turn(id)
    and before.appeals.get(id) is some(appeal)
    and added.job == appeal.opening.job
    and added.slot == Slot { ..appeal.opening.slot, travel: added.slot.travel }
}

fn limits_of(db: State, volunteer_id: Str) -> Limits? {
  stored = try db.limits.get(volunteer_id)
  stored.read(private_rows.read_as(volunteer_id))
}

// ## Changes to bookings

pub fn only_goes_forward(before: State, after: State) -> Bool {
  after.bookings.all_changes(before.bookings, (_, previous, current) => {
    was = previous else return true
    now = current else return false
    if now.slot != was.slot { return is_move(was, now) }

    now == Booking { ..was, status: now.status }
      and (now.status == was.status or was.status.can_become(now.status))
  })
}

fn is_move(was: Booking, now: Booking) -> Bool {
  Booking { slot, expires, .. } = now
  was.status.is_open()
    and was.origin is :by_name
    and not slot.is_same_time(was.slot)
    and now == Booking { ..was, slot, expires, status: :pending, moved_from: was.slot }
}

pub fn only_own_moves(before: State, after: State, tx: Tx) -> Bool {
  after.bookings.all_changes(before.bookings, (_, previous, current) => {
    was = previous else return true
    id = was.job.organizer_id
    newly_asked(previous, current) is none
      or (id == tx.user_id and after.organizers.get(id)?.standing == :approved)
  })
}

pub fn only_the_right_person_decides(before: State, after: State, tx: Tx) -> Bool {
  after.bookings.all_changes(before.bookings, (_, previous, current) => {
    now = current else return true
    previous?.status == now.status or may_give_status(tx, now)
  })
}

fn may_give_status(tx: Tx, booking: Booking) -> Bool {
  match booking.status {
    :pending => true
    :accepted => is_by(tx, booking.volunteer_id) and tx.now < booking.expires
    :worked(_) => is_by(tx, booking.volunteer_id)
    :declined | :dropped => is_by(tx, booking.volunteer_id) or is_by_coordinator(tx)
    :withdrawn => is_by(tx, booking.job.organizer_id) or is_by_coordinator(tx)
    :expired => tx.now >= booking.expires
  }
}

pub fn totals_add_up(before: State, after: State) -> Bool {
  after.bookings.totals_match(
    before.bookings,
    key: booking => booking.month(),
    amount: booking => booking.held(),
    totals: after.used,
    totals_before: before.used,
    total: minutes => minutes,
  )
}

// ## Cover

pub fn nobody_covers_two(before: State, after: State) -> Bool {
  after.cancellations.all_changes(before.cancellations, (_, _, current) => {
    cancellation = current else return true
    cancellation.requests.all(id => after.cancellations.count_by(it => it.request, id) == 1)
  })
}

// ## Appeals

pub fn only_own_appeals(before: State, after: State, tx: Tx) -> Bool {
  after.appeals.all_changes(before.appeals, (_, previous, current) => {
    now = current else return false
    is_theirs = is_by(tx, now.opening.job.organizer_id) or is_by_coordinator(tx)
    was = previous else return is_theirs
    now.opening == was.opening
      and (now.needed == was.needed or (now.needed < was.needed and is_theirs))
      and (now.is_canceled == was.is_canceled or (now.is_canceled and is_theirs))
  })
}

// No appeal is short of fewer than none, so this keeps its people within the number needed.
pub fn places_add_up(before: State, after: State) -> Bool {
  claim if appeal_specs.places_follow(before, after) { result }

  after.bookings.totals_match(
    before.bookings,
    key: booking => booking.appeal_id() else "",
    amount: booking => booking.places(),
    totals: after.appeals,
    totals_before: before.appeals,
    total: appeal => appeal.needed - appeal.short,
  )
}
