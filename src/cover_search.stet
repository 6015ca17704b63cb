// Says when the search for cover ends. Nothing here changes the store.
//
// A cancellation's row is removed if it's dismissed, if an appeal takes it over, or if its
// organizer is suspended or disabled. While it has a row, `unfilled` decides.
import ./actions
import ./booking { Booking }
import ./cancellation { Cancellation }
import ./state { State }

// What has come of asking one replacement.
table Outcome        | ends_search: Bool {
  unanswered         | false
  fell_through       | false  // They declined, or let it expire.
  accepted           | true   // If they cancel in turn, that's a cancellation of its own.
  accepted_and_moved | true   // This lasts whatever becomes of the moved job.
  withdrawn          | true   // The group no longer wants cover, but see `outlasts_withdrawal`.
}

fn outcome(cancellation: Cancellation, request_id: Str, request: Booking) -> Outcome {
  if cancellation.has_accepted_and_moved(request_id, request) { return :accepted_and_moved }

  match request.status {
    :pending => :unanswered
    :declined | :expired => :fell_through
    :accepted | :worked(_) | :dropped => :accepted
    :withdrawn => :withdrawn
  }
}

// Returns the canceled booking, if its job still needs someone.
pub fn unfilled(db: State, id: Str, now: Moment) -> Booking? {
  cancellation = try db.cancellations.get(id)
  canceled = try db.bookings.get(id)
  has_ended = is_left_behind(db, canceled)
    or replacements(db, cancellation)
      .any(((request_id, request)) => outcome(cancellation, request_id, request).ends_search)
    or actions.has_started(canceled, now)

  if has_ended { none } else { canceled }
}

// Two kinds of row stay in the table though nobody could ever be asked for them.
fn is_left_behind(db: State, canceled: Booking) -> Bool {
  // Only the sample town's people are ever removed, and nobody else may cover for them.
  if not db.volunteers.has(canceled.volunteer_id) { return true }

  // An earlier release didn't remove a suspended organizer's.
  db.organizers.get(canceled.job.organizer_id)?.standing == :refused
}

// Whether the search goes on though this replacement has just been withdrawn. A group that has
// someone else still to answer wants cover as before, unless a move has ended the search for good.
pub fn outlasts_withdrawal(
  db: State,
  cancellation: Cancellation,
  request_id: Str,
  request: Booking,
) -> Bool {
  outcome(cancellation, request_id, request) is :withdrawn
    and first_waiting(db, cancellation) is not none
}

pub fn all_unfilled(db: State, now: Moment) -> List<(Text, Booking)> {
  db.cancellations.all().keys().filter_map(id => (id, try unfilled(db, id, now)))
}

// The id of a volunteer who has been asked to cover the cancellation, and has yet to answer.
pub fn waiting_for(db: State, id: Str) -> Text? { first_waiting(db, try db.cancellations.get(id)) }

fn first_waiting(db: State, cancellation: Cancellation) -> Text? {
  (_, waiting) = try replacements(db, cancellation).first_where(it => it.1.status is :pending)
  waiting.volunteer_id
}

// Whether the booking counts as cover for a cancellation, and hasn't been accepted since it began
// to.
pub fn is_unanswered_cover(db: State, request_id: Str, request: Booking) -> Bool {
  claim result
    == (request.status is :pending and any id: Text {
      db.cancellations.row(id) is some(cancellation)
        and cancellation.requests.has(request_id)
        and (request.moved_from is none or cancellation.unanswered_moves.has(request_id))
    })

  request.status is :pending
    and db.cancellations
      .all_with_key(it => it.request, request_id)
      .values()
      .any(cancellation => outcome(cancellation, request_id, request) is :unanswered)
}

// The bookings that count as cover for it, each with its id.
pub fn replacements(db: State, cancellation: Cancellation) -> List<(Text, Booking)> {
  cancellation.requests.filter_map(id => (id, try db.bookings.get(id)))
}

// The cancellation that the booking counts as cover for, with its id.
pub fn covered_by(db: State, request_id: Str) -> (Text, Cancellation)? {
  db.cancellations.all_with_key(it => it.request, request_id).to_list().first()
}
