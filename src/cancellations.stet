// When a volunteer cancels, the job needs cover until someone else accepts it, it starts, or it's
// no longer needed. A cancellation is saved under the id of the booking that was canceled.
import server/store
import ../share/slot { Slot }
import ./actions
import ./booking { Booking }
import ./openings { Opening }
import ./sample
import ./spelling
import ./state { State }

// `requests` has the ids of the bookings that count as cover for it. Those in `unanswered_moves`
// too came to it as spares, after a move that they hadn't accepted, and still haven't.
pub data Cancellation { requests: List<Text> = [], unanswered_moves: List<Text> = [] }

// Cover moves only once it's accepted, so it then keeps the cancellation closed, whatever becomes
// of it.
fn Cancellation.is_closed_by_move(self, request_id: Str, request: Booking) -> Bool {
  request.moved_from is not none and not @unanswered_moves.has(request_id)
}

pub data CancellationIndexes { request: store.Index<Text> }

pub CancellationIndexes is store.Indexes<Text, Cancellation> {
  fn add_keys(edit self, _id: Text, cancellation: Cancellation) {
    claim every id: Text {
      @request.has(id) == ((old @request).has(id) or cancellation.requests.has(id))
    }

    for done, request_id in cancellation.requests {
      invariant every id: Text {
        @request.has(id) == ((old @request).has(id) or cancellation.requests[..done].has(id))
      }

      @request.add(request_id)
    }
  }
}

pub fn open(edit db: State, id: Str) { db.cancellations.put(id, Cancellation {}) }

// Opens a cancellation for a job that its volunteer has just canceled, and hands it any spare
// cover.
pub fn note_cancellation(edit db: State, id: Str, canceled: Booking) {
  var cancellation = Cancellation {}
  for (request_id, request) in spare_cover(db, id, canceled) {
    forget(edit db, request_id)
    cancellation.requests.push(request_id)
    if request.status is :pending and request.moved_from is not none {
      cancellation.unanswered_moves.push(request_id)
    }
  }

  db.cancellations.put(id, cancellation)
}

// If the canceled job was itself cover, the others who were asked for that place stay with it.
// Otherwise it gets one person from a cancellation that has several: the nearest in time, and then
// one who has yet to answer. Cover that has moved is the last resort, since its own cancellation
// should stay closed.
fn spare_cover(db: State, id: Str, canceled: Booking) -> List<(Text, Booking)> {
  if covered_by(db, id) is some((_, own)) {
    others = able_to_cover(open_requests(db, own), canceled)
    if not others.is_empty() { return others }
  }

  spares = db.cancellations.all()
    .values()
    .filter(cancellation => cancellation.requests.size > 1)
    .flat_map(cancellation => {
      asked = open_requests(db, cancellation)
      if asked.size > 1 { able_to_cover(asked.reversed(), canceled) } else { [] }
    })

  best = spares.min_by(((_, it)) => {
    (it.moved_from is not none, minutes_apart(it.slot, canceled.slot), it.status is :accepted)
  })

  if best is some(spare) { [spare] } else { [] }
}

fn open_requests(db: State, cancellation: Cancellation) -> List<(Text, Booking)> {
  requests_of(db, cancellation).filter(((_, it)) => it.status.is_open())
}

fn able_to_cover(asked: [(Text, Booking)], canceled: Booking) -> List<(Text, Booking)> {
  asked.filter(((_, it)) => stands_in_for(openings.of_booking(it), canceled))
}

pub fn close_all_of(edit db: State, organizer_ids: [Text]) {
  for id in db.cancellations.all().keys() {
    if db.bookings.get(id) is some(canceled) and organizer_ids.has(canceled.job.organizer_id) {
      db.cancellations.remove(id)
    }
  }
}

// Returns the canceled booking, if its job still needs someone.
pub fn unfilled(db: State, id: Str, now: Moment) -> Booking? {
  cancellation = try db.cancellations.get(id)
  canceled = try db.bookings.get(id)

  // Only the sample town's people are ever removed, and nobody else may cover for them.
  if not db.volunteers.has(canceled.volunteer_id) { return none }

  // An earlier release left a suspended organizer's cancellations in the table.
  if db.organizers.get(canceled.job.organizer_id)?.standing == :refused { return none }

  // If whoever took it over cancels too, that opens a cancellation of its own. If the group
  // cancels, nobody else should be asked.
  is_settled = requests_of(db, cancellation).any(((request_id, it)) => {
    it.status is not :pending | :declined | :expired
      or cancellation.is_closed_by_move(request_id, it)
  })

  if is_settled or actions.has_started(canceled, now) { return none }
  canceled
}

pub fn all_unfilled(db: State, now: Moment) -> List<(Text, Booking)> {
  db.cancellations.all().keys().filter_map(id => (id, try unfilled(db, id, now)))
}

// The id of the volunteer who has been asked to fill the cancellation, and has yet to answer.
pub fn waiting_for(db: State, id: Str) -> Text? {
  (_, waiting) =
    try requests_of(db, try db.cancellations.get(id)).first_where(it => it.1.status is :pending)
  waiting.volunteer_id
}

// Whether the booking counts as cover for a cancellation, and hasn't been accepted since it began
// to.
pub fn is_unanswered_cover(db: State, request_id: Str, request: Booking) -> Bool {
  claim result
    == (request.status is :pending and any id: Text {
      db.cancellations.row(id) is some(cancellation)
        and cancellation.requests.has(request_id)
        and (request.moved_from is none or cancellation.unanswered_moves.has(request_id))
    })

  request.status is :pending
    and db.cancellations
      .all_with_key(it => it.request, request_id)
      .values()
      .any(cancellation => not cancellation.is_closed_by_move(request_id, request))
}

fn requests_of(db: State, cancellation: Cancellation) -> List<(Text, Booking)> {
  cancellation.requests.filter_map(id => (id, try db.bookings.get(id)))
}

// The cancellation that the booking counts as cover for, with its id.
fn covered_by(db: State, request_id: Str) -> (Text, Cancellation)? {
  db.cancellations.all_with_key(it => it.request, request_id).to_list().first()
}

pub fn add_request(edit db: State, id: Str, request_id: Str) {
  _ = db.cancellations.update(id, cancellation => cancellation.requests.push(request_id))
}

fn forget(edit db: State, request_id: Str) {
  (id, _) = covered_by(db, request_id) else return
  _ = db.cancellations.update(id, cancellation => {
    cancellation.requests.retain(other => other != request_id)
    cancellation.unanswered_moves.retain(other => other != request_id)
  })
}

pub fn note_acceptance(edit db: State, request_id: Str) {
  (id, _) = covered_by(db, request_id) else return
  _ = db.cancellations.update(
    id,
    cancellation => cancellation.unanswered_moves.retain(other => other != request_id),
  )
}

// A group that has two people asked, and withdraws one, still wants cover. So the cancellation
// forgets that request, which would otherwise end the search. One that has moved has ended it for
// good.
pub fn note_withdrawal(edit db: State, request_id: Str, request: Booking) {
  (id, cancellation) = covered_by(db, request_id) else return
  if not cancellation.is_closed_by_move(request_id, request) and waiting_for(db, id) is not none {
    forget(edit db, request_id)
  }
}

// An organizer may find their own replacement, which saves the coordinator from asking a second.
// This returns the cancellation that a new request of theirs would fill. If there are several, it's
// the one whose times are nearest, and then one for which nobody has been asked.
pub fn filled_by(db: State, request: Booking, now: Moment) -> Text? {
  opening = openings.of_booking(request)
  fillable = all_unfilled(db, now).filter(((_, canceled)) => stands_in_for(opening, canceled))
  (nearest, _) = try fillable.min_by(((id, canceled)) => {
    (minutes_apart(request.slot, canceled.slot), waiting_for(db, id) is not none)
  })

  nearest
}

// A new appeal takes the place of up to `count` cancellations for which nobody's answer is awaited,
// the nearest in time first.
pub fn take_over(edit db: State, opening: Opening, count: Int, now: Moment) {
  claim identical(db, State { ..old db, cancellations: db.cancellations })

  fillable = all_unfilled(db, now)
    .filter(((id, canceled)) => stands_in_for(opening, canceled) and waiting_for(db, id) is none)
  nearest = fillable.sorted_by(((_, canceled)) => minutes_apart(opening.slot, canceled.slot))
  for (id, _) in nearest[..min(count, nearest.size)] { db.cancellations.remove(id) }
}

// A job may be moved a little to suit its replacement, but has to keep half of its time.
fn stands_in_for(opening: Opening, canceled: Booking) -> Bool {
  opening.job.organizer_id == canceled.job.organizer_id
    and spelling.are_same(opening.job.skill, canceled.job.skill)
    and opening.is_made_up == sample.is_made_up(canceled.volunteer_id)
    and opening.slot.overlap(canceled.slot) * 2 >= canceled.slot.end - canceled.slot.start
}

fn minutes_apart(a: Slot, b: Slot) -> Int { (a.start - b.start).abs() + (a.end - b.end).abs() }
