// When a volunteer cancels, the job becomes a gap until someone else accepts it, it starts, or it's
// no longer needed. A gap is saved under the id of the booking that was canceled.
import server/store
import ../share/slot { Slot }
import ./actions
import ./booking { Booking }
import ./openings { Opening }
import ./sample
import ./spelling
import ./state { State }

// The ids of the bookings that have been made to fill it.
pub data Gap { requests: List<Text> = [] }

pub data GapIndexes { request: store.Index<Text> }

pub GapIndexes is store.Indexes<Text, Gap> {
  fn add_keys(edit self, _id: Text, gap: Gap) {
    claim every id: Text {
      @request.has(id) == ((old @request).has(id) or gap.requests.has(id))
    }

    for done, request_id in gap.requests {
      invariant every id: Text {
        @request.has(id) == ((old @request).has(id) or gap.requests[..done].has(id))
      }

      @request.add(request_id)
    }
  }
}

pub fn open(edit db: State, id: Str) { db.gaps.put(id, Gap {}) }

pub fn close_all_of(edit db: State, organizer_ids: [Text]) {
  for id in db.gaps.all().keys() {
    if db.bookings.get(id) is some(canceled) and organizer_ids.has(canceled.job.organizer_id) {
      db.gaps.remove(id)
    }
  }
}

// Returns the canceled booking, if its job still needs someone.
pub fn unfilled(db: State, id: Str, now: Moment) -> Booking? {
  if not db.gaps.has(id) { return none }

  canceled = try db.bookings.get(id)

  // Only the sample town's people are ever removed, and nobody else may cover for them.
  if not db.volunteers.has(canceled.volunteer_id) { return none }

  // An earlier release left a suspended organizer's gaps in the table.
  if db.organizers.get(canceled.job.organizer_id)?.standing == :refused { return none }

  // If whoever took it over cancels too, that opens a gap of its own. If the group cancels, nobody
  // else should be asked. Cover that has moved was accepted first, whatever has become of it since.
  is_settled = requests_for(db, id).any(it => {
    it.status is not :pending | :declined | :expired or it.moved_from is not none
  })

  if is_settled or actions.has_started(canceled, now) { return none }
  canceled
}

pub fn all_unfilled(db: State, now: Moment) -> List<(Text, Booking)> {
  db.gaps.all().keys().filter_map(id => (id, try unfilled(db, id, now)))
}

// The id of the volunteer who has been asked to fill the gap, and has yet to answer.
pub fn waiting_for(db: State, id: Str) -> Text? {
  requests_for(db, id).first_where(it => it.status is :pending)?.volunteer_id
}

// Whether the booking was made to fill a gap, and still waits for its first answer.
pub fn is_unanswered_cover(db: State, request_id: Str, request: Booking) -> Bool {
  claim result
    == (request.status is :pending and request.moved_from is none and any id: Text {
      db.gaps.row(id) is some(gap) and gap.requests.has(request_id)
    })

  request.status is :pending
    and request.moved_from is none
    and db.gaps.count_by(it => it.request, request_id) > 0
}

fn requests_for(db: State, id: Str) -> List<Booking> {
  gap = db.gaps.get(id) else return []
  gap.requests.filter_map(request_id => db.bookings.get(request_id))
}

pub fn add_request(edit db: State, id: Str, request_id: Str) {
  _ = db.gaps.update(id, gap => gap.requests.push(request_id))
}

// A group that has two people asked, and withdraws one, still wants cover. So the gap forgets that
// request, which would otherwise end the search. One that has moved has ended it for good.
pub fn note_withdrawal(edit db: State, request_id: Str) {
  if db.bookings.get(request_id)?.moved_from is not none { return }

  (id, _) = db.gaps.all().to_list().first_where(it => it.1.requests.has(request_id)) else return
  if waiting_for(db, id) is not none {
    _ = db.gaps.update(id, gap => gap.requests.retain(other => other != request_id))
  }
}

// An organizer may find their own replacement, which saves the coordinator from asking a second.
// This returns the gap that a new request of theirs would fill. If there are several, it's the one
// whose times are nearest, and then one for which nobody has been asked.
pub fn filled_by(db: State, request: Booking, now: Moment) -> Text? {
  opening = openings.of_booking(request)
  fillable = all_unfilled(db, now).filter(((_, canceled)) => stands_in_for(opening, canceled))
  (nearest, _) = try fillable.min_by(((id, canceled)) => {
    (minutes_apart(request.slot, canceled.slot), waiting_for(db, id) is not none)
  })

  nearest
}

// A new appeal takes the place of up to `count` gaps for which nobody's answer is awaited, the
// nearest in time first.
pub fn take_over(edit db: State, opening: Opening, count: Int, now: Moment) {
  claim identical(db, State { ..old db, gaps: db.gaps })

  fillable = all_unfilled(db, now)
    .filter(((id, canceled)) => stands_in_for(opening, canceled) and waiting_for(db, id) is none)
  nearest = fillable.sorted_by(((_, canceled)) => minutes_apart(opening.slot, canceled.slot))
  for (id, _) in nearest[..min(count, nearest.size)] { db.gaps.remove(id) }
}

// A job may be moved a little to suit its replacement, but has to keep half of its time.
fn stands_in_for(opening: Opening, canceled: Booking) -> Bool {
  opening.job.organizer_id == canceled.job.organizer_id
    and spelling.are_same(opening.job.skill, canceled.job.skill)
    and opening.is_made_up == sample.is_made_up(canceled.volunteer_id)
    and opening.slot.overlap(canceled.slot) * 2 >= canceled.slot.end - canceled.slot.start
}

fn minutes_apart(a: Slot, b: Slot) -> Int { (a.start - b.start).abs() + (a.end - b.end).abs() }
