// Every change to the saved cancellations is made here.
import ./booking { Booking }
import ./cancellation { Cancellation }
import ./cover_guess
import ./cover_search { covered_by }
import ./openings { Opening }
import ./state { State }

// Follows a request by name, which has just been given the status that it has.
pub fn note_status(edit db: State, id: Str, booking: Booking) {
  match booking.status {
    :accepted => if covered_by(db, id) is some((covered_id, _)) {
      _ = db.cancellations.update(covered_id, covered => covered.note_acceptance(id))
    }
    :withdrawn => if covered_by(db, id) is some((_, covered))
        and cover_search.outlasts_withdrawal(db, covered, id, booking) {
      forget(edit db, id)
    }
    :dropped => open(edit db, id, spares: cover_guess.spares_for(db, id, booking))
    :pending | :declined | :expired | :worked(_) => {}
  }
}

// Starts the search for a canceled booking. Each of `spares` leaves the cancellation that it had.
pub fn open(edit db: State, id: Str, spares: [(Text, Booking)] = []) {
  var opened = Cancellation {}
  for (request_id, request) in spares {
    forget(edit db, request_id)
    opened.add(request_id, request)
  }

  db.cancellations.put(id, opened)
}

pub fn add_replacement(edit db: State, id: Str, request_id: Str, request: Booking) {
  _ = db.cancellations.update(id, saved => saved.add(request_id, request))
}

// An organizer may find their own replacement, which saves the coordinator from asking a second.
pub fn note_request(edit db: State, request_id: Str, request: Booking, now: Moment) {
  id = cover_guess.filled_by_request(db, request, now) else return
  add_replacement(edit db, id, request_id, request)
}

// The request no longer counts as cover for anything.
fn forget(edit db: State, request_id: Str) {
  (id, _) = covered_by(db, request_id) else return
  _ = db.cancellations.update(id, saved => saved.forget(request_id))
}

// ## Ending a search for good

pub fn close(edit db: State, id: Str) { db.cancellations.remove(id) }

pub fn close_for_appeal(edit db: State, opening: Opening, places: Int, now: Moment) {
  claim identical(db, State { ..old db, cancellations: db.cancellations })

  for id in cover_guess.filled_by_appeal(db, opening, places, now) { close(edit db, id) }
}

pub fn close_all_of(edit db: State, organizer_ids: [Text]) {
  for id in db.cancellations.all().keys() {
    if db.bookings.get(id) is some(canceled) and organizer_ids.has(canceled.job.organizer_id) {
      close(edit db, id)
    }
  }
}
