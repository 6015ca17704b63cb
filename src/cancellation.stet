// A cancellation is the search for someone to cover a job that was asked for by name, and that its
// volunteer has canceled. It's saved under that booking's id. cover_search.stet says when it ends,
// cover_guess.stet which requests count for it, and cancellations.stet makes every change to it.
import server/store
import ./booking { Booking }

// `requests` has the ids of its replacements, which are the bookings that count as cover for it, in
// the order that they began to. `unanswered_moves` has those of them that were already waiting on a
// move by then, as only a spare can be, and that haven't accepted since.
pub data Cancellation { requests: List<Text> = [], unanswered_moves: List<Text> = [] }

pub fn Cancellation.add(edit self, request_id: Str, request: Booking) {
  @requests.push(request_id)
  if request.status is :pending and request.moved_from is not none {
    @unanswered_moves.push(request_id)
  }
}

pub fn Cancellation.note_acceptance(edit self, request_id: Str) {
  @unanswered_moves.retain(other => other != request_id)
}

pub fn Cancellation.forget(edit self, request_id: Str) {
  @requests.retain(other => other != request_id)
  @unanswered_moves.retain(other => other != request_id)
}

// A move wipes the yes from a booking's status. But a replacement can't be moved until they've
// accepted, so one who has been moved did accept, unless the move came before they were cover.
pub fn Cancellation.has_accepted_and_moved(self, request_id: Str, request: Booking) -> Bool {
  request.moved_from is not none and not @unanswered_moves.has(request_id)
}

pub data CancellationIndexes { request: store.Index<Text> }

pub CancellationIndexes is store.Indexes<Text, Cancellation> {
  fn add_keys(edit self, _id: Text, cancellation: Cancellation) {
    claim every id: Text {
      @request.has(id) == ((old @request).has(id) or cancellation.requests.has(id))
    }

    for done, request_id in cancellation.requests {
      invariant every id: Text {
        @request.has(id) == ((old @request).has(id) or cancellation.requests[..done].has(id))
      }

      @request.add(request_id)
    }
  }
}
