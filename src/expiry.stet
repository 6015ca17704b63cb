// Gives back the hours of each request that isn't answered in time.
import server/jobs
import server/saved_state { Tx }
import ./lifecycle
import ./state { database, State }

pub fn run() {
  jobs.when_due(database, db => db.bookings.times(it => it.expires), expire)
}

fn expire(edit db: State, edit tx: Tx, id: Str) {
  is_due = db.bookings.get(id) is some(due) and due.status is :pending and due.expires <= tx.now
  if not is_due {
    panic("the index only has pending requests, and gives each once it's due")
  }

  lifecycle.advance(edit db, edit tx, id, :expired)
}
