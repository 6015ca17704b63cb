// Goes down an appeal's line, to find someone for each of its places.
import server/saved_state { Tx }
import ./appeal { Appeal }
import ./availability
import ./booking { Origin }
import ./entry { Entry }
import ./notices
import ./openings
import ./requests
import ./state { State }
import ./tries

// Asks someone for each of `count` places, which have just been counted as short. Any that the
// line can't fill stay so.
pub fn fill(edit db: State, edit tx: Tx, id: Str, count: Int) {
  for _ in 0..count {
    if not ask_next(edit db, edit tx, id) {
      notices.tell_of_shortfall(edit tx, saved(db, id))
      return
    }
  }
}

// Returns false if the line has run out.
fn ask_next(edit db: State, edit tx: Tx, id: Str) -> Bool {
  Turn { reached, chosen } = next_turn(db, saved(db, id), tx.now)
  use_tries(edit db, id, reached, tx.now)

  entry = chosen else return false
  ask(edit db, edit tx, id, entry, :turn(id))
  true
}

// `reached` is the line as far as `chosen`, or all of it if the job fits nobody.
data Turn { reached: List<Entry>, chosen: Entry? }

fn next_turn(db: State, appeal: Appeal, now: Moment) -> Turn {
  line = in_line(db, appeal, now)
  at = line.find_where(entry => openings.fits(db, appeal.opening, entry, now))
    else return Turn { reached: line, chosen: none }
  Turn { reached: line[..at + 1], chosen: line[at] }
}

// The least recently asked come first. Nobody is asked for an organizer who awaits approval.
fn in_line(db: State, appeal: Appeal, now: Moment) -> List<Entry> {
  organizer_id = appeal.opening.job.organizer_id
  if db.organizers.get(organizer_id)?.standing != :approved { return [] }

  able = db.entries.all().values().filter(entry => {
    openings.is_open_to(db, appeal.opening, entry)
      and not appeal.tried.has(entry.volunteer_id)
      and tries.has_one_left(db, organizer_id, entry.volunteer_id, now)
  })

  able.sorted_by(entry => availability.turn(db, entry.volunteer_id))
}

// Being passed over says as much about someone's hours as being asked, so each uses a try.
fn use_tries(edit db: State, id: Str, reached: [Entry], now: Moment) {
  var appeal = saved(db, id)
  for entry in reached {
    if appeal.tried.has(entry.volunteer_id) { continue }
    tries.use_one(edit db, appeal.opening.job.organizer_id, entry.volunteer_id, now)
    appeal.tried.push(entry.volunteer_id)
  }

  db.appeals.put(id, appeal)
}

// Gives a short place to someone whom the job fits.
pub fn ask(edit db: State, edit tx: Tx, id: Str, entry: Entry, origin: Origin) {
  appeal = saved(db, id)
  (job, slot) = (appeal.opening.job, appeal.opening.slot_for(entry))
  if requests.ask(edit db, edit tx, entry.volunteer_id, job, [slot], origin).is_empty() {
    panic("the caller has checked that it fits")
  }

  db.appeals.put(id, Appeal { ..appeal, short: appeal.short - 1 })
}

// Marks these appeals as canceled, unless their jobs have begun, so that they ask nobody else. The
// caller ends their bookings.
pub fn close_each(edit db: State, ids: [Text], now: Moment) {
  for id in ids {
    appeal = saved(db, id)
    if appeal.is_open(now) { db.appeals.put(id, Appeal { ..appeal, is_canceled: true }) }
  }
}

pub fn saved(db: State, id: Str) -> Appeal { db.appeals.get(id) else panic("no appeal is deleted") }
