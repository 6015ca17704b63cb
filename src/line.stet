// Goes down an appeal's line, to find someone for each of its places.
import server/saved_state { Tx }
import ../share/slot { Slot }
import ./appeal { Appeal }
import ./appeal_specs { has_paid_for, has_tried, is_going }
import ./asking
import ./availability
import ./booking { Booking, Origin }
import ./change_specs {
  has_only_asked, has_only_closed, has_only_placed, has_only_tried, is_same_change,
}
import ./entry { Entry }
import ./line_specs { has_run_out, is_in_line, is_next, is_saved, last_asked }
import ./notices
import ./openings
import ./promises { new_booking, tries_today }
import ./state { State }
import ./timing
import ./tries

// Asks someone for each of `count` places, which have just been counted as short. Any that the
// line can't fill stay so.
pub fn fill(edit db: State, edit tx: Tx, id: Str, count: Int) {
  proved require is_going(db, id)
  claim has_only_asked(old db, db, tx.now) and has_paid_for(old db, db, id, tx.now)
  claim is_same_change(old tx, tx)

  for _ in 0..count {
    invariant has_only_asked(old db, db, tx.now) and has_paid_for(old db, db, id, tx.now)
    invariant is_same_change(old tx, tx)

    if not ask_next(edit db, edit tx, id) {
      notices.tell_of_shortfall(edit db, edit tx, saved(db, id))
      return
    }
  }
}

// Returns false if the line has run out.
fn ask_next(edit db: State, edit tx: Tx, id: Str) -> Bool {
  proved require is_going(db, id)
  claim has_only_asked(old db, db, tx.now) and has_paid_for(old db, db, id, tx.now)
  claim is_same_change(old tx, tx)

  // Nobody is asked ahead of someone in line whom the job fits, and it gives up only if there's
  // none.
  claim (old db).appeals.row(id) is some(appeal)
    and if result {
      db.appeals.row(id)?.short == appeal.short - 1 and any entry: Entry {
        is_next(old db, appeal, entry, tx.now) and every booking_id: Text {
          if new_booking(old db, db, booking_id) is some(added) {
            added.volunteer_id == entry.volunteer_id
          }
        }
      }
    } else {
      has_run_out(old db, appeal, tx.now) and identical(db.bookings, (old db).bookings)
    }

  // Everyone who is reached uses a try. privacy.stet proves that nobody else's hours matter.
  claim (old db).appeals.row(id) is some(appeal)
    and every entry in next_turn(old db, appeal, tx.now).reached {
      tries_today(db, appeal.opening.job.organizer_id, entry.volunteer_id, tx.now)
        == tries_today(old db, appeal.opening.job.organizer_id, entry.volunteer_id, tx.now) + 1
    }

  Turn { reached, chosen } = next_turn(db, saved(db, id), tx.now)
  use_tries(edit db, id, reached, tx.now)

  entry = chosen else return false
  ask(edit db, edit tx, id, entry, :turn(id))
  true
}

// `reached` is the line as far as `chosen`, or all of it if the job fits nobody.
pub data Turn { reached: List<Entry>, chosen: Entry? }

pub fn next_turn(db: State, appeal: Appeal, now: Moment) -> Turn {
  claim every entry in result.reached { is_in_line(db, appeal, entry, now) and is_saved(db, entry) }
  claim if result.chosen is some(chosen) {
    result.reached.has(chosen) and is_next(db, appeal, chosen, now)
  } else {
    has_run_out(db, appeal, now)
  }

  line = in_line(db, appeal, now)
  at = line.find_where(entry => openings.fits(db, appeal.opening, entry, now))
    else return Turn { reached: line, chosen: none }
  Turn { reached: line[..at + 1], chosen: line[at] }
}

// The least recently asked come first. Nobody is asked for an organizer who awaits approval.
fn in_line(db: State, appeal: Appeal, now: Moment) -> List<Entry> {
  claim every entry in result { is_in_line(db, appeal, entry, now) and is_saved(db, entry) }
  claim every id: Text {
    if db.entries.row(id) is some(entry) and is_in_line(db, appeal, entry, now) {
      result.has(entry)
    }
  }

  claim every j in 0..result.size {
    every i in 0..j {
      last_asked(db, result[i].volunteer_id) <= last_asked(db, result[j].volunteer_id)
    }
  }

  organizer_id = appeal.opening.job.organizer_id
  if db.organizers.get(organizer_id)?.standing != :approved { return [] }

  able = db.entries.all().values().filter(entry => {
    openings.is_open_to(db, appeal.opening, entry)
      and not appeal.tried.has(entry.volunteer_id)
      and tries.has_one_left(db, organizer_id, entry.volunteer_id, now)
  })

  able.sorted_by(entry => availability.turn(db, entry.volunteer_id))
}

// Being passed over says as much about someone's hours as being asked, so each uses a try.
fn use_tries(edit db: State, id: Str, reached: [Entry], now: Moment) {
  claim has_only_tried(old db, db, id, now)
  claim every entry in reached { has_tried(db, id, entry.volunteer_id) }

  for done, entry in reached {
    invariant has_only_tried(old db, db, id, now)
    invariant every i in 0..done { has_tried(db, id, reached[i].volunteer_id) }

    var appeal = saved(db, id)
    if appeal.tried.has(entry.volunteer_id) { continue }
    tries.use_one(edit db, appeal.opening.job.organizer_id, entry.volunteer_id, now)
    appeal.tried.push(entry.volunteer_id)
    db.appeals.put(id, appeal)
  }
}

// Gives a short place to someone whom the job fits.
pub fn ask(edit db: State, edit tx: Tx, id: Str, entry: Entry, origin: Origin) {
  proved require origin == :turn(id) or origin == :appeal_cover(id)
  claim (old db).appeals.row(id) is some(appeal)
    and has_only_placed(old db, db, id, request_to(entry, appeal, origin, tx.now))
  claim is_same_change(old tx, tx)

  appeal = saved(db, id)
  (job, slot) = (appeal.opening.job, appeal.opening.slot_for(entry))
  if asking.ask(edit db, edit tx, entry.volunteer_id, job, [slot], origin).is_empty() {
    panic("the caller has checked that it fits")
  }

  db.appeals.put(id, Appeal { ..appeal, short: appeal.short - 1 })
}

// Marks these appeals as canceled, unless their jobs have begun, so that they ask nobody else. The
// caller ends their bookings.
pub fn close_each(edit db: State, ids: [Text], now: Moment) {
  claim has_only_closed(old db, db, ids)

  for id in ids {
    invariant has_only_closed(old db, db, ids)

    appeal = saved(db, id)
    if appeal.is_open(now) { db.appeals.put(id, Appeal { ..appeal, is_canceled: true }) }
  }
}

pub fn saved(db: State, id: Str) -> Appeal { db.appeals.get(id) else panic("no appeal is deleted") }

spec fn request_to(entry: Entry, appeal: Appeal, origin: Origin, now: Moment) -> Booking {
  slot = Slot { ..appeal.opening.slot, travel: entry.offer.travel }
  expires = timing.expiry(slot, now, origin)
  Booking { volunteer_id: entry.volunteer_id, job: appeal.opening.job, slot, expires, origin }
}
