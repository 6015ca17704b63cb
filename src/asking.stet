// Makes bookings, whether a volunteer is asked by name, by an appeal's line or as cover.
import server/backend { Tx }
import ../share/slot { Slot }
import ./availability
import ./booking { Booking, Job, Origin }
import ./ledger
import ./ledger_specs { has_true_totals }
import ./notices
import ./promises { can_take }
import ./state { State }
import ./timing

// Asks for each of the slots that the volunteer is free for, in order. Returns the bookings that
// were made, each with its id.
pub fn ask(
  edit db: State,
  edit tx: Tx,
  volunteer_id: Str,
  job: Job,
  slots: [Slot],
  origin: Origin = :by_name,
) -> List<(Text, Booking)> {
  claim if has_true_totals(old db) {
    every slot in slots {
      is_waiting(db, job.organizer_id, volunteer_id, slot) or not can_take(db, volunteer_id, slot)
    }
  }

  claim if has_true_totals(old db) {
    result.size <= slots.size
      and (if result.is_empty() {
        every slot in slots { not can_take(old db, volunteer_id, slot) }
      })
      and every pair in result {
        slots.has(pair.1.slot)
          and can_take(old db, volunteer_id, pair.1.slot)
          and is_waiting(db, job.organizer_id, volunteer_id, pair.1.slot)
      }
  }

  claim every id: Text {
    if promises.new_booking(old db, db, id) is some(added) { added.job == job }
  }

  (request_id, now) = (tx.new_id(), tx.now)
  wanted = slots.map(
    slot => (
      Text("{request_id}-{slot.date}"),
      Booking { volunteer_id, job, slot, expires: timing.expiry(slot, now, origin), origin },
    )
  )
  made = ledger.hold_each(edit db, wanted)
  prove if has_true_totals(old db) { has_true_totals(db) }
  prove every i in 0..slots.size {
    ledger_specs.is_settled(db, wanted[i].0, wanted[i].1) and wanted[i].1.slot == slots[i]
  }

  if not made.is_empty() {
    availability.note_asked(edit db, volunteer_id, now)
    notices.tell_of_request(edit db, edit tx, made.map(it => it.1))
  }

  made
}

pub spec fn is_waiting(db: State, organizer_id: Str, volunteer_id: Str, slot: Slot) -> Bool {
  any id: Text {
    db.bookings.row(id) is some(saved)
      and saved.job.organizer_id == organizer_id
      and saved.volunteer_id == volunteer_id
      and saved.slot == slot
      and saved.status is :pending
  }
}
