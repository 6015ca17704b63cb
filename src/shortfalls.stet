// Finding people for the places that an appeal's line couldn't fill.
import calls { Seen }
import server/backend { Now, Staff, Tx, User }
import ../share/slot { Slot }
import ./access
import ./account
import ./appeal { Appeal }
import ./cover { Candidate }
import ./line
import ./state { State }
import ./town_clock

// `waiting_for` names those who have been asked to cover a place, which `short` then leaves out.
pub data Shortfall {
  key id: Text,
  group: Text,
  skill: Text,
  place: Text,
  slot: Slot,
  needed: Int,
  short: Int,
  waiting_for: List<Text>,
  candidates: List<Candidate>,
}

export query list(staff: Staff, db: State, now: Now) -> List<Shortfall> {
  var found = List<Shortfall>()
  for (id, appeal) in db.appeals.all_by(it => it.date).from(town_clock.today(now)).to_list() {
    covering = asked_to_cover(db, id)
    if not appeal.is_open(now) or (appeal.short == 0 and covering.is_empty()) { continue }

    Appeal { opening, needed, short, .. } = appeal
    found.push(Shortfall {
      id,
      group: opening.job.group,
      skill: opening.job.skill,
      place: opening.job.place,
      slot: opening.slot,
      needed,
      short,
      waiting_for: covering.map(asked => account.name_of(db, asked)),
      candidates: if short > 0 {
        cover.candidates(db, User.of_staff(staff), opening, now)
      } else {
        []
      },
    })
  }

  found.sorted_by(it => (it.slot.date, it.slot.start))
}

// The ids of those who have yet to answer.
fn asked_to_cover(db: State, id: Str) -> List<Text> {
  asked = db.bookings.all_with_key(it => it.appeal, id).values()
  asked
    .filter(it => it.origin is :appeal_cover(_) and it.status is :pending)
    .map(it => it.volunteer_id)
}

const not_short =
  "That appeal no longer has a short place. Someone may have been asked to cover it."

export mutation ask(_: Staff, edit db: State, edit tx: Tx, id: Text, entry_id: Text) {
  appeal = db.appeals.get(id) else fail calls.not_found("There's no such appeal.")
  if appeal.short == 0 or not appeal.is_open(tx.now) { fail calls.invalid(not_short) }

  entry = cover.entry_to_ask(db, appeal.opening, entry_id, tx.now)
  line.ask(edit db, edit tx, id, entry, :appeal_cover(id))
}

// The organizer and the coordinator may both mean to dismiss the same place.
pub data Need { id: Text, needed: Int }

export mutation dismiss(user: User, edit db: State, now: Now, seen: Seen<Need>) {
  id = seen.value.id
  appeal = access.appeal_to_dismiss_from(db, user, id)
  if appeal.short == 0 or not appeal.is_open(now) { fail calls.invalid(not_short) }

  seen.check_unchanged(Need { id, needed: appeal.needed })
  db.appeals.put(id, Appeal { ..appeal, needed: appeal.needed - 1, short: appeal.short - 1 })
}
