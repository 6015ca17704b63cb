// An appeal's line, in the words of its rules. These never run. They share only the test of whether
// two headings are the same with the code.
import ../share/slot { Slot }
import ./appeal { Appeal }
import ./entry { Entry }
import ./ledger_specs
import ./promises
import ./spelling
import ./state { State }

pub spec fn is_saved(db: State, entry: Entry) -> Bool {
  any id: Text { identical(db.entries.row(id), some(entry)) }
}

pub spec fn is_in_line(db: State, appeal: Appeal, entry: Entry, now: Moment) -> Bool {
  (job, who) = (appeal.opening.job, entry.volunteer_id)
  db.organizers.row(job.organizer_id)?.standing == :approved
    and promises.is_in_directory(db, entry)
    and spelling.are_same(entry.offer.skill, job.skill)
    and who.starts_with("sample-") == appeal.opening.is_made_up
    and who != job.organizer_id
    and not appeal.tried.has(who)
    and not promises.has_said_no(db, who, job.organizer_id, appeal.opening.slot)
    and promises.tries_today(db, job.organizer_id, who, now) < 3
}

pub spec fn has_room_for(db: State, appeal: Appeal, entry: Entry, now: Moment) -> Bool {
  slot = Slot { ..appeal.opening.slot, travel: entry.offer.travel }
  promises.setting_out(slot) >= now + 1h and ledger_specs.has_room(db, entry.volunteer_id, slot)
}

pub spec fn last_asked(db: State, volunteer_id: Str) -> Moment {
  db.volunteers.row(volunteer_id)?.last_asked else Moment.epoch()
}

// Whether they're in line, the job fits them, and it fits nobody in line who was asked longer ago.
pub spec fn is_next(db: State, appeal: Appeal, chosen: Entry, now: Moment) -> Bool {
  is_saved(db, chosen)
    and is_in_line(db, appeal, chosen, now)
    and has_room_for(db, appeal, chosen, now)
    and every id: Text {
      if db.entries.row(id) is some(entry)
          and is_in_line(db, appeal, entry, now)
          and has_room_for(db, appeal, entry, now) {
        last_asked(db, chosen.volunteer_id) <= last_asked(db, entry.volunteer_id)
      }
    }
}

pub spec fn has_run_out(db: State, appeal: Appeal, now: Moment) -> Bool {
  every id: Text {
    if db.entries.row(id) is some(entry) and is_in_line(db, appeal, entry, now) {
      not has_room_for(db, appeal, entry, now)
    }
  }
}
