// Applying to organize for a group, and the coordinator's answer.
import calls { Edit, Seen }
import server/backend { Staff, Tx, User }
import ../share/name_order
import ./account
import ./departures
import ./organizer { Application, Organizer, Standing }
import ./promises
import ./spelling
import ./state { State }

pub data Applicant {
  key id: Text,
  name: Text,
  email: Text,
  application: Application,
  standing: Standing,
}

fn applicant(db: State, id: Str, saved: Organizer) -> Applicant {
  Organizer { application, email, standing } = saved
  Applicant { id, name: account.name_of(db, id), email, application, standing }
}

export query mine(user: User, db: State) -> Applicant? {
  applicant(db, user.id, try db.organizers.get(user.id))
}

export mutation apply(user: User, edit db: State, edit tx: Tx, application: Application) {
  if db.organizers.has(user.id) { fail calls.invalid("You've already applied.") }
  db.organizers.put(user.id, Organizer { application, email: account.email_of(tx, user) })
}

// An approval is for one group, so naming another goes back to the coordinator.
export mutation update(user: User, edit db: State, change: Edit<Application>) -> Application {
  // The store's rules let a coordinator approve themselves, but even they can't do it this way.
  claim if succeeds { promises.nobody_becomes_approved(old db, db) }

  saved = db.organizers.get(user.id) else fail calls.not_found("You haven't applied yet.")
  application = change.over(saved.application)
  is_same_group = spelling.are_same(application.group, saved.application.group)
  standing = if is_same_group { saved.standing } else { :waiting }
  db.organizers.put(user.id, Organizer { ..saved, application, standing })
  application
}

export query list(_: Staff, db: State) -> List<Applicant> {
  everyone = db.organizers.all().map(row => applicant(db, row.key(), row.value()))
  everyone.sorted_by(
    it => (Int(it.standing), name_order.sort_key(spelling.key_of(it.application.group)))
  )
}

export mutation decide(
  _: Staff,
  edit db: State,
  edit tx: Tx,
  seen: Seen<Applicant>,
  standing: Standing,
) {
  id = seen.value.id
  saved = db.organizers.get(id) else fail calls.not_found("That person hasn't applied.")
  seen.check_unchanged(applicant(db, id, saved))
  db.organizers.put(id, Organizer { ..saved, standing })
  if standing is not :approved {
    departures.end_bookings(edit db, edit tx, volunteer_ids: [], organizer_ids: [id])
  }
}
