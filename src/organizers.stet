// Applying to organize for a group, and the coordinator's answer.
import calls { Seen }
import server/backend { Staff, Tx, User }
import ./account
import ./organizer { Application, Organizer, Standing }
import ./state { State }

pub data Applicant {
  key id: Text,
  name: Text,
  email: Text,
  application: Application,
  standing: Standing,
}

fn applicant(db: State, id: Str, saved: Organizer) -> Applicant {
  Organizer { application, email, standing } = saved
  Applicant { id, name: account.name_of(db, id), email, application, standing }
}

export query mine(user: User, db: State) -> Applicant? {
  applicant(db, user.id, try db.organizers.get(user.id))
}

// An approval is for one group, so naming another goes back to the coordinator.
export mutation apply(user: User, edit db: State, edit tx: Tx, application: Application) {
  if db.organizers.get(user.id) is some(saved) and saved.application.group == application.group {
    db.organizers.put(user.id, Organizer { ..saved, application })
    return
  }

  db.organizers.put(user.id, Organizer { application, email: account.email_of(tx, user) })
}

export query list(_: Staff, db: State) -> List<Applicant> {
  everyone = db.organizers.all().map(row => applicant(db, row.key(), row.value()))
  everyone.sorted_by(it => (Int(it.standing), it.application.group[..]))
}

export mutation decide(_: Staff, edit db: State, seen: Seen<Applicant>, standing: Standing) {
  id = seen.value.id
  saved = db.organizers.get(id) else fail calls.not_found("That person hasn't applied.")
  seen.check_unchanged(applicant(db, id, saved))
  db.organizers.put(id, Organizer { ..saved, standing })
}
