// The terms on which someone volunteers: how many hours they'll give, and how to reach them.
import calls { Edit }
import server/backend { Tx, User }
import server/private_rows { Private }
import ./access
import ./account
import ./state { State }
import ./volunteer { Allowance, Contact, Limits, Phone, Volunteer }

pub data Terms { allowance: Allowance, phone: Phone }

// This is none until they've signed up as a volunteer.
export query mine(user: User, db: State) -> Terms? {
  if not db.volunteers.has(user.id) { return none }
  Terms {
    allowance: access.limits(db, user, user.id).allowance,
    phone: access.contact(db, user, user.id).phone,
  }
}

export mutation sign_up(user: User, edit db: State, edit tx: Tx, terms: Terms) {
  if db.volunteers.has(user.id) {
    fail calls.invalid("You've already signed up as a volunteer.")
  }

  email = account.email_of(tx, user)
  db.volunteers.put(user.id, Volunteer {})
  db.limits.put(user.id, Private(user.id, Limits { allowance: terms.allowance }))
  db.contacts.put(user.id, Private(user.id, Contact { phone: terms.phone, email }))
}

export mutation update(user: User, edit db: State, change: Edit<Terms>) -> Terms {
  (limits, contact) = (access.limits(db, user, user.id), access.contact(db, user, user.id))
  terms = change.over(Terms { allowance: limits.allowance, phone: contact.phone })
  db.limits.put(user.id, Private(user.id, Limits { ..limits, allowance: terms.allowance }))
  db.contacts.put(user.id, Private(user.id, Contact { ..contact, phone: terms.phone }))
  terms
}
