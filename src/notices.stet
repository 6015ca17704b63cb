// The mail that tells one side of a booking what the other has done. It never has contact details,
// which stay behind a sign-in.
import error
import json { Json }
import smtp
import server/jobs
import server/mail
import server/saved_state { Tx }
import ../share/dates
import ../share/slot { Slot }
import ./account
import ./appeal { Appeal }
import ./booking { Booking }
import ./mail_settings
import ./state { database, State }

data Notice { person_id: Text, subject: Text, text: Text }

Notice is Json { is_saved = true }

data Notices {}

Notices is jobs.Queue {
  name = "notices"
  Value = Notice
}

const free_to_decline =
  "It fits your allowance, but you're free to decline. If you don't answer, it will expire."

// One mail covers all the dates of a request.
pub fn tell_of_request(edit tx: Tx, made: [Booking]) {
  Booking { volunteer_id, job, .. } = made.first() else return
  text: Text = """
    {job.group} has asked for your help ({job.skill}) at {job.place}:

    {made.map(it => when(it.slot)).join("\n")}

    {free_to_decline}
    """
  Notices {}.add(edit tx, volunteer_id, Notice {
    person_id: volunteer_id,
    subject: "A group has asked for your help",
    text,
  })
}

pub fn tell_of_move(edit tx: Tx, was: Booking, slot: Slot) {
  Booking { volunteer_id, job, .. } = was
  text: Text = """
    Your job for {job.group} ({job.skill}) at {job.place} has moved, and needs a new answer.

    Old time: {when(was.slot)}
    New time: {when(slot)}

    {free_to_decline}
    """
  Notices {}.add(edit tx, volunteer_id, Notice {
    person_id: volunteer_id,
    subject: "A job has moved",
    text,
  })
}

pub fn tell_of_status(db: State, edit tx: Tx, booking: Booking) {
  Booking { volunteer_id, job, .. } = booking
  (person_id, subject) = match booking.status {
    :accepted => (job.organizer_id, "Your request has been accepted")
    :declined => (job.organizer_id, "Your request has been declined")
    :expired => (job.organizer_id, "Your request has expired")
    :dropped => (job.organizer_id, "Your volunteer has had to cancel")
    :withdrawn => (volunteer_id, "A group has canceled its request")
    :pending | :worked(_) => return
  }

  text: Text = "{subject}.\n\n{account.name_of(db, volunteer_id)} for {job.group} ({job.skill})\n{when(booking.slot)}"
  Notices {}.add(edit tx, person_id, Notice { person_id, subject, text })
}

// This names nobody, and gives no reason.
pub fn tell_of_shortfall(edit tx: Tx, appeal: Appeal) {
  (job, slot) = (appeal.opening.job, appeal.opening.slot)
  subject: Text = "Your appeal is {appeal.short.with_noun("place", "places")} short"
  text: Text = "{subject}.\n\n{job.group} ({job.skill})\n{when(slot)}"
  Notices {}.add(edit tx, job.organizer_id, Notice { person_id: job.organizer_id, subject, text })
}

fn when(slot: Slot) -> Text { "{dates.long(slot.date)}, {slot.times()}" }

// Sends the notices until the server stops.
pub fn run() { Notices {}.run_calls(database, :one_peer, job => send(job)) }

fn send(job: jobs.Job<Notice>) {
  member = database.members().get(job.value.person_id) else return
  if member.disabled { return }

  address =
    smtp.Address.parse_international(member.name) else fail jobs.give_up(error.other("bad address"))
  mailer = mail_settings.mailer()
  message = smtp.Mail {
    sender: smtp.Mailbox { name: "Borrow a Volunteer", address: mailer.sender },
    to: [smtp.Mailbox { name: "", address }],
    subject: job.value.subject,
    text: "{job.value.text}\n\n{mail_settings.site_url()}\n",
  }

  with mail.Transport = mailer.relay {
    jobs.require_sent(mail.try_send(job.idempotency_key, message))
  }
}
