// The mail that tells one side of a booking what the other has done. It never has contact details,
// which stay behind a sign-in.
import error
import json { Json }
import smtp
import server/jobs
import server/mail
import server/saved_state { Tx }
import ../share/dates
import ./account
import ./booking { Booking }
import ./mail_settings
import ./state { database, State }

data Notice { person_id: Text, subject: Text, text: Text }

Notice is Json { is_saved = true }

data Notices {}

Notices is jobs.Queue {
  name = "notices"
  Value = Notice
}

// One mail covers all the dates of a request.
pub fn tell_of_request(edit tx: Tx, made: [Booking]) {
  Booking { volunteer_id, job, .. } = made.first() else return
  text: Text = """
    {job.group} has asked for your help ({job.skill}) at {job.place}:

    {made.map(when).join("\n")}

    It fits your allowance, but you're free to decline. If you don't answer, it will expire.
    """
  Notices {}.add(edit tx, volunteer_id, Notice {
    person_id: volunteer_id,
    subject: "A group has asked for your help",
    text,
  })
}

pub fn tell_of_status(db: State, edit tx: Tx, booking: Booking) {
  Booking { volunteer_id, job, .. } = booking
  (person_id, subject) = match booking.status {
    :accepted => (job.organizer_id, "Your request has been accepted")
    :declined => (job.organizer_id, "Your request has been declined")
    :expired => (job.organizer_id, "Your request has expired")
    :dropped => (job.organizer_id, "Your volunteer has had to cancel")
    :withdrawn => (volunteer_id, "A group has canceled its request")
    :pending | :worked(_) => return
  }

  text: Text = "{subject}.\n\n{account.name_of(db, volunteer_id)} for {job.group} ({job.skill})\n{when(booking)}"
  Notices {}.add(edit tx, person_id, Notice { person_id, subject, text })
}

fn when(booking: Booking) -> Text { "{dates.long(booking.slot.date)}, {booking.slot.times()}" }

// Sends the notices until the server stops.
pub fn run() { Notices {}.run_calls(database, :one_peer, job => send(job)) }

fn send(job: jobs.Job<Notice>) {
  member = database.members().get(job.value.person_id) else return
  if member.disabled { return }

  address =
    smtp.Address.parse_international(member.name) else fail jobs.give_up(error.other("bad address"))
  mailer = mail_settings.mailer()
  message = smtp.Mail {
    sender: smtp.Mailbox { name: "Borrow a Volunteer", address: mailer.sender },
    to: [smtp.Mailbox { name: "", address }],
    subject: job.value.subject,
    text: "{job.value.text}\n\n{mail_settings.site_url()}\n",
  }

  with mail.Transport = mailer.relay {
    jobs.require_sent(mail.try_send(job.idempotency_key, message))
  }
}
