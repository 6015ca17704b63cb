// The mail that tells one side of a booking what the other has done. It never has contact details,
// which stay behind a sign-in.
import error
import json { Json }
import smtp
import server/jobs
import server/mail
import server/saved_state { Tx }
import ../share/dates
import ../share/slot { Slot }
import ./account
import ./appeal { Appeal }
import ./booking { Booking }
import ./mail_settings
import ./state { database, State }

// `organizer_id` says whose job it's about. It's blank in those that an earlier release queued.
pub data Notice { person_id: Text, organizer_id: Text = "", subject: Text, text: Text }

pub Notice is Json { is_saved = true }

data Notices {}

Notices is jobs.Queue {
  name = "notices"
  Value = Notice
}

const free_to_decline =
  "It fits your allowance, but you're free to decline. If you don't answer, it will expire."

// One mail covers all the dates of a request.
pub fn tell_of_request(edit db: State, edit tx: Tx, made: [Booking]) {
  Booking { volunteer_id, job, .. } = made.first() else return
  text: Text = """
    {job.group} has asked for your help ({job.skill}) at {job.place}:

    {made.map(it => when(it.slot)).join("\n")}

    {free_to_decline}
    """
  post(edit db, edit tx, Notice {
    person_id: volunteer_id,
    organizer_id: job.organizer_id,
    subject: "A group has asked for your help",
    text,
  })
}

pub fn tell_of_move(edit db: State, edit tx: Tx, was: Booking, slot: Slot) {
  Booking { volunteer_id, job, .. } = was
  text: Text = """
    Your job for {job.group} ({job.skill}) at {job.place} has moved, and needs a new answer.

    Old time: {when(was.slot)}
    New time: {when(slot)}

    {free_to_decline}
    """
  post(edit db, edit tx, Notice {
    person_id: volunteer_id,
    organizer_id: job.organizer_id,
    subject: "A job has moved",
    text,
  })
}

pub fn tell_of_status(edit db: State, edit tx: Tx, booking: Booking) {
  Booking { volunteer_id, job, .. } = booking
  (person_id, subject) = match booking.status {
    :accepted => (job.organizer_id, "Your request has been accepted")
    :declined => (job.organizer_id, "Your request has been declined")
    :expired => (job.organizer_id, "Your request has expired")
    :dropped => (job.organizer_id, "Your volunteer has had to cancel")
    :withdrawn => (volunteer_id, "A group has canceled its request")
    :pending | :worked(_) => return
  }

  text: Text = "{subject}.\n\n{account.name_of(db, volunteer_id)} for {job.group} ({job.skill})\n{when(booking.slot)}"
  post(edit db, edit tx, Notice { person_id, organizer_id: job.organizer_id, subject, text })
}

// This names nobody, and gives no reason.
pub fn tell_of_shortfall(edit db: State, edit tx: Tx, appeal: Appeal) {
  (job, slot) = (appeal.opening.job, appeal.opening.slot)
  subject: Text = "Your appeal is {appeal.short.with_noun("place", "places")} short"
  text: Text = "{subject}.\n\n{job.group} ({job.skill})\n{when(slot)}"
  organizer_id = job.organizer_id
  post(edit db, edit tx, Notice { person_id: organizer_id, organizer_id, subject, text })
}

fn when(slot: Slot) -> Text { "{dates.long(slot.date)}, {slot.times()}" }

// ## Sending them in order
// A queue retries its jobs in any order. So of a person's notices about one organizer's jobs, only
// the earliest is in the queue, and the rest wait in the outbox. Going by the organizer and not the
// booking also keeps the order between a cancellation and its cover, or a repeat and its dates.

fn post(edit db: State, edit tx: Tx, notice: Notice) {
  db.outbox.insert((notice.person_id, tx.new_id()), notice)
  queue_next(edit db, edit tx, notice.person_id)
}

fn queue_next(edit db: State, edit tx: Tx, person_id: Str) {
  // An earlier release queued notices under just the person's id, and those go first.
  if Notices {}.count_for(tx, person_id) > 0 { return }

  for (key, notice) in db.outbox.all().under(person_id).to_list() {
    owner: Text = "{person_id} {notice.organizer_id}"
    if Notices {}.count_for(tx, owner) == 0 {
      db.outbox.remove(key)
      Notices {}.add(edit tx, owner, notice)
    }
  }
}

// Sends the notices until the server stops.
pub fn run() {
  // allow(mass-assignment): Only this server adds to the queue.
  Notices {}.run(database, :one_peer, job => send_or_drop(job), finish)
}

fn finish(edit db: State, edit tx: Tx, notice: Notice, _outcome: ()) {
  queue_next(edit db, edit tx, notice.person_id)
}

// If the queue itself gave a notice up, it wouldn't call `finish`, and the next would be left
// waiting.
fn send_or_drop(job: jobs.Job<Notice>) {
  refusal = send(job) catch e {
    if not job.is_last_try { fail e }
    some(e)
  }

  if refusal is some(reason) {
    Log.line("notices: gave up on a mail to {job.value.person_id}: {reason}")
  }
}

// Fails if it's worth another try. If it can never be sent, this returns why.
fn send(job: jobs.Job<Notice>) -> error.Error? {
  member = try database.members().get(job.value.person_id)
  if member.disabled { return none }

  address = smtp.Address.parse_international(member.name) else return error.other("bad address")
  mailer = mail_settings.mailer()
  message = smtp.Mail {
    sender: smtp.Mailbox { name: "Borrow a Volunteer", address: mailer.sender },
    to: [smtp.Mailbox { name: "", address }],
    subject: job.value.subject,
    text: "{job.value.text}\n\n{mail_settings.site_url()}\n",
  }

  verdict = with mail.Transport = mailer.relay { mail.try_send(job.idempotency_key, message) }
  if verdict is :give_up(reason, _) { return reason }

  jobs.require_sent(verdict)
  none
}
