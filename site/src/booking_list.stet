// A list of bookings, as one side of them sees it, with the buttons that the server allows.
import calls
import icons { Icon }
import time
import widgets/dialog
import ../../share/dates
import ../../share/hours
import ../../share/slot { Slot }
import ../../src/actions { Action, Side, Stage }
import ../../src/appeals { AppealCard }
import ../../src/bookings { Card, ContactDetails, Progress }
import ./appeal_buttons { AppealButtons }
import ./confirm_time_form { ConfirmTimeForm }
import ./dismiss_buttons { DismissCancellationButton }
import ./labels
import ./move_dialog { MoveDialog }
import ./presses

// This draws nothing if there are no cards.
pub view BookingList(title: Str, cards: [Card], side: Side, ...JobList) {
  if not cards.is_empty() {
    <JobList heading={title} ...>
      for card in cards { <BookingRow card={card} side={side}/> }
    </JobList>
  }
}

view BookingRow(card: Card, side: Side) {
  live other_side = if side is :organizer { card.person } else { card.group }

  <JobRow
    class={card.stage.name}
    heading="{@other_side} · {card.skill}"
    slot={card.slot}
    moved_from={card.moved_from}
    is_over={card.is_over}
    place={card.place}
    duty={card.duty}
  >
    view facts() { <StandingAndContact card={card} side={side}/> }
    <Buttons card={card}/>
  </JobRow>
}

// Each appeal is one job, with those of `cards` that it asked beneath it. This draws nothing if
// there are no appeals.
pub view AppealList(title: Str, appeals: [AppealCard], cards: [Card], ...JobList) {
  if not appeals.is_empty() {
    <JobList heading={title} ...>
      for appeal in appeals {
        <AppealRow appeal={appeal} asked={cards.filter(card => card.appeal_id == appeal.id)}/>
      }
    </JobList>
  }
}

view AppealRow(appeal: AppealCard, asked: [Card]) {
  <JobRow
    heading={appeal.skill}
    slot={appeal.slot}
    is_over={appeal.is_over}
    place={appeal.place}
    duty={appeal.duty}
  >
    view facts() { <Counts appeal={appeal}/> }
    <div class="row buttons">
      if appeal.is_open and appeal.needed > 0 { <AppealButtons appeal={appeal}/> }
    </div>
    <ul class="asked">
      for card in asked {
        <li class={card.stage.name} tabindex="-1">
          <div class="details">
            <p class="name">{card.person}</p>
            <StandingAndContact card={card} side={:organizer}/>
          </div>
          <Buttons card={card}/>
        </li>
      }
    </ul>
  </JobRow>
}

view Counts(appeal: AppealCard) {
  <p class="facts counts">
    if appeal.is_canceled {
      <span class="status">"Canceled"</span>
    } else {
      <span>"{appeal.needed} needed"</span>
      <span>"{appeal.accepted} accepted"</span>
      <span>"{appeal.waiting} waiting"</span>
      <span class.danger={appeal.short > 0}>"{appeal.short} short"</span>
    }
  </p>
}

// ## What both kinds of job share

view JobList(heading: Str, children: view(), ...section) {
  <section ...>
    <h2>{heading}</h2>
    <ul class="bookings">children()</ul>
  </section>
}

// `facts` goes under the duty, and `children` after all of the details.
view JobRow(
  heading: Str,
  slot: Slot,
  moved_from: Slot? = none,
  is_over: Bool,
  place: Str,
  duty: Str,
  facts: view(),
  children: view(),
  ...li,
) {
  <li class="booking" tabindex="-1" ...>
    <Leaf date={slot.date} is_over={is_over}/>
    <div class="details">
      <h3>{heading}</h3>
      <p class="when">"{slot.times()} · {place}"</p>
      if moved_from is some(was) {
        <p class="facts moved">"Moved from {dates.long(was.date)}, {was.times()}"</p>
      }
      <p class="prose">{duty}</p>
      facts()
    </div>
    children()
  </li>
}

view Leaf(date: time.Date, is_over: Bool) {
  <time class="leaf" datetime="{date}">
    <span>{dates.weekday(date).title.first_bytes(3)}</span>
    <b>"{date.day}"</b>
    <span>{dates.month_name(date).first_bytes(3)}</span>
    if is_over { <span>"{date.year}"</span> }
  </time>
}

table stage_label(stage: Stage) -> Str {
  :pending   => "Waiting for an answer"
  :accepted  => "Accepted"
  :declined  => "Declined"
  :expired   => "Expired"
  :withdrawn => "Canceled by the group"
  :dropped   => "Canceled by the volunteer"
  :worked    => "Done"
}

view StandingAndContact(card: Card, side: Side) {
  <p class="facts standing">
    <span
      class="status"
      class.warning={card.stage is :pending}
      class.success={card.stage is :accepted | :worked}
    >
      {stage_label(card.stage)}
    </span>
    if card.stage is :pending {
      <span>"Expires {dates.long_with_time(card.expires.date, card.expires.time)}"</span>
    }
    if card.worked is some(minutes) { <span class="held">"Took {hours.text(minutes)}"</span> }
    if side is :volunteer and card.stage is :pending | :accepted {
      <span class="held">"Holds {hours.text(card.slot.minutes())}, travel included"</span>
    }
  </p>
  if card.contact is some(contact) { <ContactLine name={card.person} contact={contact}/> }
}

view ContactLine(name: Str, contact: ContactDetails) {
  <p class="facts contact">
    <span>{name}</span>
    <a href="tel:{contact.phone}"><Icon name={icons.phone}/>{contact.phone}</a>
    <a href="mailto:{contact.email}"><Icon name={icons.mail}/>{contact.email}</a>
  </p>
}

table verb(choice: Action, stage: Stage) -> Str {
  :accept   | _        => "Accept"
  :decline  | _        => "Decline"
  :withdraw | :pending => "Withdraw"
  _         | _        => "Cancel"
}

view Buttons(card: Card) {
  live decision = calls.deciding_on(Progress { id: card.id, stage: card.stage, slot: card.slot })
  live who: Text = if card.appeal_id is none { "" } else { "{card.person} for " }
  live job: Text = "{@who}{labels.job(card.skill, card.slot.date)}"
  var is_moving = false

  // Only an acceptance can be taken back, so the others ask first.
  fn act(chosen: Action) {
    button: Text = "{chosen.name} {card.id}"

    // A stray press shouldn't even open the dialog. But it's the press in the dialog that decides
    // and moves the rows, so `may_decide` has to come after that, to note where it was.
    if presses.is_stray(button) { return }

    word = verb(chosen, card.stage)
    if chosen is not :accept {
      effect = if card.appeal_id is none { "" } else { " Nobody will be asked in their place." }
      is_sure = await dialog.confirm(
        "{word} {@job}?",
        detail: "{card.person} will be told. You don't have to give a reason.{effect}",
        accept: "{word} it",
        decline: "Go back",
        is_destructive: true,
      )
      if not is_sure { return }
    }

    if presses.may_decide(button) { await Server.bookings.act(@decision.seen, chosen) }
  }

  <div class="row buttons">
    if card.may_confirm { <ConfirmTimeForm card={card}/> }
    if card.needs_cover {
      <DismissCancellationButton id={card.id} job={@job}/>
      <a class="button" href="/directory?date={card.slot.date}&search={card.skill}">
        "Find someone"
      </a>
    }
    if card.may_move {
      <button aria-label="Move {@job}" on.click={@is_moving = true}>"Move"</button>
    }
    for choice in card.actions {
      word = verb(choice, card.stage)
      <button
        class.primary={choice is :accept}
        aria-label="{word} {@job}"
        on.click={await act(choice)}
      >
        {word}
      </button>
    }
  </div>
  if @is_moving {
    <MoveDialog card={card} seen={@decision.seen} on.close={@is_moving = false}/>
  }
}
