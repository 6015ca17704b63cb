// A list of bookings, as one side of them sees it, with the buttons that the server allows.
import calls
import icons { Icon }
import time
import widgets/dialog
import ../../share/dates
import ../../share/hours
import ../../src/actions { Action, Side, Stage }
import ../../src/appeals { AppealCard }
import ../../src/bookings { Card, ContactDetails, Progress }
import ./appeal_buttons { AppealButtons }
import ./confirm_time_form { ConfirmTimeForm }
import ./cover_list { DismissButton }
import ./move_dialog { MoveDialog }
import ./presses

// This draws nothing if there are no cards.
pub view BookingList(title: Str, cards: [Card], side: Side, ...section) {
  if not cards.is_empty() {
    <section ...>
      <h2>{title}</h2>
      <ul class="bookings">
        for card in cards { <BookingRow card={card} side={side}/> }
      </ul>
    </section>
  }
}

view BookingRow(card: Card, side: Side) {
  <li class="booking {card.stage.name}" tabindex="-1">
    <Leaf date={card.slot.date} is_over={card.is_over}/>
    <div class="details">
      <h3>
        match side {
          :organizer => "{card.person} · {card.skill}"
          :volunteer => "{card.group} · {card.skill}"
        }
      </h3>
      <p class="when">"{card.slot.times()} · {card.place}"</p>
      if card.moved_from is some(was) {
        <p class="facts moved">"Moved from {dates.long(was.date)}, {was.times()}"</p>
      }
      <p class="prose">{card.duty}</p>
      <Standing card={card} side={side}/>
      if card.contact is some(contact) { <ContactLine name={card.person} contact={contact}/> }
    </div>
    <Buttons card={card}/>
  </li>
}

// Each appeal is one job, with those of `cards` that it asked beneath it. This draws nothing if
// there are no appeals.
pub view AppealList(title: Str, appeals: [AppealCard], cards: [Card], ...section) {
  if not appeals.is_empty() {
    <section ...>
      <h2>{title}</h2>
      <ul class="bookings">
        for appeal in appeals {
          <AppealRow appeal={appeal} asked={cards.filter(card => card.appeal_id == appeal.id)}/>
        }
      </ul>
    </section>
  }
}

view AppealRow(appeal: AppealCard, asked: [Card]) {
  <li class="booking" tabindex="-1">
    <Leaf date={appeal.slot.date} is_over={appeal.is_over}/>
    <div class="details">
      <h3>{appeal.skill}</h3>
      <p class="when">"{appeal.slot.times()} · {appeal.place}"</p>
      <p class="prose">{appeal.duty}</p>
      <p class="facts counts">
        if appeal.is_canceled {
          <span class="status">"Canceled"</span>
        } else {
          <span>"{appeal.needed} needed"</span>
          <span>"{appeal.accepted} accepted"</span>
          <span>"{appeal.waiting} waiting"</span>
          <span class.danger={appeal.short > 0}>"{appeal.short} short"</span>
        }
      </p>
    </div>
    <div class="row buttons">
      if appeal.is_open and appeal.needed > 0 { <AppealButtons appeal={appeal}/> }
    </div>
    <ul class="asked">
      for card in asked {
        <li class={card.stage.name} tabindex="-1">
          <div class="details">
            <p class="name">{card.person}</p>
            <Standing card={card} side={:organizer}/>
            if card.contact is some(contact) { <ContactLine name={card.person} contact={contact}/> }
          </div>
          <Buttons card={card}/>
        </li>
      }
    </ul>
  </li>
}

view Leaf(date: time.Date, is_over: Bool) {
  <time class="leaf" datetime="{date}">
    <span>{dates.weekday(date).title.first_bytes(3)}</span>
    <b>"{date.day}"</b>
    <span>{dates.month_name(date).first_bytes(3)}</span>
    if is_over { <span>"{date.year}"</span> }
  </time>
}

table stage_label(stage: Stage) -> Str {
  :pending   => "Waiting for an answer"
  :accepted  => "Accepted"
  :declined  => "Declined"
  :expired   => "Expired"
  :withdrawn => "Canceled by the group"
  :dropped   => "Canceled by the volunteer"
  :worked    => "Done"
}

view Standing(card: Card, side: Side) {
  <p class="facts standing">
    <span
      class="status"
      class.warning={card.stage is :pending}
      class.success={card.stage is :accepted | :worked}
    >
      {stage_label(card.stage)}
    </span>
    if card.stage is :pending {
      <span>"Expires {dates.long_with_time(card.expires.date, card.expires.time)}"</span>
    }
    if card.worked is some(minutes) { <span class="held">"Took {hours.text(minutes)}"</span> }
    if side is :volunteer and card.stage is :pending | :accepted {
      <span class="held">"Holds {hours.text(card.slot.minutes())}, travel included"</span>
    }
  </p>
}

view ContactLine(name: Str, contact: ContactDetails) {
  <p class="facts contact">
    <span>{name}</span>
    <a href="tel:{contact.phone}"><Icon name={icons.phone}/>{contact.phone}</a>
    <a href="mailto:{contact.email}"><Icon name={icons.mail}/>{contact.email}</a>
  </p>
}

table verb(choice: Action, stage: Stage) -> Str {
  :accept   | _        => "Accept"
  :decline  | _        => "Decline"
  :withdraw | :pending => "Withdraw"
  _         | _        => "Cancel"
}

view Buttons(card: Card) {
  live decision = calls.deciding_on(Progress { id: card.id, stage: card.stage, slot: card.slot })
  live who: Text = if card.appeal_id is none { "" } else { "{card.person} for " }
  live job: Text = "{@who}{card.skill} on {dates.short(card.slot.date)}"
  var is_moving = false

  // Only an acceptance can be taken back, so the others ask first.
  fn act(chosen: Action) {
    button: Text = "{chosen.name} {card.id}"
    if presses.is_stray(button) { return }

    word = verb(chosen, card.stage)
    if chosen is not :accept {
      effect = if card.appeal_id is none { "" } else { " Nobody will be asked in their place." }
      is_sure = await dialog.confirm(
        "{word} {@job}?",
        detail: "{card.person} will be told. You don't have to give a reason.{effect}",
        accept: "{word} it",
        decline: "Go back",
        is_destructive: true,
      )
      if not is_sure { return }
    }

    if presses.may_decide(button) { await Server.bookings.act(@decision.seen, chosen) }
  }

  <div class="row buttons">
    if card.may_confirm { <ConfirmTimeForm card={card}/> }
    if card.needs_cover {
      <DismissButton id={card.id} job={@job}/>
      <a class="button" href="/directory?date={card.slot.date}&search={card.skill}">
        "Find someone"
      </a>
    }
    if card.may_move {
      <button aria-label="Move {@job}" on.click={@is_moving = true}>"Move"</button>
    }
    for choice in card.actions {
      word = verb(choice, card.stage)
      <button
        class.primary={choice is :accept}
        aria-label="{word} {@job}"
        on.click={await act(choice)}
      >
        {word}
      </button>
    }
  </div>
  if @is_moving {
    <MoveDialog card={card} seen={@decision.seen} on.close={@is_moving = false}/>
  }
}
