// The form that asks for whoever's turn it is under a heading.
import time
import widgets/dialog
import widgets/toasts
import ../../share/headcount
import ../../src/appeals { AppealCard, NewAppeal }
import ./job_fields { WhatFields, WhenFields }

pub view AppealDialog(heading: Text, date: time.Date?, on.close) {
  fn send(wanted: NewAppeal) {
    report(await Server.appeals.make(heading, wanted))
    await on.close()
  }

  <dialog.AlertDialog aria-label="Ask whoever's turn it is" on.close={on.close()}>
    // allow(unchecked-edit): It only suggests the date that was searched for.
    <form on.submit={await send(form)}>
      <hgroup><h2>"Ask whoever's turn it is"</h2><p>{heading}</p></hgroup>
      <WhenFields date={date}/>
      <div class="side-by-side">
        <label>
          "How many people"
          <select name="needed">
            for count in 1..=headcount.max_people {
              <option value={count}>{count.with_noun("person", "people")}</option>
            }
          </select>
        </label>
      </div>
      <WhatFields/>
      <p class="muted">
        "The least recently asked who can do it are asked first, and have up to a day to answer."
        " If one can't come, the next is asked for you."
        " Everyone who is tried uses one of your three tries a day at them."
        " You'll have their contact details from when they accept until a week after the job."
      </p>
      <footer>
        <button type="button" on.click={on.close()}>"Cancel"</button>
        <button class="primary">"Send appeal"</button>
      </footer>
    </form>
  </dialog.AlertDialog>
}

fn report(made: AppealCard) {
  asked: Text = if made.waiting == 0 {
    "Your appeal found nobody to ask"
  } else {
    "Your appeal has gone to {made.waiting.with_noun("person", "people")}"
  }

  if made.short == 0 {
    toasts.show("{asked}.", kind: :success)
    return
  }

  // This stays until it's dismissed, since those places still need someone.
  toasts.show(
    "{asked}. It's {made.short.with_noun("place", "places")} short, which the coordinator will see.",
    kind: :warning,
    duration: 0s,
  )
}
