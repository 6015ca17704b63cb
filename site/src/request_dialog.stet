// The form that asks for a volunteer. A plain Dialog would lose the typing at a stray click.
import calls
import time
import widgets/dialog
import widgets/toasts
import ../../share/dates
import ../../share/repeat { Repeat }
import ../../src/directory { Listing }
import ../../src/requests { Outcome, Request }
import ./job_fields { WhatFields, WhenFields }

pub view RequestDialog(listing: Listing, date: time.Date?, on.close) {
  fn send(request: Request) {
    outcome = await Server.requests.make(listing.id, listing.skill, request)
    if outcome.asked.is_empty() {
      fail calls.invalid("{listing.name} isn't available then. Try someone else, or another time.")
    }

    report(outcome, listing.name)
    await on.close()
  }

  <dialog.AlertDialog aria-label="Request {listing.name}" on.close={on.close()}>
    // allow(unchecked-edit): It only suggests the date that was searched for.
    <form on.submit={await send(form)}>
      <hgroup><h2>"Request {listing.name}"</h2><p>{listing.skill}</p></hgroup>
      <WhenFields date={date}/>
      <RepeatFields/>
      <WhatFields/>
      <p class="muted">
        "They have up to three days to answer."
        " You'll have their contact details from when they accept until a week after the job."
        " You can try each volunteer three times a day."
      </p>
      <footer>
        <button type="button" on.click={on.close()}>"Cancel"</button>
        <button class="primary">"Send request"</button>
      </footer>
    </form>
  </dialog.AlertDialog>
}

fn report(outcome: Outcome, name: Str) {
  if outcome.unavailable.is_empty() {
    toasts.show("Your request has gone to {name}.", kind: :success)
    return
  }

  // This stays until it's dismissed, since those dates still need someone.
  asked = outcome.asked.size.with_noun("date", "dates")
  missed = outcome.unavailable.map(dates.short).join(" or ")
  toasts.show(
    "{name} has been asked for {asked}, but isn't available on {missed}.",
    kind: :warning,
    duration: 0s,
  )
}

view RepeatFields() {
  var chosen = Repeat.once

  <div class="side-by-side">
    <label>
      "How often"
      <select name="repeat" value={edit @chosen}>
        for choice in Repeat.all { <option value={choice.name}>{choice.label}</option> }
      </select>
    </label>
    if @chosen is not :once {
      <label>
        "How many dates"
        <select name="date_count">
          for count in 2..=repeat.max_dates { <option value={count}>"{count} dates"</option> }
        </select>
      </label>
    }
  </div>
}
