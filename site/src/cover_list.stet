// The jobs that a volunteer has canceled and the appeals that are short, each with the people who
// could step in.
import time
import widgets/dialog
import ../../share/dates
import ../../share/hours
import ../../src/cover { CancellationCard, Candidate }
import ../../src/shortfalls { Need, Shortfall }
import ./appeal_buttons { DismissPlaceButton }
import ./presses

pub view CoverList(cancellations: [CancellationCard], shortfalls: [Shortfall]) {
  <section id="cover">
    <h2>
      if shortfalls.is_empty() {
        "Cancellations to cover"
      } else {
        "Cancellations and short places"
      }
    </h2>
    if cancellations.is_empty() and shortfalls.is_empty() {
      <p class="all-clear">"Nothing needs cover."</p>
    }
    for job in cancellations {
      <article>
        <h3>"{job.group} · {job.skill}"</h3>
        <p class="when">
          "{dates.long(job.slot.date)}, {job.slot.times()} · {job.place} · {job.canceled_by} canceled"
        </p>
        if job.waiting_for is some(name) {
          <p class="status warning">"Waiting for {name} to answer"</p>
        } else {
          <Candidates
            job_id={job.id}
            candidates={job.candidates}
            date={job.slot.date}
            on.ask={await Server.cover.ask(job.id, value)}
          />
          <DismissButton id={job.id} job="{job.skill} on {dates.short(job.slot.date)}"/>
        }
      </article>
    }
    for job in shortfalls { <ShortJob job={job}/> }
  </section>
}

view ShortJob(job: Shortfall) {
  live standing: Text = if job.short > 0 {
    "{job.short.with_noun("place", "places")} short"
  } else {
    "cover asked for"
  }

  <article>
    <h3>"{job.group} · {job.skill}"</h3>
    <p class="when">
      "{dates.long(job.slot.date)}, {job.slot.times()} · {job.place} · {@standing}"
    </p>
    for i, name in job.waiting_for key i {
      <p class="status warning">"Waiting for {name} to answer"</p>
    }
    if job.short > 0 {
      <Candidates
        job_id={job.id}
        candidates={job.candidates}
        date={job.slot.date}
        on.ask={await Server.shortfalls.ask(job.id, value)}
      />
      <DismissPlaceButton
        need={Need { id: job.id, needed: job.needed }}
        job="{job.skill} on {dates.short(job.slot.date)}"
      />
    }
  </article>
}

// `on.ask` is given an entry's id.
view Candidates(job_id: Text, candidates: [Candidate], date: time.Date, on.ask: Text) {
  if candidates.is_empty() {
    <p class="status danger">"Nobody else with this skill is free then"</p>
  }
  <ol>
    for candidate in candidates {
      <li>
        <span class="name">{candidate.name}</span>
        <small class="muted">"would have {hours.text(candidate.left_after)} left"</small>
        <button
          class="small"
          aria-label="Ask {candidate.name} to cover {dates.short(date)}"
          on.click={
            if presses.may_decide("ask {candidate.entry_id} {job_id}") {
              await on.ask(candidate.entry_id)
            }
          }
        >
          "Ask"
        </button>
      </li>
    }
  </ol>
}

pub view DismissButton(id: Text, job: Text) {
  fn dismiss() {
    if await dialog.confirm(
      "Stop looking for cover for {job}?",
      accept: "Stop looking",
      decline: "Go back",
    ) {
      await Server.cover.dismiss(id)
    }
  }

  <button class="link" aria-label="No cover needed for {job}" on.click={await dismiss()}>
    "No cover needed"
  </button>
}
