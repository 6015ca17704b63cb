// The jobs that a volunteer has canceled, each with the people who could take it over.
import widgets/dialog
import ../../share/dates
import ../../share/hours
import ../../src/cover { Cancellation }

pub view CoverList(cancellations: [Cancellation]) {
  <section id="cover">
    <h2>"Cancellations to cover"</h2>
    if cancellations.is_empty() { <p class="all-clear">"Nothing needs cover."</p> }
    for job in cancellations {
      <article>
        <h3>"{job.group} · {job.skill}"</h3>
        <p class="when">
          "{dates.long(job.slot.date)}, {job.slot.times()} · {job.place} · {job.canceled_by} canceled"
        </p>
        if job.waiting_for is some(name) {
          <p class="status warning">"Waiting for {name} to answer"</p>
        } else {
          <Candidates job={job}/>
          <DismissButton id={job.id} job="{job.skill} on {dates.short(job.slot.date)}"/>
        }
      </article>
    }
  </section>
}

view Candidates(job: Cancellation) {
  if job.candidates.is_empty() {
    <p class="status danger">"Nobody else with this skill is free then"</p>
  }
  <ol>
    for candidate in job.candidates {
      <li>
        <span class="name">{candidate.name}</span>
        <small class="muted">"would have {hours.text(candidate.left_after)} left"</small>
        <button
          class="small"
          aria-label="Ask {candidate.name} to cover {dates.short(job.slot.date)}"
          on.click={await Server.cover.ask(job.id, candidate.entry_id)}
        >
          "Ask"
        </button>
      </li>
    }
  </ol>
}

pub view DismissButton(id: Text, job: Text) {
  fn dismiss() {
    if await dialog.confirm(
      "Stop looking for cover for {job}?",
      accept: "Stop looking",
      decline: "Go back",
    ) {
      await Server.cover.dismiss(id)
    }
  }

  <button class="link" aria-label="No cover needed for {job}" on.click={await dismiss()}>
    "No cover needed"
  </button>
}
