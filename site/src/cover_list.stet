// The jobs that a volunteer has canceled and the appeals that are short, each with the people who
// could step in.
import time
import ../../share/dates
import ../../share/hours
import ../../share/slot { Slot }
import ../../src/cover { CancellationCard, Candidate }
import ../../src/shortfalls { Need, Shortfall }
import ./dismiss_buttons { DismissCancellationButton, DismissPlaceButton }
import ./labels
import ./presses

pub view CoverList(cancellations: [CancellationCard], shortfalls: [Shortfall]) {
  <section id="cover">
    <h2>
      if shortfalls.is_empty() {
        "Cancellations to cover"
      } else {
        "Cancellations and short places"
      }
    </h2>
    if cancellations.is_empty() and shortfalls.is_empty() {
      <p class="all-clear">"Nothing needs cover."</p>
    }
    for job in cancellations { <CanceledJob job={job}/> }
    for job in shortfalls { <ShortJob job={job}/> }
  </section>
}

view CanceledJob(job: CancellationCard) {
  <JobToCover
    group={job.group}
    skill={job.skill}
    slot={job.slot}
    place={job.place}
    standing="{job.canceled_by} canceled"
  >
    if job.waiting_for is some(name) {
      <WaitingFor name={name}/>
    } else {
      <Candidates
        job_id={job.id}
        candidates={job.candidates}
        date={job.slot.date}
        on.ask={await Server.cover.ask(job.id, value)}
      />
      <DismissCancellationButton id={job.id} job={labels.job(job.skill, job.slot.date)}/>
    }
  </JobToCover>
}

view ShortJob(job: Shortfall) {
  live standing: Text = if job.short > 0 {
    "{job.short.with_noun("place", "places")} short"
  } else {
    "cover asked for"
  }

  <JobToCover
    group={job.group}
    skill={job.skill}
    slot={job.slot}
    place={job.place}
    standing={@standing}
  >
    for i, name in job.waiting_for key i { <WaitingFor name={name}/> }
    if job.short > 0 {
      <Candidates
        job_id={job.id}
        candidates={job.candidates}
        date={job.slot.date}
        on.ask={await Server.shortfalls.ask(job.id, value)}
      />
      <DismissPlaceButton
        need={Need { id: job.id, needed: job.needed }}
        job={labels.job(job.skill, job.slot.date)}
      />
    }
  </JobToCover>
}

view JobToCover(group: Str, skill: Str, slot: Slot, place: Str, standing: Str, children: view()) {
  <article>
    <h3>"{group} · {skill}"</h3>
    <p class="when">"{dates.long(slot.date)}, {slot.times()} · {place} · {standing}"</p>
    children()
  </article>
}

view WaitingFor(name: Str) { <p class="status warning">"Waiting for {name} to answer"</p> }

// `on.ask` is given an entry's id.
view Candidates(job_id: Text, candidates: [Candidate], date: time.Date, on.ask: Text) {
  if candidates.is_empty() {
    <p class="status danger">"Nobody else with this skill is free then"</p>
  }
  <ol>
    for candidate in candidates {
      <li>
        <span class="name">{candidate.name}</span>
        <small class="muted">"would have {hours.text(candidate.left_after)} left"</small>
        <button
          class="small"
          aria-label="Ask {candidate.name} to cover {dates.short(date)}"
          on.click={
            if presses.may_decide("ask {candidate.entry_id} {job_id}") {
              await on.ask(candidate.entry_id)
            }
          }
        >
          "Ask"
        </button>
      </li>
    }
  </ol>
}
