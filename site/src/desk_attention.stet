// What the coordinator should look at first.
import ../../share/dates
import ../../share/hours
import ../../share/name_order
import ../../src/cover { CancellationCard }
import ../../src/desk { Overview }
import ../../src/organizers { Applicant }
import ../../src/shortfalls { Shortfall }
import ./cover_list { CoverList }
import ./meter { Meter }
import ./organizer_list { OrganizerList }

pub view Attention(
  overview: Overview,
  applicants: [Applicant],
  cancellations: [CancellationCard],
  shortfalls: [Shortfall],
) {
  live waiting = applicants.filter(applicant => applicant.standing is :waiting)

  <div class="with-aside">
    <div class="sections">
      <NearlySpent overview={overview}/>
      <CoverList cancellations={cancellations} shortfalls={shortfalls}/>
      if not @waiting.is_empty() {
        <section><h2>"Organizers to approve"</h2><OrganizerList applicants={@waiting}/></section>
      }
    </div>
    <div class="sections"><ThinSkills overview={overview}/></div>
  </div>
}

view NearlySpent(overview: Overview) {
  live spent = overview.loads.filter(load => load.tally.is_nearly_spent())

  <section id="nearly-spent">
    <h2>"Nearly spent in {dates.month_name(overview.month.first_day())}"</h2>
    if @spent.is_empty() { <p class="all-clear">"Nobody is close to their limit."</p> }
    <ul class="list">
      for load in @spent {
        <li class="load">
          <div>
            <a class="name" href="/desk/{load.id}?month={overview.month}">{load.name}</a>
            <small>
              "{hours.text(load.tally.used())} of {hours.text(load.tally.allowance)}, for {load.group_count.with_noun("group", "groups")}"
            </small>
          </div>
          <Meter tally={load.tally}/>
          <b>{load.tally.left_text()}</b>
        </li>
      }
    </ul>
  </section>
}

view ThinSkills(overview: Overview) {
  live thin = overview.headings.filter(it => it.holders.size <= 1).sorted_by(it => it.holders.size)

  <section id="thin-skills">
    <h2>"Skills that rest on one person"</h2>
    if @thin.is_empty() {
      <p class="all-clear">"No skill depends on just one person."</p>
    }
    <ul class="list">
      for heading in @thin {
        people = if heading.holders.is_empty() { heading.without_hours } else { heading.holders }
        <li>
          <div>
            <span class="name">{heading.skill}</span>
            <small>
              for i, person in people.sorted_by(it => name_order.sort_key(it.name)) {
                if i > 0 { ", " }
                <a href="/desk/{person.id}?month={overview.month}">{person.name}</a>
              }
            </small>
          </div>
          if heading.holders.first() is some(holder) {
            if overview.loads.any(load => load.id == holder.id and load.tally.is_nearly_spent()) {
              <span class="badge primary">"Nearly spent"</span>
            }
          } else {
            <span class="badge danger">"Nobody is giving hours"</span>
          }
        </li>
      }
    </ul>
  </section>
}
