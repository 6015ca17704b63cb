// The coordinator's list of organizers, with the buttons that approve them.
import calls
import widgets/dialog
import ../../src/organizers { Applicant }
import ./presses

pub view OrganizerList(applicants: [Applicant]) {
  <ul class="list organizers">
    for applicant in applicants { <OrganizerRow applicant={applicant}/> }
  </ul>
}

view OrganizerRow(applicant: Applicant) {
  live decision = calls.deciding_on(applicant)
  live refusal = if applicant.standing is :approved { "Suspend" } else { "Refuse" }

  fn refuse() {
    detail =
      "They won't be able to read the directory, and any requests of theirs will be canceled."
    if await dialog.confirm(
      "{@refusal} {applicant.name}?",
      detail: detail,
      accept: @refusal,
      is_destructive: true,
    ) {
      await Server.organizers.decide(@decision.seen, :refused)
    }
  }

  <li>
    <div>
      {applicant.application.group}
      <small>"{applicant.name} · {applicant.email} · {applicant.application.phone}"</small>
    </div>
    if applicant.standing is :refused {
      <span class="badge">"Not approved"</span>
    } else {
      <button class="ghost" aria-label="{@refusal} {applicant.name}" on.click={await refuse()}>
        {@refusal}
      </button>
    }
    if applicant.standing is not :approved {
      <button
        aria-label="Approve {applicant.name}"
        on.click={
          if presses.may_decide("approve {applicant.id}") {
            await Server.organizers.decide(@decision.seen, :approved)
          }
        }
      >
        "Approve"
      </button>
    }
  </li>
}
