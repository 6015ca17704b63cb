// Where someone applies to organize for a group, and learns the answer.
import editing { Draft }
import widgets/toasts
import ../../src/organizer { Application }
import ../../src/organizers { Applicant }
import ./layout { Field, Shell }

view GroupScreen() at "/group" in Shell {
  live mine = await Server.organizers.mine()

  <title>"Your group"</title>
  <main class="flow narrow">
    <hgroup>
      <h1>"Which group do you organize for?"</h1>
      <p>"The coordinator checks each organizer before opening the directory to them."</p>
    </hgroup>
    if @mine is some(mine) {
      <Answer applicant={mine}/>
      <ChangeForm saved={mine.application}/>
    } else {
      <ApplicationForm/>
    }
  </main>
}

view ApplicationForm() {
  var draft = Draft<Application>.blank()

  <form class="card" edits={edit @draft} key={1} on.submit={await Server.organizers.apply(form)}>
    <GroupFields draft={edit @draft}/>
    <footer><button class="primary">"Apply"</button></footer>
  </form>
}

view ChangeForm(saved: Application) {
  var draft = Draft.of(saved)

  <form
    class="card"
    edits={edit @draft}
    key={1}
    on.submit={
      await Server.organizers.update(form)
      toasts.show("Your details have been saved.", kind: :success)
    }
  >
    <GroupFields draft={edit @draft}/>
    <footer><button class="primary">"Save"</button></footer>
  </form>
}

view GroupFields(edit draft: Draft<Application>) {
  <Field label="Group" value={edit @draft.group} required/>
  <Field
    label="Phone"
    hint="The volunteers that you ask will see this and your email address."
    type="tel"
    value={edit @draft.phone}
    required
  />
}

view Answer(applicant: Applicant) {
  match applicant.standing {
    :waiting => <p class="alert">"Your application is with the coordinator."</p>
    :approved => <p class="alert success">
      "You're approved. Naming another group would need a new approval."
    </p>
    :refused => <p class="alert warning">
      "You aren't approved. Please talk to the volunteer center."
    </p>
  }
}
