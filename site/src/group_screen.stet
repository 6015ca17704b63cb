// Where someone applies to organize for a group, and learns the answer.
import widgets/toasts
import ../../src/organizers { Applicant }
import ./layout { Field, Shell }

view GroupScreen() at "/group" in Shell {
  live mine = await Server.organizers.mine()

  <title>"Your group"</title>
  <main class="flow narrow">
    <hgroup>
      <h1>"Which group do you organize for?"</h1>
      <p>"The coordinator checks each organizer before opening the directory to them."</p>
    </hgroup>
    if @mine is some(mine) { <Answer applicant={mine}/> }
    <form
      class="card"
      on.submit={
        await Server.organizers.apply(form)
        toasts.show("Your details have been saved.", kind: :success)
      }
    >
      <Field label="Group" name="group" value={@mine?.application.group} required/>
      <Field
        label="Phone"
        hint="The volunteers that you ask will see this and your email address."
        name="phone"
        type="tel"
        value={@mine?.application.phone}
        required
      />
      <footer>
        <button class="primary">
          if @mine is none { "Apply" } else { "Save" }
        </button>
      </footer>
    </form>
  </main>
}

view Answer(applicant: Applicant) {
  match applicant.standing {
    :waiting => <p class="alert">"Your application is with the coordinator."</p>
    :approved => <p class="alert success">
      "You're approved. Naming another group would need a new approval."
    </p>
    :refused => <p class="alert warning">
      "You aren't approved. Please talk to the volunteer center."
    </p>
  }
}
