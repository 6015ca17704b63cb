// Where someone signs up as a volunteer, and later changes their allowance or their phone number.
import editing { Draft }
import router
import ../../src/terms { Terms }
import ./layout { Field, Shell }

view TermsScreen() at "/volunteer" in Shell {
  live saved = await Server.terms.mine()

  <title>"Your allowance"</title>
  <main class="flow narrow">
    <hgroup>
      <h1>"How much time can you spare?"</h1>
      <p>
        "Once it's spoken for, groups can't ask for more, so you never have to be the one to say no."
      </p>
    </hgroup>
    if @saved is some(saved) { <ChangeForm saved={saved}/> } else { <SignUpForm/> }
  </main>
}

view SignUpForm() {
  var draft = Draft<Terms>.blank()

  <form
    class="card"
    edits={edit @draft}
    key={1}
    on.submit={
      await Server.terms.sign_up(form)
      router.push("/entries")
    }
  >
    <TermsFields draft={edit @draft}/>
    <footer><button class="primary">"Sign me up"</button></footer>
  </form>
}

view ChangeForm(saved: Terms) {
  var draft = Draft.of(saved)

  <form
    class="card"
    edits={edit @draft}
    key={1}
    on.submit={
      await Server.terms.update(form)
      router.push("/diary")
    }
  >
    <TermsFields draft={edit @draft}/>
    <p class="muted">"A change counts at once. Whatever is already booked stays booked."</p>
    <footer><button class="primary">"Save"</button></footer>
  </form>
}

view TermsFields(edit draft: Draft<Terms>) {
  <Field
    label="Hours a month"
    hint="For all groups together, travel included. You and the coordinator see this. Organizers are never shown it, but an organizer who keeps asking could work it out."
    inputmode="numeric"
    value={edit @draft.allowance}
    required
  />
  <Field
    label="Phone"
    hint="A group has this and your email address from when you accept its request until a week after the job."
    type="tel"
    autocomplete="tel"
    value={edit @draft.phone}
    required
  />
}
