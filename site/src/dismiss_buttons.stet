// The buttons that stop a search for someone, on the desk and in an organizer's list.
import calls
import widgets/dialog
import ../../src/cover
import ../../src/shortfalls { Need }

pub view DismissCancellationButton(id: Text, job: Text) {
  <DismissButton
    class="cancellation"
    label="No cover needed"
    job={job}
    sought="cover"
    accept="Stop looking"
    on.dismiss={await Server.cover.dismiss(id)}
  />
}

pub view DismissPlaceButton(need: Need, job: Text) {
  live decision = calls.deciding_on(need)

  <DismissButton
    label="Dismiss a short place"
    job={job}
    sought="one of the people"
    accept="Need one fewer"
    on.dismiss={await Server.shortfalls.dismiss(@decision.seen)}
  />
}

view DismissButton(label: Text, job: Text, sought: Text, accept: Text, on.dismiss, ...button) {
  fn dismiss() {
    question: Text = "Stop looking for {sought} for {job}?"
    if await dialog.confirm(question, accept: accept, decline: "Go back") { await on.dismiss() }
  }

  <button class="link" aria-label="{label} for {job}" on.click={await dismiss()} ...>
    {label}
  </button>
}
