// The form that moves a job to another date or other times.
import calls { Seen }
import widgets/dialog
import widgets/toasts
import ../../share/dates
import ../../src/bookings { Card, Progress }
import ../../src/moves { NewTime }
import ./job_fields { WhenFields }

pub view MoveDialog(card: Card, seen: Seen<Progress>, on.close) {
  fn send(shown: Seen<Progress>, wanted: NewTime) {
    is_moved = await Server.moves.make(shown, wanted)
    if not is_moved {
      fail calls.invalid("{card.person} isn't available then, so the job stays as it was.")
    }

    toasts.show("The job has moved, and {card.person} has been asked again.", kind: :success)
    await on.close()
  }

  <dialog.AlertDialog aria-label="Move this job" on.close={on.close()}>
    <form on.submit={await send(seen, form)}>
      <hgroup>
        <h2>"Move this job"</h2>
        <p>"{card.person} · {card.skill} · {dates.long(card.slot.date)}, {card.slot.times()}"</p>
      </hgroup>
      <WhenFields date={card.slot.date} start={card.slot.start} end={card.slot.end}/>
      <p class="muted">
        "{card.person} will be asked again, and has up to three days to answer."
        " If they don't accept, the old time doesn't come back."
        " You'll have their contact details once they accept the new time."
        " A move uses one of your three tries a day at them."
      </p>
      <footer>
        <button type="button" on.click={on.close()}>"Go back"</button>
        <button class="primary">"Move it"</button>
      </footer>
    </form>
  </dialog.AlertDialog>
}
