// The form in which a volunteer says how long a job really took.
import ../../share/hours
import ../../src/bookings { Card }
import ./labels
import ./presses

pub view ConfirmTimeForm(card: Card) {
  live job = labels.job(card.skill, card.slot.date)
  live longest = min(24 * 60, card.slot.minutes() + 8 * 60)

  // allow(unchecked-edit): It suggests the time that was held, and is only ever saved once.
  <form
    class="row"
    on.submit={
      if presses.may_decide("confirm {card.id}") {
        await Server.bookings.confirm_time(card.id, form)
      }
    }
  >
    <select name="minutes" aria-label="Time for {@job}" value="{card.slot.minutes()}">
      <option value="0">"It didn't happen"</option>
      for quarter in 1..=@longest / hours.step {
        <option value={quarter * hours.step}>
          "{hours.text(quarter * hours.step)} with travel"
        </option>
      }
    </select>
    <button aria-label="Confirm {@job}">"Confirm"</button>
  </form>
}
