// The buttons that lower what an appeal needs.
import widgets/dialog
import ../../src/appeals { AppealCard }
import ../../src/shortfalls { Need }
import ./dismiss_buttons { DismissPlaceButton }
import ./labels

pub view AppealButtons(appeal: AppealCard) {
  live job = labels.job(appeal.skill, appeal.slot.date)

  fn cancel() {
    is_sure = await dialog.confirm(
      "Cancel the appeal for {@job}?",
      detail: "Everyone who is waiting or has accepted will be told.",
      accept: "Cancel it",
      decline: "Go back",
      is_destructive: true,
    )
    if is_sure { await Server.appeals.cancel(appeal.id) }
  }

  if appeal.short > 0 {
    <DismissPlaceButton need={Need { id: appeal.id, needed: appeal.needed }} job={@job}/>
  }
  <button aria-label="Cancel the appeal for {@job}" on.click={await cancel()}>
    "Cancel appeal"
  </button>
}
