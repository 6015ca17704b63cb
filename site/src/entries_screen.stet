// What a volunteer offers.
import calls
import widgets/dialog
import ../../share/hours
import ../../src/entries { OwnEntry }
import ./entry_forms { EditEntryDialog, NewEntryDialog }
import ./layout { Shell }

view EntriesScreen() at "/entries" in Shell {
  live mine = await Server.entries.mine()
  var is_adding = false

  <title>"Your entries"</title>
  <main class="flow reading">
    <header>
      <hgroup>
        <h1>"Your entries"</h1>
        <p>"However many you have, they all draw on your one monthly allowance."</p>
      </hgroup>
      <button class="primary" on.click={@is_adding = true}>"Add an entry"</button>
    </header>
    if @mine.is_empty() {
      <p class="empty">
        "You aren't in the directory yet. Add something that you could help with."
      </p>
    }
    <ul class="list">
      for entry in @mine { <EntryRow entry={entry}/> }
    </ul>
    if @is_adding { <NewEntryDialog on.close={@is_adding = false}/> }
  </main>
}

view EntryRow(entry: OwnEntry) {
  live offer = entry.offer
  live decision = calls.deciding_on(entry)
  var is_editing = false

  fn remove() {
    question: Text = "Remove {@offer.skill}?"
    detail = "Requests that have already been made will stand."
    if await dialog.confirm(question, detail: detail, accept: "Remove", is_destructive: true) {
      await Server.entries.remove(@decision.seen)
    }
  }

  <li>
    <div>
      <h2>{@offer.skill}</h2>
      <p class="prose">{@offer.description}</p>
      <small>{hours.travel_text(@offer.travel)}</small>
    </div>
    if not @offer.is_listed { <span class="badge">"Not listed"</span> }
    <button aria-label="Edit {@offer.skill}" on.click={@is_editing = true}>"Edit"</button>
    <button class="ghost" aria-label="Remove {@offer.skill}" on.click={await remove()}>
      "Remove"
    </button>
    if @is_editing {
      <EditEntryDialog entry={entry} on.close={@is_editing = false}/>
    }
  </li>
}
