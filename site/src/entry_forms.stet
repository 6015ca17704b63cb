// The forms that add an entry and edit one. A plain Dialog would lose the typing at a stray click.
import editing { Draft }
import text_search
import widgets/combobox
import widgets/dialog
import ../../share/hours
import ../../src/entries { OwnEntry }
import ../../src/entry { Offer }
import ../../src/skills

pub view NewEntryDialog(on.close) {
  var draft = Draft<Offer>.blank()

  <dialog.AlertDialog aria-label="New entry" on.close={on.close()}>
    <form
      edits={edit @draft}
      key={1}
      on.submit={
        _ = await Server.entries.add(form)
        on.close()
      }
    >
      <h2>"New entry"</h2>
      <OfferFields draft={edit @draft} on.cancel={on.close()}/>
    </form>
  </dialog.AlertDialog>
}

pub view EditEntryDialog(entry: OwnEntry, on.close) {
  var draft = Draft.of(entry.offer)

  <dialog.AlertDialog aria-label="Edit entry" on.close={on.close()}>
    <form
      edits={edit @draft}
      key={entry.id}
      on.submit={
        await Server.entries.update(entry.id, form)
        on.close()
      }
    >
      <h2>"Edit entry"</h2>
      <OfferFields draft={edit @draft} on.cancel={on.close()}/>
    </form>
  </dialog.AlertDialog>
}

view OfferFields(edit draft: Draft<Offer>, on.cancel) {
  live known = Server.skills.suggestions()
  live typed = @draft.skill.text()
  live matches = (@known else []).filter(skill => text_search.contains(skill, @typed))

  <label>
    "Skill"
    <combobox.Combobox
      text={@typed}
      options={@matches}
      placeholder="Pick a heading, or write your own"
      form-part={edit @draft.skill}
      on.input={editing.enter(edit @draft.skill, value)}
      on.pick={@draft.skill.set(value)}
    >
      view row(skill) { {skill} }
    </combobox.Combobox>
  </label>
  <div>
    <label>
      "What you offer" <textarea rows="3" value={edit @draft.description} required></textarea>
    </label>
    <small class="hint">"Every organizer can read this, so leave out your contact details."</small>
  </div>
  <label>
    "Travel time"
    <select value={edit @draft.travel}>
      for minutes in [0, 15, 30, 45, 60] {
        <option value={minutes}>{hours.travel_text(minutes)}</option>
      }
    </select>
  </label>
  <label>
    <input type="checkbox" role="switch" checked={edit @draft.is_listed}/>
    "List it in the directory"
  </label>
  <footer>
    <button type="button" on.click={on.cancel()}>"Cancel"</button>
    <button class="primary">"Save"</button>
  </footer>
}
