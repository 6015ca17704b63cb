// The coordinator's buttons for the made-up town.
import widgets/dialog
import ../../src/sample

pub view SampleSwitch(is_loaded: Bool) {
  fn remove() {
    detail = "Real people stay, but any requests that they've made of made-up people will end."
    if await dialog.confirm("Remove the sample town?", detail: detail, accept: "Remove it") {
      await Server.sample.remove()
    }
  }

  <aside class="card row">
    if is_loaded {
      <p class="muted">
        "The sample town is loaded. You can answer for its people from their diaries."
      </p>
      <button class="end" on.click={await remove()}>"Remove the sample town"</button>
    } else {
      <p class="muted">"To see how it all works, fill the directory with made-up people."</p>
      <button class="end" on.click={await Server.sample.load()}>"Load the sample town"</button>
    }
  </aside>
}
