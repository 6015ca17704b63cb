// The coordinator's desk.
import time { YearMonth }
import widgets/tabs
import ../../src/cover
import ../../src/desk
import ../../src/organizers
import ../../src/sample
import ../../src/shortfalls
import ./desk_attention { Attention }
import ./layout { Shell }
import ./load_table { LoadTable }
import ./month_picker { MonthPicker }
import ./sample_switch { SampleSwitch }

table DeskTab | label: Str {
  attention   | "Needs attention"
  volunteers  | "All volunteers"
}

view DeskScreen(
  edit show: DeskTab = :attention,
  edit month: YearMonth? = none,
) at "/desk" in Shell {
  live overview = await Server.desk.overview(@month)
  live cancellations = await Server.cover.list()
  live short = await Server.shortfalls.list()
  live applicants = await Server.organizers.list()
  live has_sample = await Server.sample.is_loaded()

  <title>"Coordinator's desk"</title>
  <main class="flow">
    <header>
      <h1>"Coordinator's desk"</h1>
      <MonthPicker month={@overview.month} on.change={@month = value}/>
    </header>
    <tabs.Tabs
      id="desk"
      aria-label="Desk"
      items={DeskTab.all}
      selected={@show}
      on.select={@show = value}
    >
      view label(choice) { {choice.label} }
    </tabs.Tabs>
    <tabs.Panel id="desk">
      match @show {
        :attention => <Attention
          overview={@overview}
          applicants={@applicants}
          cancellations={@cancellations}
          shortfalls={@short}
        />
        :volunteers => <LoadTable loads={@overview.loads} month={@overview.month}/>
      }
    </tabs.Panel>
    <SampleSwitch is_loaded={@has_sample}/>
  </main>
}
