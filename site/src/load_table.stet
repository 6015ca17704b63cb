// Every volunteer's month, to sort and search.
import time { YearMonth }
import extra/data_table { DataTable }
import widgets/relative_time { RelativeTime }
import ../../share/hours
import ../../src/desk { Load }
import ./meter { Meter }

pub view LoadTable(loads: List<Load>, month: YearMonth) {
  live columns = [
    data_table.column("name", "Volunteer"),
    data_table.column("meter", "Worked, booked and asked for", has_data: false),
    data_table.column("left", "Hours left", searchable: false),
    data_table.column("tally.allowance", "Allowance", searchable: false),
    data_table.column("group_count", "Groups", searchable: false),
    data_table.column("last_asked", "Last asked", searchable: false),
  ]
  live table = data_table.table(loads, load => load.id, @columns, default_sort: "left")

  <DataTable table={@table} label="Volunteers">
    view cell(load, field) {
      match field {
        "name" => <a class="row-link name" href="/desk/{load.id}?month={month}">{load.name}</a>
        "meter" => <Meter tally={load.tally}/>
        "left" => "{load.tally.left_text()}"
        "tally.allowance" => "{hours.text(load.tally.allowance)}"
        "last_asked" => if load.last_asked is some(moment) {
          <RelativeTime at={moment} is_past={true}/>
        } else {
          "Never"
        }
        else => "{@table.cell_text(load, field)}"
      }
    }
  </DataTable>
}
