// Where the owner enters each week's crew days.
import editing { Draft }
import locale
import extra/data_table
import ../../src/crew { CrewWeek }
import ./layout { Shell }

view CrewScreen() at "/crew" in Shell {
  live crew_weeks = await Server.crew.list()
  live columns = [
    data_table.column("week", "Week", sortable: false),
    data_table.column("crew_days", "Crew days", sortable: false),
    data_table.column("booked", "Booked", sortable: false),
  ]
  live table = data_table.table(@crew_weeks, row => "{row.week}", @columns)

  <title>"Crew days"</title>
  <h1>"Crew days"</h1>
  <data_table.Table table={@table} label="Crew days by week">
    view cell(row, field) {
      match field {
        "crew_days" => <CrewDaysForm row={row}/>
        else => "{@table.cell_text(row, field)}"
      }
    }
  </data_table.Table>
  <data_table.Footer table={@table}/>
}

view CrewDaysForm(row: CrewWeek) {
  var draft = Draft.of(row.crew_days)
  live name = locale.date(row.week, :month_and_day)

  <form
    class="row"
    edits={edit @draft}
    key={row.week}
    on.submit={await Server.crew.set(row.week, form)}
  >
    <input aria-label="Crew days for {@name}" inputmode="numeric" value={edit @draft}/>
    <button aria-label="Save {@name}">"Save"</button>
  </form>
}
