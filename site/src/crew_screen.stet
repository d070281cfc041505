// Where the owner enters each week's crew days.
import editing { Draft }
import extra/data_table
import widgets/toasts
import ../../share/load { Load }
import ../../share/weeks { Week }
import ../../src/account
import ../../src/crew
import ../../src/outlook
import ./layout { Field, Shell }
import ./load_bar { LoadBar }
import ./words

view CrewScreen() at "/crew" in Shell {
  live me = await Server.account.me()
  live loads = await Server.outlook.loads()

  <title>"Crew days"</title>
  <hgroup>
    <h1>"Crew days"</h1>
    <p>"A crew day is one painter for one day, so three painters for five days make 15."</p>
  </hgroup>
  if @me.is_owner {
    <div class="columns">
      <FillForm choices={@loads.map(load => load.week)}/>
      <CrewTable loads={@loads}/>
    </div>
  } else {
    <p class="alert">"Only an owner can set crew days."</p>
  }
}

view CrewTable(loads: List<Load>) {
  live columns = [
    data_table.column("week", "Week", sortable: false),
    data_table.column("booked", "Booked", sortable: false),
    data_table.column("entry", "Crew days", cell_class: "wrap", has_data: false),
    data_table.column("load", "If everyone says yes", cell_class: "wide-only", has_data: false),
  ]
  live scale = load_bar.scale_for(loads)

  // A row that isn't drawn loses what's typed in it, so the whole year is on one page.
  live table = data_table.table(loads, load => "{load.week}", @columns, data_table.Query {
    page_size: loads.size,
  })

  <div class="stack wide">
    <data_table.Table table={@table} label="Crew days by week">
      view cell(load, field) {
        match field {
          "week" => <a href="/weeks/{load.week}">{words.day(load.week)}</a>
          "booked" => <span class="days-booked">"{load.booked}"</span>
          "load" => <div class="drawing"><LoadBar load={load} scale={@scale}/></div>
          else => <CrewDaysForm load={load}/>
        }
      }
    </data_table.Table>
  </div>
}

view CrewDaysForm(load: Load) {
  var draft = Draft.of(load.crew_days)
  live name = words.day(load.week)

  <form
    class="crew-days"
    edits={edit @draft}
    key={load.week}
    on.submit={await Server.crew.set(load.week, form)}
  >
    <input aria-label="Crew days for {@name}" inputmode="numeric" value={edit @draft}/>
    if @draft.value() != load.crew_days {
      <button class="small primary" aria-label="Save {@name}">"Save"</button>
    }
  </form>
}

view FillForm(choices: [Week]) {
  <form
    class="card"
    on.submit={
      // allow(unchecked-edit): this shows no saved value, and replaces one only when asked to.
      count = await Server.crew.fill(form)
      toasts.show(
        if count == 0 {
          "Those weeks have crew days already."
        } else {
          "Set {count.with_noun("week", "weeks")}."
        }
      )
    }
  >
    <h2>"Fill several weeks"</h2>
    <div class="field-row">
      <WeekSelect label="From" name="first" choices={choices} usual={choices[0]}/>
      <WeekSelect label="Through" name="last" choices={choices} usual={choices[12]}/>
    </div>
    <Field label="Crew days a week" name="crew_days" inputmode="numeric" required/>
    <label><input type="checkbox" name="replaces"/>"Replace what's already entered"</label>
    <button class="primary">"Fill weeks"</button>
  </form>
}

view WeekSelect(label: Str, name: Literal, choices: [Week], usual: Week) {
  <div class="field">
    <label>
      {label}
      <select name={name} value={usual}>
        for week in choices key week { <option value={week}>{words.week_span(week)}</option> }
      </select>
    </label>
  </div>
}
