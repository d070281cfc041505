// The owner's settings for the whole company.
import editing { Draft }
import text_search
import widgets/combobox
import widgets/toasts
import ../../src/office
import ./layout { Field, Shell }

view SettingsScreen() at "/settings" in Shell {
  live current = await Server.office.current()
  live zones = await Server.office.time_zones()
  var draft = Draft.of(@current.settings)

  <title>"Settings"</title>
  <h1>"Settings"</h1>
  <form
    class="card settings"
    edits={edit @draft}
    key={1}
    on.submit={
      await Server.office.change_settings(form)
      toasts.show("The settings have been saved.", kind: :success)
    }
  >
    <Field
      label="A week is thin below (%)"
      hint="While less than this share of its crew days is booked, its quotes are suggested for chasing."
      inputmode="numeric"
      value={edit @draft.thin_below}
      required
    />
    <Field
      label="A week is dangerous above (%)"
      hint="That's the share of its crew days that it would need if everyone said yes."
      inputmode="numeric"
      value={edit @draft.danger_above}
      required
    />
    <ZoneField zone={edit @draft.time_zone} zones={@zones}/>
    <Field
      label="Currency"
      hint="Changing it doesn't convert any prices."
      value={edit @draft.currency}
      required
    />
    <button class="primary">"Save settings"</button>
  </form>
}

view ZoneField(edit zone: Draft<Text>, zones: [Text]) {
  live typed = @zone.text()
  live matches = zones.filter(name => text_search.contains(name, @typed.replace(" ", "_")))

  <label>
    "Time zone"
    <combobox.Combobox
      aria-label="Time zone"
      text={@typed}
      options={@matches[..min(50, @matches.size)]}
      on.input={@zone.set(value)}
      on.pick={@zone.set(value)}
    >
      view row(name) { {name} }
    </combobox.Combobox>
    <small>"Quotes expire at midnight here. Type the nearest large city."</small>
  </label>
}
