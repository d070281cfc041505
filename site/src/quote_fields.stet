// The fields of a quote's form.
import editing { Draft }
import ../../share/load { Load }
import ../../share/weeks { Week }
import ../../src/office { Office }
import ../../src/quotes { Entry }
import ./fit_preview { FitPreview }
import ./layout { Field }
import ./words

// `loads` leaves out the quote that's being edited.
pub view QuoteFields(
  edit entry: Draft<Entry>,
  current: Office,
  loads: [Load],
  saved_week: Week? = none,
) {
  live chosen = loads.first_where(load => load.week == @entry.terms.week.value())

  <div class="columns">
    <div class="card stack">
      <hgroup><h2>"The job"</h2><p>"The whole team sees this."</p></hgroup>
      <Field label="Customer" value={edit @entry.terms.customer} required autocomplete="off"/>
      <Field
        label="Job"
        placeholder="Hall, stairs and landing"
        value={edit @entry.terms.job}
        required
      />
      <WeekField week={edit @entry.terms.week} loads={loads} saved={saved_week}/>
      <div class="field-row">
        <Field
          label="Crew days needed"
          inputmode="numeric"
          value={edit @entry.terms.days}
          required
        />
        <Field label="Good through" type="date" value={edit @entry.terms.expires} required/>
      </div>
      if @chosen is some(others) and @entry.terms.days.value() is some(days) {
        <FitPreview others={others} days={days}/>
      }
    </div>
    <div class="card stack">
      <hgroup>
        <h2>"Private details"</h2>
        <p>"Only the estimator and owners see these. All are optional."</p>
      </hgroup>
      <div class="field-row">
        <Field label="Phone" type="tel" value={edit @entry.details.phone} autocomplete="off"/>
        <Field
          label="Price ({current.settings.currency})"
          inputmode="decimal"
          value={edit @entry.details.price}
        />
      </div>
      <Field label="Email" type="email" value={edit @entry.details.email} autocomplete="off"/>
      <label>"Notes" <textarea value={edit @entry.details.notes}></textarea></label>
    </div>
  </div>
}

// An old quote's week is still offered, so that the rest of it can be corrected.
view WeekField(edit week: Draft<Week>, loads: [Load], saved: Week?) {
  <div class="field">
    <label>
      "Week wanted"
      <select value={edit @week} required>
        <option value="">"Choose a week"</option>
        if saved is some(past) and loads.all(load => load.week != past) {
          <option value={past}>"{words.week_span(past)} (over)"</option>
        }
        for load in loads {
          <option value={load.week}>"{words.week_span(load.week)} · {room(load)}"</option>
        }
      </select>
    </label>
  </div>
}

fn room(load: Load) -> Text {
  if load.crew_days is none { "not planned" } else { "{load.free()} free" }
}
