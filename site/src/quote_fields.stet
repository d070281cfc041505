// The fields of a quote's form.
import editing { Draft }
import time { Date }
import ../../share/terms { Terms }
import ../../share/weeks
import ../../share/weeks { Week }
import ../../src/office { Office }
import ../../src/quotes { Entry }
import ./layout { Field }
import ./words

pub view QuoteFields(edit entry: Draft<Entry>, current: Office, saved: Terms? = none) {
  <div class="columns">
    <div class="card stack wide">
      <hgroup><h2>"The job"</h2><p>"The whole team sees this."</p></hgroup>
      <Field label="Customer" value={edit @entry.terms.customer} required autocomplete="off"/>
      <Field
        label="Job"
        placeholder="Hall, stairs and landing"
        value={edit @entry.terms.job}
        required
      />
      <div class="field-row">
        <WeekField week={edit @entry.terms.week} today={current.today} saved={saved?.week}/>
        <Field
          label="Crew days needed"
          inputmode="numeric"
          value={edit @entry.terms.days}
          required
        />
        <Field label="Good through" type="date" value={edit @entry.terms.expires} required/>
      </div>
    </div>
    <div class="card stack">
      <hgroup>
        <h2>"Private details"</h2>
        <p>"Only the estimator and owners see these. All are optional."</p>
      </hgroup>
      <div class="field-row">
        <Field label="Phone" type="tel" value={edit @entry.details.phone} autocomplete="off"/>
        <Field
          label="Price ({current.settings.currency})"
          inputmode="decimal"
          value={edit @entry.details.price}
        />
      </div>
      <Field label="Email" type="email" value={edit @entry.details.email} autocomplete="off"/>
      <label>"Notes" <textarea value={edit @entry.details.notes}></textarea></label>
    </div>
  </div>
}

// An old quote's week is still offered, so that the rest of it can be corrected.
view WeekField(edit week: Draft<Week>, today: Date, saved: Week?) {
  <div class="field">
    <label>
      "Week wanted"
      <select value={edit @week} required>
        <option value="">"Choose a week"</option>
        if saved is some(past) and not weeks.is_upcoming(past, today) {
          <option value={past}>"{words.week_span(past)} (over)"</option>
        }
        for choice in weeks.upcoming(today) key choice {
          <option value={choice}>{words.week_span(choice)}</option>
        }
      </select>
    </label>
  </div>
}
