// The fields of a quote's form.
import editing { Draft }
import ../../share/details { Details }
import ../../share/load { Load }
import ../../share/terms { Share }
import ../../share/weeks { Week }
import ../../src/office { Office }
import ../../src/quotes { Entry }
import ./fit_preview { FitPreview }
import ./layout { Field }
import ./words

// `loads` leaves out the quote that's being edited.
pub view QuoteFields(
  edit entry: Draft<Entry>,
  current: Office,
  loads: [Load],
  saved_week: Week? = none,
) {
  <div class="columns">
    <div class="card stack">
      <hgroup><h2>"The job"</h2><p>"The whole team sees this."</p></hgroup>
      <Field label="Customer" value={edit @entry.terms.customer} required autocomplete="off"/>
      <Field
        label="Job"
        placeholder="Hall, stairs and landing"
        value={edit @entry.terms.job}
        required
      />
      <WeekField week={edit @entry.terms.week} loads={loads} saved={saved_week}/>
      <div class="field-row">
        <Field
          label="Crew days needed"
          inputmode="numeric"
          value={edit @entry.terms.days}
          required
        />
        <Field label="Good through" type="date" value={edit @entry.terms.expires} required/>
      </div>
      if @entry.terms.week.value() is some(week) and @entry.terms.days.value() is some(days) {
        <FitPreview shares={[Share { week, days }]} others={loads} today={current.today}/>
      }
    </div>
    <DetailFields details={edit @entry.details}>
      <Field
        label="Price ({current.settings.currency})"
        inputmode="decimal"
        value={edit @entry.details.price}
      />
    </DetailFields>
  </div>
}

// What an estimator may still correct once their job is finished.
pub view FinishedJobFields(edit entry: Draft<Entry>, saved: Entry) {
  // A job can finish while its form is open, and what was typed in the other fields would then get
  // every save refused.
  task put_back_the_rest {
    @entry.terms.set(saved.terms)
    @entry.details.price.set(saved.details.price)
  }

  <DetailFields details={edit @entry.details}></DetailFields>
}

// The children go beside the phone number.
view DetailFields(edit details: Draft<Details>, children: view()) {
  <div class="card stack">
    <hgroup>
      <h2>"Private details"</h2>
      <p>"Only the estimator and owners see these. All are optional."</p>
    </hgroup>
    <div class="field-row">
      <Field label="Phone" type="tel" value={edit @details.phone} autocomplete="off"/>
      children()
    </div>
    <Field label="Email" type="email" value={edit @details.email} autocomplete="off"/>
    <label>"Notes" <textarea value={edit @details.notes}></textarea></label>
  </div>
}

// An old quote's week is still offered, so that the rest of it can be corrected.
view WeekField(edit week: Draft<Week>, loads: [Load], saved: Week?) {
  <div class="field">
    <label>
      "Week wanted"
      <select value={edit @week} required>
        <option value="">"Choose a week"</option>
        if saved is some(past) and loads.all(load => load.week != past) {
          <option value={past}>"{words.week_span(past)} (over)"</option>
        }
        for load in loads {
          <option value={load.week}>"{words.week_span(load.week)} · {room(load)}"</option>
        }
      </select>
    </label>
  </div>
}

fn room(load: Load) -> Text {
  if load.crew_days is none { "not planned" } else { "{load.free()} free" }
}
