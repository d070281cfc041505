// The form for a quote.
import editing { Draft }
import router
import ../../share/weeks
import ../../share/weeks { Week }
import ../../src/office { Office }
import ../../src/quotes { Entry }
import ./layout { Field, Shell }
import ./words

// How long a new quote is good for, unless the estimator says otherwise.
const usual_days_to_answer = 14

view NewQuoteScreen(week: Week? = none) at "/quotes/new" in Shell {
  live current = await Server.office.current()
  var draft = Draft<Entry>.blank().preset((edit new) => {
    if week is some(wanted) { new.terms.week.set(wanted) }
    if @current.today.plus_days(usual_days_to_answer) is some(day) { new.terms.expires.set(day) }
  })

  <title>"New quote"</title>
  <h1>"New quote"</h1>
  <form
    edits={edit @draft}
    key={1}
    on.submit={
      id = await Server.quotes.add(form)
      router.push("/quotes/{id}")
    }
  >
    <QuoteFields entry={edit @draft} current={@current}/>
    <footer>
      <button class="primary">"Record quote"</button>
      <button type="button" on.click={router.push("/quotes")}>"Cancel"</button>
    </footer>
  </form>
}

view QuoteFields(edit entry: Draft<Entry>, current: Office) {
  <div class="columns">
    <div class="card stack wide">
      <hgroup><h2>"The job"</h2><p>"The whole team sees this."</p></hgroup>
      <Field label="Customer" value={edit @entry.terms.customer} required autocomplete="off"/>
      <Field
        label="Job"
        placeholder="Hall, stairs and landing"
        value={edit @entry.terms.job}
        required
      />
      <div class="field-row">
        <div class="field">
          <label>
            "Week wanted"
            <select value={edit @entry.terms.week} required>
              <option value="">"Choose a week"</option>
              for week in weeks.upcoming(current.today) key week {
                <option value={week}>{words.week_span(week)}</option>
              }
            </select>
          </label>
        </div>
        <Field
          label="Crew days needed"
          inputmode="numeric"
          value={edit @entry.terms.days}
          required
        />
        <Field label="Good through" type="date" value={edit @entry.terms.expires} required/>
      </div>
    </div>
    <div class="card stack">
      <hgroup>
        <h2>"Private details"</h2>
        <p>"Only the estimator and owners see these. All are optional."</p>
      </hgroup>
      <div class="field-row">
        <Field label="Phone" type="tel" value={edit @entry.details.phone} autocomplete="off"/>
        <Field
          label="Price ({current.settings.currency})"
          inputmode="decimal"
          value={edit @entry.details.price}
        />
      </div>
      <Field label="Email" type="email" value={edit @entry.details.email} autocomplete="off"/>
      <label>"Notes" <textarea value={edit @entry.details.notes}></textarea></label>
    </div>
  </div>
}
