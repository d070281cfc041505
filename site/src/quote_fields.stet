// The fields of a quote's form.
import editing { Draft }
import ../../share/details { Details }
import ../../share/load { Load }
import ../../src/office { Office }
import ../../src/quote_list { ListedQuote }
import ../../src/quotes { Entry }
import ./layout { Field }
import ./schedule_fields { ScheduleFields }

// `loads` leaves out the quote that's being edited.
pub view QuoteFields(
  edit entry: Draft<Entry>,
  current: Office,
  loads: [Load],
  saved: read ListedQuote? = none,
) {
  <div class="columns">
    <div class="card stack">
      <hgroup><h2>"The job"</h2><p>"The whole team sees this."</p></hgroup>
      <Field label="Customer" value={edit @entry.terms.customer} required autocomplete="off"/>
      <Field
        label="Job"
        placeholder="Hall, stairs and landing"
        value={edit @entry.terms.job}
        required
      />
      <ScheduleFields terms={edit @entry.terms} loads={loads} today={current.today} saved={saved}/>
    </div>
    <DetailFields details={edit @entry.details}>
      <Field
        label="Price ({current.settings.currency})"
        inputmode="decimal"
        value={edit @entry.details.price}
      />
    </DetailFields>
  </div>
}

// What an estimator can still correct once their job is finished. The children go beside the phone
// number.
pub view DetailFields(edit details: Draft<Details>, children: view()) {
  <div class="card stack">
    <hgroup>
      <h2>"Private details"</h2>
      <p>"Only the estimator and owners see these. All are optional."</p>
    </hgroup>
    <div class="field-row">
      <Field label="Phone" type="tel" value={edit @details.phone} autocomplete="off"/>
      children()
    </div>
    <Field label="Email" type="email" value={edit @details.email} autocomplete="off"/>
    <label>"Notes" <textarea value={edit @details.notes}></textarea></label>
  </div>
}
