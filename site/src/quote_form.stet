// The screens that record a quote and edit one.
import calls { Edit }
import editing { Draft }
import form_state
import router
import widgets/dialog
import ../../share/load { Load }
import ../../share/weeks { Week }
import ../../src/office { Office }
import ../../src/outlook
import ../../src/quote_list { ListedQuote }
import ../../src/quotes { AsShown, Entry }
import ./ended_weeks
import ./fit_preview
import ./form_days
import ./layout { Shell }
import ./locked_values { PutBackLocked }
import ./quote_fields { DetailFields, QuoteFields }
import ./words

// How long a new quote is good for, unless the estimator says otherwise.
const usual_days_to_answer = 14

view NewQuoteScreen(week: Week? = none) at "/quotes/new" in Shell {
  live current = await Server.office.current()
  live loads = await Server.outlook.loads()
  var draft = Draft<Entry>.blank().preset((edit new) => {
    if week is some(wanted) { new.terms.week.set(wanted) }
    if @current.today.plus_days(usual_days_to_answer) is some(day) { new.terms.expires.set(day) }
  })

  <title>"New quote"</title>
  <h1>"New quote"</h1>
  <form
    class="quote-form"
    edits={edit @draft}
    key={1}
    on.submit={
      id = await Server.quotes.add(form)
      router.push("/quotes/{id}")
    }
  >
    <QuoteFields entry={edit @draft} current={@current} loads={@loads}/>
    <footer>
      <button class="primary">"Record quote"</button>
      <button type="button" on.click={router.push("/quotes")}>"Cancel"</button>
    </footer>
  </form>
}

view EditQuoteScreen(id: Text) at "/quotes/{id}/edit" in Shell {
  live current = await Server.office.current()
  live loads = await Server.outlook.loads()
  live quote = await Server.quote_list.one(id)

  <title>"Edit quote"</title>
  <h1>"Edit quote"</h1>
  <Notice quote={@quote}/>
  if @quote.details is some(details) {
    <QuoteEditor
      quote={@quote}
      saved={Entry { terms: @quote.terms, details }}
      current={@current}
      loads={@loads.map(load => fit_preview.without(load, @quote))}
    />
  }
}

view Notice(quote: ListedQuote) {
  if words.lock_notice(quote) is some(notice) {
    <p class={if quote.lock is not :not_theirs { "alert primary" }}>
      {notice}
    </p>
  } else if quote.standing is :booked {
    <p class="alert primary">
      "This job is booked, so it can only be moved or resized to where it fits."
    </p>
  } else if quote.standing is :expired {
    <p class="alert warning">
      "This quote has expired. To renew it, give it a date and a week that haven't passed."
    </p>
  }
}

view QuoteEditor(quote: ListedQuote, saved: Entry, current: Office, loads: [Load]) {
  var draft = Draft.of(saved)
  live watch = form_days.watching(@draft, saved)

  // `change`, in src/quotes.stet, takes it from here.
  fn save(edited: Edit<Entry>) {
    typed = form_state.typed(edited).terms
    shown = AsShown {
      weeks_over: quote.version.stage.weeks_over(),
      untouched_days: if @watch.days is :edited { none } else { typed },
    }

    if ended_weeks.warning(quote, kept: typed) is some(detail) {
      goes_ahead = await dialog.confirm(
        "Take {quote.terms.customer} out of a week that has ended?",
        detail: detail,
        accept: "Change the job",
        decline: "Keep the booking",
        is_destructive: true,
      )
      if not goes_ahead { return }
    }

    await Server.quotes.change(quote.id, edited, shown)
    router.push("/quotes/{quote.id}")
  }

  // Stet stops a press that reads the form as an Edit, whatever someone else has changed. Days that
  // the form has followed are no reason to, so this reads a plain value and makes the Edit itself.
  fn save_unasked(entry: Entry) { await save(Edit.of(saved, entry)) }

  <form
    class="quote-form"
    edits={edit @draft}
    key={quote.id}
    on.submit={
      // allow(unchecked-edit): the server still gets an Edit, of the entry that the form followed.
      if @watch.days is :followed { await save_unasked(form) } else { await save(form) }
    }
  >
    <PutBackLocked entry={edit @draft} saved={saved} lock={quote.lock}/>
    if quote.lock is :finished {
      <DetailFields details={edit @draft.details}></DetailFields>
    } else {
      <QuoteFields entry={edit @draft} current={current} loads={loads} saved={quote}/>
    }
    <footer>
      <button class="primary">"Save quote"</button>
      <button type="button" on.click={router.push("/quotes/{quote.id}")}>"Cancel"</button>
    </footer>
  </form>
}
