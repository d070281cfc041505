// What can be done about a call from its card.
import calls
import widgets/dialog
import widgets/toasts
import ../../share/reminders { Purpose }
import ../../share/weeks { Week }
import ../../src/follow_ups
import ../../src/quote_list { ListedQuote }
import ../../src/quotes
import ./words

pub view CallButtons(quote: ListedQuote, purpose: Purpose, other_week: Week?) {
  live decision = calls.deciding_on(quote.version)
  live customer = quote.terms.customer
  var is_logging = false

  fn move_to(week: Week) {
    change = "{@customer} to the week of {words.day(week)}"
    if await dialog.confirm(
      "Move {change}?",
      detail: "No days are held until they say yes.",
      accept: "Move quote",
    ) {
      await Server.quotes.move(@decision.seen, week)
      toasts.show("Moved {change}.", kind: :success)
    }
  }

  <div class="row">
    <button class="small" aria-label="Log call to {@customer}" on.click={@is_logging = true}>
      "Log call"
    </button>
    if other_week is some(week) {
      <button class="small" on.click={await move_to(week)}>"Move to {words.day(week)}"</button>
    }
    <a class="button small ghost" href="/quotes/{quote.id}">"Log answer"</a>
  </div>
  if @is_logging {
    <dialog.Dialog aria-label="Log call" on.close={@is_logging = false}>
      <form
        on.submit={
          await Server.follow_ups.log_call(@decision.seen, purpose, form)
          @is_logging = false
        }
      >
        <h2>"{purpose.done} {@customer}"</h2>
        <label>"What did they say?" <textarea name="note" autofocus></textarea></label>
        <footer>
          <button type="button" on.click={@is_logging = false}>"Cancel"</button>
          <button class="primary">"Save call"</button>
        </footer>
      </form>
    </dialog.Dialog>
  }
}
