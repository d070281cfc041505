// What can be done about a call from its card.
import calls
import widgets/dialog
import widgets/toasts
import ../../share/weeks { Week }
import ../../src/quote_list { ListedQuote }
import ../../src/quotes
import ./words

pub view CallButtons(quote: ListedQuote, other_week: Week?, on.log) {
  live decision = calls.deciding_on(quote.version)
  live customer = quote.terms.customer

  fn move_to(week: Week) {
    change = "{@customer} to the week of {words.day(week)}"
    if await dialog.confirm(
      "Move {change}?",
      detail: "No days are held until they say yes.",
      accept: "Move quote",
    ) {
      await Server.quotes.move(@decision.seen, week)
      toasts.show("Moved {change}.", kind: :success)
    }
  }

  <div class="row">
    <button class="small" aria-label="Log call to {@customer}" on.click={on.log()}>
      "Log call"
    </button>
    if other_week is some(week) {
      <button class="small" on.click={await move_to(week)}>"Move to {words.day(week)}"</button>
    }
    <a class="button small ghost" href="/quotes/{quote.id}">"Log answer"</a>
  </div>
}
