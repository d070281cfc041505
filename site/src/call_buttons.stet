// What can be done about a call from its card.
import calls
import widgets/dialog
import widgets/toasts
import ../../share/offers { Offer }
import ../../share/weeks { Week }
import ../../src/quote_list { ListedQuote }
import ../../src/quotes
import ./words

pub view CallButtons(quote: ListedQuote, offer: Offer, on.log) {
  live decision = calls.deciding_on(quote.version)
  live customer = quote.terms.customer

  fn move_to(week: Week) {
    change = "{@customer} to the week of {words.day(week)}"
    if await dialog.confirm(
      "Move {change}?",
      detail: "No days are held until they say yes.",
      accept: "Move quote",
    ) {
      await Server.quotes.move(@decision.seen, week)
      toasts.show("Moved {change}.", kind: :success)
    }
  }

  <div class="row">
    <button class="small" aria-label="Log call to {@customer}" on.click={on.log()}>
      "Log call"
    </button>
    if offer is :other_week(other) {
      <button class="small" on.click={await move_to(other.week)}>
        "Move to {words.day(other.week)}"
      </button>
    }
    <a class="button small ghost" href="/quotes/{quote.id}">"Log answer"</a>
  </div>
}
