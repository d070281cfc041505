// Logging a call. The screen draws this, and not the call's card, since a colleague's yes can take
// that card away while the note is being typed.
import calls
import widgets/dialog
import ../../share/reminders { Purpose }
import ../../src/follow_ups
import ../../src/quote_list { ListedQuote }
import ./words

// `quote` is as it was when the dialog opened.
pub data CallMade { quote: ListedQuote, purpose: Purpose }

pub view CallDialog(call: CallMade, on.close) {
  live latest = Server.quote_list.one(call.quote.id)
  live quote = @latest else call.quote
  live decision = calls.deciding_on(@quote.version)

  <dialog.AlertDialog aria-label="Log call" on.close={on.close()}>
    <form
      key={call.quote.id}
      on.submit={
        await Server.follow_ups.log_call(@decision.seen, call.purpose, form)
        await on.close()
      }
    >
      <hgroup>
        <h2>"{call.purpose.done} {@quote.terms.customer}"</h2>
        <p>{words.work(@quote.terms)}</p>
      </hgroup>
      <label>"What did they say?" <textarea name="note" autofocus></textarea></label>
      <footer>
        <button type="button" on.click={on.close()}>"Cancel"</button>
        <button class="primary">"Save call"</button>
      </footer>
    </form>
  </dialog.AlertDialog>
}
