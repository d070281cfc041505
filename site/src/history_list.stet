// A quote's history.
import locale
import widgets/relative_time { RelativeTime }
import ../../share/deals { Deal }
import ../../share/details { Price }
import ../../share/happenings { Happening }
import ../../share/terms { Terms }
import ../../src/history { HistoryLine }
import ./words

pub view NoteForm(quote_id: Str) {
  <form
    class="row"
    on.submit={
      await Server.history.add_note(quote_id, form)
      form.reset()
    }
  >
    <div>
      <input
        name="note"
        aria-label="New note"
        placeholder="Left a message, sent color charts…"
        autocomplete="off"
      />
    </div>
    <button>"Add note"</button>
  </form>
}

pub view HistoryList(lines: [HistoryLine], currency: Str) {
  <ol class="list history">
    for i, line in lines key lines.size - i {
      <li>
        <div>
          <p>{describe(line.what)}</p>
          if line.what is :edited(was, now) { <Changes was={was} now={now} currency={currency}/> }
          if not line.note.is_blank() { <p class="note">{line.note}</p> }
          <small>"{line.author} · " <RelativeTime at={line.at} is_past={true}/></small>
        </div>
      </li>
    }
  </ol>
}

view Changes(was: Deal, now: Deal, currency: Str) {
  (before, after) = (was.terms, now.terms)
  is_one_week = before.span() == 1 and after.span() == 1

  if before.customer != after.customer {
    <Change label="Customer" was={before.customer} now={after.customer}/>
  }
  if before.job != after.job { <Change label="Job" was={before.job} now={after.job}/> }
  if before.week != after.week {
    <Change
      label={if is_one_week { "Week" } else { "First week" }}
      was={locale.date(before.week)}
      now={locale.date(after.week)}
    />
  }
  if is_one_week and before.days != after.days {
    <Change label="Crew days" was="{before.days}" now="{after.days}"/>
  } else if not is_one_week and before.shares() != after.shares() {
    <Change label="Crew days" was={words.pattern(before)} now={words.pattern(after)}/>
  }
  if before.expires != after.expires {
    <Change
      label="Good through"
      was={locale.date(before.expires)}
      now={locale.date(after.expires)}
    />
  }
  if was.price != now.price {
    <Change
      label="Price"
      was={exact_price(was.price, currency)}
      now={exact_price(now.price, currency)}
    />
  }
}

view Change(label: Str, was: Str, now: Str) {
  <p class="note change">"{label}: " <strong>{was}</strong> " to " <strong>{now}</strong></p>
}

// A currency with no cents would round, and two different prices could then read the same.
fn exact_price(price: Price?, currency: Str) -> Text {
  amount = price else return "no price"
  locale.money(amount, currency, decimals: if amount.units % 100 == 0 { none } else { 2 })
}

fn describe(what: Happening) -> Text {
  match what {
    :recorded(terms) => "Quoted {in_words(terms)}"
    :revised(terms) => "Edited. It's now {in_words(terms)}"
    :edited(_, _) => "Edited"
    :called(purpose) => purpose.done
    :noted => "Note"
    :details_edited => "Edited the private details"
    :handed_to(name) => "Handed to {name}"
    :answered(:accepted) => "They said yes"
    :answered(:declined) => "They said no"
    :answered(:canceled) => "Canceled"
    :answered(:unanswered) => "Reopened"
  }
}

fn in_words(terms: Terms) -> Text {
  "{words.work(terms)}, good through {words.day(terms.deadline())}"
}
