// Recording quotes.
import calls
import time { Date }
import server/backend { Tx, User }
import server/private_rows { Private }
import ../share/details { Details }
import ../share/terms { Terms }
import ../share/weeks
import ./history
import ./state { Quote, State }

// All that's typed into the form for a quote.
pub data Entry { terms: Terms, details: Details }

// Returns the new quote's id. It needn't fit, since a quote books nothing.
// allow(mass-assignment): an Entry has no estimator and no status.
export mutation add(user: User, edit db: State, edit tx: Tx, entry: Entry) -> Text {
  today = db.today(tx.now)
  check_week(entry.terms, today)
  check_expiry(entry.terms, today)

  id = tx.new_id()
  db.quotes.insert(id, Quote { estimator_id: user.id, terms: entry.terms })
  db.details.insert(id, Private(id, entry.details))
  history.add(edit db, edit tx, id, :recorded(entry.terms))
  id
}

fn check_week(terms: Terms, today: Date) {
  if not weeks.is_upcoming(terms.week, today) {
    fail calls.invalid("Choose this week, or one in the year ahead.", field: "terms.week")
  }
}

fn check_expiry(terms: Terms, today: Date) {
  if terms.expires < today {
    fail calls.invalid("That date has already passed.", field: "terms.expires")
  }
}
