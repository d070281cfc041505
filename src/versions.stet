// Noticing that a quote has changed since someone's screen showed it.
import calls { Seen }
import time { Date }
import server/backend { User }
import ../share/details { Price }
import ../share/stages { Stage }
import ./access
import ./state { Quote, State }

// A quote as it was when someone decided what to do with it. The price is private, so changing it
// leaves the revision alone. So does a booked week's ending, which an owner has to be warned of.
pub data Version { id: Text, revision: Int, price: Price?, stage: Stage }

pub fn version_of(db: State, user: User, today: Date, id: Str, quote: Quote) -> Version {
  Version {
    id,
    revision: quote.revision,
    price: access.details_of(db, user, id)?.price,
    stage: quote.stage(today),
  }
}

// Returns the quote, if it's the user's to change and is still as they saw it.
pub fn quote_as_seen(db: State, user: User, today: Date, seen: Seen<Version>) -> Quote {
  saved = access.quote_to_change(db, user, seen.value.id)
  seen.check_unchanged(version_of(db, user, today, seen.value.id, saved))
  saved
}
