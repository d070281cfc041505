// Reading quotes, one by one or a page at a time.
import fields
import text_search
import time { Date }
import extra/data_table
import extra/data_table { Query }
import extra/text_order
import server/backend { Now, User }
import ../share/details { Details }
import ../share/reminders { Reminder }
import ../share/stages { Lock }
import ../share/terms { Standing, Terms }
import ../share/weeks { Week }
import ./access
import ./account
import ./state { Quote, State }
import ./versions { Version }

// A quote as one user sees it. `details` is none if it isn't theirs to work on.
pub data ListedQuote {
  key id: Text,
  version: Version,
  terms: Terms,
  standing: Standing,
  estimator: Text,
  is_mine: Bool,
  lock: Lock,
  reminder: Reminder?,
  details: Details?,
}

pub ListedQuote is fields.Fields

fn listed(db: State, user: User, today: Date, id: Str, quote: Quote) -> ListedQuote {
  ListedQuote {
    id,
    version: versions.version_of(db, user, today, id, quote),
    terms: quote.terms,
    standing: quote.standing(today),
    estimator: account.name_of(db, quote.estimator_id),
    is_mine: quote.estimator_id == user.id,
    lock: access.lock(user, quote, today),
    reminder: quote.reminder,
    details: access.details_of(db, user, id),
  }
}

// The one that expires soonest comes first.
pub fn in_week(db: State, user: User, today: Date, week: Week) -> List<ListedQuote> {
  claim is_whole_week(result, db, today, week)
  claim every shown in result { may_be_shown(shown, db, user) }

  access.quotes_in(db, user, week)
    .map(((id, quote)) => listed(db, user, today, id, quote))
    .sorted_by(quote => quote.terms.deadline())
}

// Each of the week's saved quotes is there once, in order of expiry, and no other is.
pub spec fn is_whole_week(quotes: [ListedQuote], db: State, today: Date, week: Week) -> Bool {
  (every shown in quotes {
    shown.terms.days_in(week) > 0 and is_as_saved(shown, db, today)
  })
    and (every id: Text {
      if db.quotes.row(id) is some(saved) and saved.terms.days_in(week) > 0 {
        quotes.any(shown => shown.id == id)
      }
    })
    and (every i in 0..quotes.size {
      every j in 0..i {
        quotes[j].id != quotes[i].id and quotes[j].terms.deadline() <= quotes[i].terms.deadline()
      }
    })
}

// An answer goes by the version that comes back, so that has to be the one for the terms shown.
pub spec fn is_as_saved(shown: ListedQuote, db: State, today: Date) -> Bool {
  db.quotes.row(shown.id) is some(saved)
    and shown.version.id == shown.id
    and shown.version.revision == saved.revision
    and shown.version.stage == saved.stage(today)
    and shown.terms == saved.terms
    and shown.standing == saved.standing(today)
    and shown.reminder == saved.reminder
}

pub spec fn may_be_shown(quote: ListedQuote, db: State, user: User) -> Bool {
  if access.is_hidden_from(user, db, quote.id) {
    quote.details is none and quote.version.price is none
  }
}

export query one(user: User, db: State, now: Now, id: Text) -> ListedQuote {
  claim succeeds == (db.quotes.row(id) is not none)
  claim if succeeds { result.id == id and is_as_saved(result, db, db.today(now)) }

  listed(db, user, db.today(now), id, access.quote(db, user, id))
}

export query page(
  user: User,
  db: State,
  now: Now,
  query: Query,
) -> data_table.ServerPage<ListedQuote> {
  today = db.today(now)
  var found = access.all_quotes(db, user).map(((id, quote)) => listed(db, user, today, id, quote))
  keep_matches(edit found, query)
  sort(edit found, query)
  query.page_of(found)
}

fn keep_matches(edit found: List<ListedQuote>, query: Query) {
  (words, standings) = (query.search_words(), query.filter_values("standing"))
  found.retain(quote => standings.is_empty() or standings.has(quote.standing.name))
  found.retain(quote => {
    text = "{quote.terms.customer} {quote.terms.job} {quote.estimator}"
    words.all(word => text_search.contains(text, word))
  })
}

// With no column chosen, the newest stay first.
fn sort(edit found: List<ListedQuote>, query: Query) {
  order = query.order("")
  match order.field {
    "customer" => text_order.sort_by(edit found, quote => quote.terms.customer)
    "estimator" => text_order.sort_by(edit found, quote => quote.estimator)
    "week" => found.sort_by(quote => quote.terms.week)
    "days" => found.sort_by(quote => quote.terms.total())
    "expires" => found.sort_by(quote => quote.terms.deadline())
    "price" => found.sort_by(quote => quote.details?.price?.units else -1)
    "standing" => found.sort_by(quote => Int(quote.standing))
    else => {}
  }

  if order.is_descending { found.reverse() }
}
