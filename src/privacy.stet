// Proves that these queries tell a colleague nothing about a quote's details or its history, even
// by an order, a count or a refusal. Nothing calls this code. `follow_ups.list` and
// `history.of_quote` have claims of their own.
import extra/data_table { Query }
import server/backend { Now, User }
import server/private_rows { Private }
import ../share/details { Details }
import ../share/weeks { Week }
import ./outlook
import ./quote_list
import ./roles { Role }
import ./state { Event, State }
import ./worth

// Other details for a quote, and a line of its history to add or replace.
pub data Secret { quote_id: Text, details: Details, line_id: Text, line: Event }

// Add a case for each new query that reads quotes.
pub type Question = one_quote(id: Text) | quote_page(Query) | loads | week_plan(Week) | worths

// Asks, changes the secret, and asks again.
pub fn keeps_secret(
  edit db: State,
  user: User,
  now: Now,
  question: Question,
  secret: Secret,
) -> ProofOnly<Bool> fails nothing {
  claim result by { cases question }

  id = secret.quote_id
  may_know = user.role >= Role.owner.rank() or db.quotes.get(id)?.estimator_id == user.id
  is_misfiled = db.details.get(id) is some(stored) and stored.owner != id  // rules.stet forbids it.
  if may_know or is_misfiled { return proof_only(true) }

  original = copy db
  db.details.put(id, Private(id, secret.details))
  db.history.put((id, secret.line_id), Private(id, secret.line))
  match question {
    :one_quote(asked) => is_same(original, db, state => quote_list.one(user, state, now, asked))
    :quote_page(query) => is_same(original, db, state => quote_list.page(user, state, now, query))
    :loads => is_same(original, db, state => outlook.loads(user, state, now))
    :week_plan(week) => has_same_plan(original, db, user, now, week)
    :worths => has_same_worths(original, db, user, now)
  }
}

// The two queries that add up prices take a few steps.
fn has_same_plan(
  original: State,
  changed: State,
  user: User,
  now: Now,
  week: Week,
) -> ProofOnly<Bool> {
  proved require looks_alike(original, changed, user)
  claim result

  today = original.today(now)
  prove changed.today(now) == today
  proof worth.keeps_secrets(original, changed, user, today, week)
  prove identical(
    quote_list.in_week(original, user, today, week),
    quote_list.in_week(changed, user, today, week),
  )
  is_same(original, changed, state => outlook.plan(user, state, now, week))
}

fn has_same_worths(original: State, changed: State, user: User, now: Now) -> ProofOnly<Bool> {
  proved require looks_alike(original, changed, user)
  claim result

  today = original.today(now)
  prove changed.today(now) == today
  prove every week: Week {
    if worth.of_week(original, user, today, week) returns before {
      if worth.of_week(changed, user, today, week) returns after { before == after }
    }
  } by {
    worth.keeps_secrets(original, changed, user, today, week)
  }

  is_same(original, changed, state => worth.upcoming(user, state, now))
}

spec fn looks_alike(original: State, changed: State, user: User) -> Bool {
  identical(original.quotes, changed.quotes)
    and identical(original.names, changed.names)
    and identical(original.settings, changed.settings)
    and identical(original.capacities, changed.capacities)
    and worth.shows_same_details(original, changed, user)
}

fn is_same<T, E>(original: State, changed: State, ask: fn(State) -> T fails E) -> ProofOnly<Bool> {
  before = outcome(() => ask(original))
  after = outcome(() => ask(changed))
  proof_only(identical(before, after))
}

type Outcome<T, E> = replied(T) | refused(E)

fn outcome<T, E>(ask: fn() -> T fails E) -> Outcome<T, E> {
  :replied(ask() catch refusal { return :refused(refusal) })
}
