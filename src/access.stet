// Who may see and change quotes. Queries and mutations get their rows from these functions, and
// don't test the user themselves. What's only for owners takes `Staff` instead.
import calls
import time { Date }
import server/backend { User }
import server/private_rows
import server/private_rows { Private }
import ../share/details { Details }
import ../share/stages { Lock }
import ../share/terms { Status, Terms }
import ../share/weeks { Week }
import ./roles { Role }
import ./state { Event, Quote, State }

pub fn may_work_on(user: User, saved: Quote) -> Bool {
  roles.is_owner(user.role) or saved.estimator_id == user.id
}

// ## What the whole team may see

pub fn quote(db: State, _user: User, id: Str) -> Quote {
  db.quotes.get(id) else fail calls.not_found("There's no such quote.")
}

// Every quote and its id, newest first.
pub fn all_quotes(db: State, _user: User) -> List<(Text, Quote)> {
  db.quotes.all().reversed().to_list()
}

// The quotes that have days in a week, and their ids, oldest first.
pub fn quotes_in(db: State, _user: User, week: Week) -> List<(Text, Quote)> {
  spec wanted = db.quotes.entries().filter(((_, saved)) => saved.terms.days_in(week) > 0)
  claim result == wanted

  found = db.quotes.all_with_key(it => it.week, week).to_list()
  prove every (id, saved) in found { db.quotes.row(id) == saved and saved.terms.days_in(week) > 0 }
  prove every id: Text {
    if db.quotes.row(id) is some(saved) and saved.terms.days_in(week) > 0 {
      found.any(row => row.0 == id)
    }
  }

  prove db.quotes.entries().strictly_sorted((a, b) => a.0 < b.0)
  proof same_members_sorted(found, wanted, (a, b) => a.0 < b.0)
  found
}

// ## What's only for a quote's estimator and the owners

pub fn quote_to_change(db: State, user: User, id: Str) -> Quote {
  saved = quote(db, user, id)
  if not may_work_on(user, saved) {
    fail calls.forbidden("Only this quote's estimator or an owner can do that.")
  }

  saved
}

// This tells the page what to offer. The checks above and below it do the refusing.
pub fn lock(user: User, saved: Quote, today: Date) -> Lock {
  if roles.is_owner(user.role) { return :open }
  if not may_work_on(user, saved) { return :not_theirs }
  match saved.stage(today) {
    :not_begun => :open
    :under_way(weeks_over) => :under_way(weeks_over)
    :finished(_) => :finished
  }
}

// A finished job's terms, price and answer are only for owners to change.
pub fn check_unfinished_or_owner(user: User, saved: Quote, today: Date) {
  claim succeeds == is_unfinished_or_owner(user, saved, today)

  if not roles.is_owner(user.role) and saved.is_finished(today) {
    fail calls.forbidden(
      "This job is finished, so only an owner can change its terms, price or answer."
    )
  }
}

pub spec fn is_unfinished_or_owner(user: User, saved: Quote, today: Date) -> Bool {
  user.role >= Role.owner.rank() or not saved.is_finished(today)
}

// Fails if it takes an owner to give a quote these terms and this status.
pub fn check_unlocked(user: User, saved: Quote, terms: Terms, status: Status, today: Date) {
  claim if succeeds { is_unfinished_or_owner(user, saved, today) }
  claim if succeeds and user.role < Role.owner.rank() and saved.status is :accepted {
    every week: Week {
      if time.days_between(week, today) >= 7 and saved.terms.days_in(week) > 0 {
        status is :accepted and terms.days_in(week) == saved.terms.days_in(week)
      }
    }
  }

  check_unfinished_or_owner(user, saved, today)
  if roles.is_owner(user.role) { return }

  stays_put = status is :accepted and terms.week == saved.terms.week
  for offset in 0..saved.weeks_over(today) {
    invariant offset == 0 or stays_put

    if not stays_put or terms.days_at(offset) != saved.terms.days_at(offset) {
      fail calls.forbidden(
        "This job is under way, so only an owner can move, cancel or reopen it, or change an ended week's days."
      )
    }
  }
}

pub fn details_of(db: State, user: User, id: Str) -> Details? {
  // Otherwise an answer's claims would hold if no price were ever found.
  claim (result is not none) == sees_details(user, db, id)

  stored = try db.details.get(id)
  copy try look_inside(db, user, stored)
}

// The newest comes first.
pub fn history_of(db: State, user: User, id: Str) -> List<Event> {
  claim if is_hidden_from(user, db, id) { result.is_empty() }

  lines = db.history.all().under(id).reversed().values()
  prove if is_hidden_from(user, db, id) {
    every line in lines { line.owner == id }
  }

  lines.filter_map(stored => some(copy try look_inside(db, user, stored)))
}

// A private row belongs to a quote, and so follows it when it's handed to someone else.
pub fn look_inside<T>(db: State, user: User, stored: Private<T>) -> read T? {
  from stored

  claim (result is not none) == is_open_to(user, db, stored.owner)

  if not may_work_on(user, try db.quotes.get(stored.owner)) { return none }
  stored.read(private_rows.read_as(stored.owner))
}

pub spec fn sees_details(user: User, db: State, id: Str) -> Bool {
  db.details.row(id) is some(row) and is_open_to(user, db, row.owner)
}

spec fn is_open_to(user: User, db: State, id: Str) -> Bool {
  db.quotes.row(id) is some(saved)
    and (saved.estimator_id == user.id or user.role >= Role.owner.rank())
}

// The last two conditions are always true, since rules.stet keeps each row with its own quote.
pub spec fn is_hidden_from(user: User, db: State, id: Str) -> Bool {
  user.role < Role.owner.rank()
    and db.quotes.row(id)?.estimator_id != user.id
    and (if db.details.row(id) is some(details) { details.owner == id })
    and every key: (Text, Text) {
      if db.history.row(key) is some(line) { line.owner == key.0 }
    }
}
