// What each week's work is worth. A total would give a colleague's price away, so each user's
// counts only the jobs that they may work on.
import time { Date }
import server/backend { Now, User }
import ../share/details { Details, Price }
import ../share/parts
import ../share/weeks
import ../share/weeks { Week }
import ./access
import ./state
import ./state { Quote, State }

// Some jobs' parts of a week, and how many of those jobs have a price, have none, or have one that
// isn't the user's to know about. Two prices can add up to more cents than an Int holds.
pub data Tally { cents: i128 = 0, priced: Int = 0, unpriced: Int = 0, hidden: Int = 0 }

pub data Worth { key week: Week, booked: Tally, quoted: Tally }

// This week and the rest of the year ahead.
export query upcoming(user: User, db: State, now: Now) -> List<Worth> {
  claim succeeds and every worth in result { is_true_worth(worth, db, user, db.today(now)) }
  claim succeeds and result.map(worth => worth.week) == weeks.upcoming(db.today(now))

  today = db.today(now)
  weeks.upcoming(today).map(week => of_week(db, user, today, week))
}

pub fn of_week(db: State, user: User, today: Date, week: Week) -> Worth {
  claim result.week == week and is_true_worth(result, db, user, today)

  quotes = access.quotes_in(db, user, week)
  booked = quotes.filter(((_, quote)) => quote.standing(today) is :booked)
  quoted = quotes.filter(((_, quote)) => quote.standing(today) is :live)
  Worth { week, booked: add_up(booked, db, user, week), quoted: add_up(quoted, db, user, week) }
}

fn add_up(jobs: [(Text, Quote)], db: State, user: User, week: Week) -> Tally {
  claim is_tally_of(result, jobs, db, user, week)

  found = jobs.map(((id, job)) => part_of(access.details_of(db, user, id), job, week))
  priced = found.count(part => part.cents is not none)
  hidden = found.count(part => part.is_hidden)
  cents = found.sum(part => i128(part.cents else 0))
  Tally { cents, priced, unpriced: found.size - priced - hidden, hidden }
}

// All that a user may know of a job's part of a week.
data Part { is_hidden: Bool, cents: Int? }

fn part_of(details: Details?, job: Quote, week: Week) -> Part {
  cents = details?.price.map(price => parts.in_week(job.terms, price, week))
  Part { is_hidden: details is none, cents }
}

// ## What's proved

// Only a yes is booked, and only an unanswered quote that hasn't expired is quoted. So no job is
// both, and one that's expired, declined or canceled is neither.
pub spec fn is_true_worth(worth: Worth, db: State, user: User, today: Date) -> Bool {
  quotes = db.quotes.entries().filter(((_, quote)) => quote.terms.days_in(worth.week) > 0)
  accepted = quotes.filter(((_, quote)) => quote.status is :accepted)
  waiting = quotes.filter(((_, quote)) => {
    quote.status is :unanswered
      and today <= quote.terms.expires
      and today <= weeks.last_day(quote.terms.week)
  })

  is_tally_of(worth.booked, accepted, db, user, worth.week)
    and is_tally_of(worth.quoted, waiting, db, user, worth.week)
}

spec fn is_tally_of(
  tally: Tally,
  jobs: [(Text, Quote)],
  db: State,
  user: User,
  week: Week,
) -> Bool {
  tally.cents == jobs.sum(((id, job)) => {
    if price_for(db, user, id) is some(price) { parts.in_week(job.terms, price, week) } else { 0 }
  })
    and tally.priced == jobs.count(((id, _)) => price_for(db, user, id) is not none)
    and tally.hidden == jobs.count(((id, _)) => not access.sees_details(user, db, id))
    and tally.priced + tally.unpriced + tally.hidden == jobs.size
}

spec fn price_for(db: State, user: User, id: Str) -> Price? {
  if access.sees_details(user, db, id) { state.price_in(db.details.row(id)) } else { none }
}

// No week's worth tells apart two states in which the user may see the same details.
pub proof fn keeps_secrets(db: State, other: State, user: User, today: Date, week: Week) {
  require identical(db.quotes, other.quotes) and shows_same_details(db, other, user)
  claim of_week(db, user, today, week) == of_week(other, user, today, week)

  quotes = access.quotes_in(db, user, week)
  booked = quotes.filter(((_, quote)) => quote.standing(today) is :booked)
  quoted = quotes.filter(((_, quote)) => quote.standing(today) is :live)
  adds_up_alike(booked, db, other, user, week)
  adds_up_alike(quoted, db, other, user, week)
}

proof fn adds_up_alike(jobs: [(Text, Quote)], db: State, other: State, user: User, week: Week) {
  require shows_same_details(db, other, user)
  claim add_up(jobs, db, user, week) == add_up(jobs, other, user, week)

  prove jobs.map(((id, job)) => part_of(access.details_of(db, user, id), job, week))
    == jobs.map(((id, job)) => part_of(access.details_of(other, user, id), job, week))
}

pub spec fn shows_same_details(db: State, other: State, user: User) -> Bool {
  every id: Text {
    identical(access.details_of(db, user, id), access.details_of(other, user, id))
  }
}
