// Each week's booked work, and its load if every live quote were accepted.
import time { Date }
import server/backend { Now, User }
import ../share/load { Load }
import ../share/needs { Need, advice }
import ../share/terms { Terms }
import ../share/weeks
import ../share/weeks { Week }
import ./access
import ./booking
import ./quote_list { ListedQuote }
import ./state { Capacity, Quote, State }
import ./worth
import ./worth { Worth }

// This week and the rest of the year ahead.
export query loads(user: User, db: State, now: Now) -> List<Load> {
  claim succeeds and is_true_outlook(result, db, db.today(now))

  upcoming_loads(db, user, db.today(now))
}

pub data WeekPlan { load: Load, worth: Worth, quotes: List<ListedQuote> }

export query plan(user: User, db: State, now: Now, week: Week) -> WeekPlan {
  claim succeeds and result.load.week == week and is_true_load(result.load, db, db.today(now))

  claim succeeds
    and result.worth.week == week
    and worth.is_true_worth(result.worth, db, user, db.today(now))

  // The week's screen adds these up itself.
  claim succeeds and quote_list.is_whole_week(result.quotes, db, db.today(now), week)

  today = db.today(now)
  WeekPlan {
    load: saved_load(db, user, today, week),
    worth: worth.of_week(db, user, today, week),
    quotes: quote_list.in_week(db, user, today, week),
  }
}

pub fn upcoming_loads(db: State, user: User, today: Date) -> List<Load> {
  claim is_true_outlook(result, db, today)

  weeks.upcoming(today).map(week => saved_load(db, user, today, week))
}

fn saved_load(db: State, user: User, today: Date, week: Week) -> Load {
  claim result.week == week and is_true_load(result, db, today)

  quotes = access.quotes_in(db, user, week).map(((_, quote)) => copy quote)
  add_up(week, db.capacities.get(week), quotes, today)
}

fn add_up(week: Week, capacity: Capacity?, quotes: [Quote], today: Date) -> Load {
  claim result.quoted == quotes.sum(quote => days_still_quoted(quote, week, today))

  quoted =
    quotes.sum(quote => if quote.standing(today) is :live { quote.terms.days_in(week) } else { 0 })
  Load { week, crew_days: capacity?.crew_days, booked: capacity?.booked else 0, quoted }
}

// Each week of the year ahead comes once, in order, with its true load.
pub spec fn is_true_outlook(shown: [Load], db: State, today: Date) -> Bool {
  (every load in shown { is_true_load(load, db, today) })
    and (every week: Week {
      shown.any(load => load.week == week) == weeks.is_in_year_ahead(week, today)
    })
    and (every i in 0..shown.size {
      every j in 0..i { shown[j].week < shown[i].week }
    })
    and (every i in 1..shown.size { time.days_between(shown[i - 1].week, shown[i].week) == 7 })
}

// This goes through every saved quote, where the code asks an index for the week's.
pub spec fn is_true_load(load: Load, db: State, today: Date) -> Bool {
  capacity = db.capacities.row(load.week)
  quotes = db.quotes.entries().filter(((_, quote)) => quote.terms.days_in(load.week) > 0)
  load.crew_days == capacity?.crew_days
    and load.booked == (capacity?.booked else 0)
    and load.quoted == quotes.sum(((_, quote)) => days_still_quoted(quote, load.week, today))
}

// A quote that has been answered or has expired adds nothing. Any other adds its share of the week.
spec fn days_still_quoted(quote: Quote, week: Week, today: Date) -> Int {
  has_expired = quote.terms.expires < today or weeks.last_day(quote.terms.week) < today
  if quote.status is not :unanswered or has_expired { 0 } else { quote.terms.days_in(week) }
}

// A job's needs, given the outlook's loads.
pub fn needs_of(job: Terms, loads: [Load], db: State, today: Date) -> List<Need> {
  proved require is_true_outlook(loads, db, today)
  claim every need in result { need.days == job.days_in(need.load.week) }
  claim every need in result {
    if weeks.is_in_year_ahead(need.load.week, today) {
      is_true_load(need.load, db, today)
    } else {
      need.load.crew_days is none
    }
  }

  claim every week: Week {
    if job.days_in(week) > 0 { result.any(need => need.load.week == week) }
  }

  needs.of_job(loads, job)
}

// Nobody is chased for a yes that there's then no room for, or warned off a job that could be
// booked. Nothing calls this, which is only here to be proved.
pub fn advice_agrees_with_booking(db: State, user: User, quote: Quote, today: Date) -> Bool
    fails nothing {
  claim result

  wanted = needs_of(quote.terms, upcoming_loads(db, user, today), db, today)
  prove if wanted.all(need => need.fits()) { booking.has_room(db, quote.terms) }
  var has_room = true
  booking.check_room(db, quote.terms) catch _ { has_room = false }
  match advice(wanted, quote.standing(today), db.settings) {
    some(:chase) => has_room and today <= quote.terms.expires
    some(:warn) => not has_room
    none => true
  }
}
