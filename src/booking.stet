// Saves changes to quotes, and keeps each week's booked days in step with them.
import calls
import ../share/terms { Terms }
import ../share/weeks
import ../share/weeks { Week }
import ./state { Capacity, Quote, State }

// Fails if the quote is accepted and doesn't fit. A job's own days are freed first, so that it can
// be resized within a full week.
pub fn save(edit db: State, id: Str, quote: Quote) {
  if db.quotes.get(id) is some(saved) and saved.status is :accepted {
    free_days(edit db, saved.terms)
  }

  if quote.status is :accepted { book_days(edit db, quote.terms) }
  db.quotes.put(id, quote)
}

// Fails unless the job fits, and names the earliest week that's in the way.
pub fn check_room(db: State, job: Terms) {
  // The rules would all hold if every job were refused, so this says exactly when one fits.
  claim succeeds == has_room(db, job)

  for share in job.shares() {
    capacity = db.capacities.get(share.week) else fail calls.invalid(
      "The week of {weeks.name(share.week)} has no crew days yet. The owner has to enter them first."
    )
    free = capacity.crew_days - capacity.booked
    if share.days > free {
      need =
        "{share.days.with_noun("crew day", "crew days")} in the week of {weeks.name(share.week)}"
      fail calls.invalid(
        "This job needs {need}, and that week has {free} free. Offer them another week."
      )
    }
  }
}

pub spec fn has_room(db: State, job: Terms) -> Bool {
  every week: Week {
    if job.days_in(week) > 0 {
      db.capacities.row(week) is some(row) and row.booked + job.days_in(week) <= row.crew_days
    }
  }
}

fn book_days(edit db: State, job: Terms) {
  check_room(db, job)
  for share in job.shares() { add_booked(edit db, share.week, share.days) }
}

fn free_days(edit db: State, job: Terms) {
  for share in job.shares() { add_booked(edit db, share.week, -share.days) }
}

fn add_booked(edit db: State, week: Week, days: Int) {
  capacity = db.capacities.get(week) else panic("a booked job's weeks have crew days")
  db.capacities.put(week, Capacity { ..capacity, booked: capacity.booked + days })
}
