// Saves changes to quotes, and keeps each week's booked days in step with them.
import calls
import ../share/terms { Terms }
import ./state { Capacity, Quote, State }

// Fails if the quote is accepted and doesn't fit. A job's own days are freed first, so that it can
// be resized within a full week.
pub fn save(edit db: State, id: Str, quote: Quote) {
  if db.quotes.get(id) is some(saved) and saved.status is :accepted {
    free_days(edit db, saved.terms)
  }

  if quote.status is :accepted { book_days(edit db, quote.terms) }
  db.quotes.put(id, quote)
}

// Returns the capacity of the job's week, or fails if the job doesn't fit there.
pub fn room_for(db: State, job: Terms) -> Capacity {
  // The rules would all hold if every job were refused, so this says exactly when one fits.
  claim succeeds
    == (db.capacities.row(job.week) is some(week) and week.booked + job.days <= week.crew_days)

  capacity = db.capacities.get(job.week)
    else fail calls.invalid("That week has no crew days yet. The owner has to enter them first.")
  free = capacity.crew_days - capacity.booked
  if job.days > free {
    fail calls.invalid(
      "This job needs {job.days.with_noun("crew day", "crew days")}, and that week has {free} free. Offer them another week."
    )
  }

  capacity
}

fn book_days(edit db: State, job: Terms) {
  capacity = room_for(db, job)
  db.capacities.put(job.week, Capacity { ..capacity, booked: capacity.booked + job.days })
}

fn free_days(edit db: State, job: Terms) {
  capacity = db.capacities.get(job.week) else panic("a booked job's week has crew days")
  db.capacities.put(job.week, Capacity { ..capacity, booked: capacity.booked - job.days })
}
