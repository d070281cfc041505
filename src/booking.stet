// Saves changes to quotes, and keeps each week's booked days in step with them.
import calls
import server/store
import ../share/terms { Terms }
import ../share/weeks
import ../share/weeks { Week }
import ./state { Capacity, Quote, State, has_gained }

// Fails if the quote is accepted and doesn't fit. A job's own days are freed first, so that it can
// be resized within a full week.
pub fn save(edit db: State, id: Str, quote: Quote) {
  claim if succeeds {
    state.is_in_step(old db, db, id) and db.quotes.row(id) is some(row) and identical(row, quote)
  }

  if db.quotes.get(id) is some(saved) and saved.status is :accepted {
    change_booked(edit db.capacities, saved.terms, :free)
  }

  if quote.status is :accepted {
    check_room(db, quote.terms)
    change_booked(edit db.capacities, quote.terms, :book)
  }

  db.quotes.put(id, quote)
}

// Fails unless the job fits, and names the earliest week that's in the way.
pub fn check_room(db: State, job: Terms) {
  // The rules would all hold if every job were refused, so this says exactly when one fits.
  claim succeeds == has_room(db, job)

  for share in job.shares() {
    capacity = db.capacities.get(share.week) else fail calls.invalid(
      "The week of {weeks.name(share.week)} has no crew days yet. The owner has to enter them first."
    )
    free = capacity.crew_days - capacity.booked
    if share.days > free {
      need =
        "{share.days.with_noun("crew day", "crew days")} in the week of {weeks.name(share.week)}"
      fail calls.invalid(
        "This job needs {need}, and that week has {free} free. Offer them another week."
      )
    }
  }
}

pub spec fn has_room(db: State, job: Terms) -> Bool {
  every week: Week {
    if job.days_in(week) > 0 {
      db.capacities.row(week) is some(row) and row.booked + job.days_in(week) <= row.crew_days
    }
  }
}

type Direction = book | free

fn Direction.signed(self, days: Int) -> Int {
  if self is :book { days } else { -days }
}

fn change_booked(edit capacities: store.Table<Week, Capacity>, job: Terms, direction: Direction) {
  claim every week: Week {
    has_gained(old capacities, capacities, week, direction.signed(job.days_in(week)))
  }

  shares = job.shares()
  for done, share in shares {
    invariant every week: Week {
      is_done = done == shares.size or week < shares[done].week
      has_gained(
        old capacities,
        capacities,
        week,
        if is_done { direction.signed(job.days_in(week)) } else { 0 },
      )
    }

    capacity = capacities.get(share.week) else panic("a booked job's weeks have crew days")
    capacities.put(share.week, Capacity {
      ..capacity,
      booked: capacity.booked + direction.signed(share.days),
    })
  }
}
