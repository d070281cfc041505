// What the lists of calls have to hold, in terms of the saved rows. Only proofs use this, and it
// doesn't call the code that decides, so that one slip can't change both.
part of follow_ups

// It has every customer who needs this call, in order, and nobody else.
spec fn is_right_list(listed: [FollowUp], purpose: Purpose, db: State, today: Date) -> Bool {
  (every call in listed { is_right_call(call, purpose, db, today) })
    and (every week: Week {
      if weeks.is_in_year_ahead(week, today) { misses_nobody(listed, purpose, db, today, week) }
    })
    and is_in_order(listed)
}

// ## Who is listed

spec fn is_live(quote: Quote, today: Date) -> Bool {
  quote.status is :unanswered
    and today <= quote.terms.expires
    and today <= weeks.last_day(quote.terms.week)
}

// Calls only go by the weeks of the outlook.
spec fn planned(week: Week, db: State, today: Date) -> Capacity? {
  if weeks.is_in_year_ahead(week, today) { db.capacities.row(week) } else { none }
}

spec fn lacks_room(job: Terms, week: Week, db: State, today: Date) -> Bool {
  job.days_in(week) > 0
    and planned(week, db, today) is some(row)
    and row.booked + job.days_in(week) > row.crew_days
}

spec fn fits_everywhere(job: Terms, db: State, today: Date) -> Bool {
  every week: Week {
    if job.days_in(week) > 0 {
      planned(week, db, today) is some(row) and row.booked + job.days_in(week) <= row.crew_days
    }
  }
}

spec fn has_thin_week(job: Terms, db: State, today: Date) -> Bool {
  any week: Week {
    job.days_in(week) > 0
      and planned(week, db, today) is some(row)
      and row.booked * 100 < row.crew_days * db.settings.thin_below
  }
}

spec fn has_reason(job: Terms, purpose: Purpose, db: State, today: Date) -> Bool {
  match purpose {
    :chase => fits_everywhere(job, db, today) and has_thin_week(job, db, today)
    :warn => any week: Week { lacks_room(job, week, db, today) }
  }
}

spec fn needs_call(quote: Quote, purpose: Purpose, db: State, today: Date) -> Bool {
  is_live(quote, today) and has_reason(quote.terms, purpose, db, today)
}

// A chase names each of the job's weeks, and a warning those that lack room, with their figures.
spec fn names_right_weeks(
  named: [Need],
  job: Terms,
  purpose: Purpose,
  db: State,
  today: Date,
) -> Bool {
  (every need in named {
    need.days == job.days_in(need.load.week) and outlook.is_true_load(need.load, db, today)
  })
    and every week: Week {
      named.any(need => need.load.week == week)
        == if purpose is :chase { job.days_in(week) > 0 } else { lacks_room(job, week, db, today) }
    }
}

spec fn is_right_call(call: FollowUp, purpose: Purpose, db: State, today: Date) -> Bool {
  db.quotes.row(call.quote.id) is some(saved)
    and needs_call(saved, purpose, db, today)
    and quote_list.is_as_saved(call.quote, db, today)
    and names_right_weeks(call.needs, saved.terms, purpose, db, today)
    and call.is_done == has_been_told(saved, purpose, today)
}

// A warning lasts, and a chase lasts for the day of the call and the two after it.
spec fn has_been_told(quote: Quote, purpose: Purpose, today: Date) -> Bool {
  quote.reminder is some(told)
    and told.purpose == purpose
    and if purpose is :chase { time.days_between(told.day, today) <= 2 }
}

spec fn misses_nobody(
  listed: [FollowUp],
  purpose: Purpose,
  db: State,
  today: Date,
  week: Week,
) -> Bool {
  every id: Text {
    if db.quotes.row(id) is some(saved)
        and saved.terms.week == week
        and needs_call(saved, purpose, db, today) {
      listed.any(call => call.quote.id == id)
    }
  }
}

// A list as it is once the weeks in `loads` have been gone through.
spec fn covers_weeks(
  listed: [FollowUp],
  purpose: Purpose,
  db: State,
  today: Date,
  loads: [Load],
) -> Bool {
  (every call in listed { is_right_call(call, purpose, db, today) })
    and (every call in listed {
      loads.last() is some(last) and call.quote.terms.week <= last.week
    })
    and (every week_load in loads { misses_nobody(listed, purpose, db, today, week_load.week) })
    and is_soonest_first(listed)
}

// ## In what order

// Nobody comes twice, and the calls that are done come last.
spec fn is_in_order(listed: [FollowUp]) -> Bool {
  every i in 0..listed.size {
    every j in 0..i {
      listed[j].quote.id != listed[i].quote.id
        and if listed[j].is_done == listed[i].is_done {
          may_precede(listed[j], listed[i])
        } else {
          listed[i].is_done
        }
    }
  }
}

spec fn is_soonest_first(listed: [FollowUp]) -> Bool {
  every i in 0..listed.size {
    every j in 0..i {
      listed[j].quote.id != listed[i].quote.id and may_precede(listed[j], listed[i])
    }
  }
}

spec fn may_precede(call: FollowUp, later: FollowUp) -> Bool {
  (first, second) = (call.quote.terms, later.quote.terms)
  if first.week == second.week {
    first.deadline() <= second.deadline()
  } else {
    first.week < second.week
  }
}

// ## What's offered instead

spec fn offers_best_weeks(warnings: [FollowUp], loads: [Load], today: Date) -> Bool {
  every call in warnings {
    offers.is_right_offer(call.offer, loads, call.quote.terms, today)
  }
}

// ## What's private

spec fn hides_details(found: FollowUps, db: State, user: User) -> Bool {
  (every call in found.to_chase { quote_list.may_be_shown(call.quote, db, user) })
    and (every call in found.to_warn { quote_list.may_be_shown(call.quote, db, user) })
}
