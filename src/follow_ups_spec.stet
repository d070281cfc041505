// What the lists of calls have to hold, in terms of the saved rows. Only proofs use this, and it
// doesn't call the code that decides, so that one slip can't change both.
part of follow_ups

// It has every customer who needs this call, in order, and nobody else.
spec fn is_right_list(listed: [FollowUp], purpose: Purpose, db: State, today: Date) -> Bool {
  (every call in listed { is_right_call(call, purpose, db, today) })
    and (every week: Week {
      if weeks.is_in_year_ahead(week, today) { misses_nobody(listed, purpose, db, today, week) }
    })
    and is_in_order(listed)
}

// ## Who is listed

spec fn is_live(quote: Quote, today: Date) -> Bool {
  quote.status is :unanswered
    and today <= quote.terms.expires
    and today <= weeks.last_day(quote.terms.week)
}

spec fn needs_call(quote: Quote, purpose: Purpose, db: State, today: Date) -> Bool {
  week = db.capacities.row(quote.terms.week) else return false
  fits = week.booked + quote.terms.days <= week.crew_days
  is_thin = week.booked * 100 < week.crew_days * db.settings.thin_below
  is_live(quote, today) and if purpose is :chase { fits and is_thin } else { not fits }
}

spec fn is_right_call(call: FollowUp, purpose: Purpose, db: State, today: Date) -> Bool {
  db.quotes.row(call.quote.id) is some(saved)
    and needs_call(saved, purpose, db, today)
    and quote_list.is_as_saved(call.quote, db, today)
    and call.load.week == saved.terms.week
    and outlook.is_true_load(call.load, db, today)
    and call.is_done == has_been_told(saved, purpose, today)
}

// A warning lasts, and a chase lasts for the day of the call and the two after it.
spec fn has_been_told(quote: Quote, purpose: Purpose, today: Date) -> Bool {
  quote.reminder is some(told)
    and told.purpose == purpose
    and if purpose is :chase { time.days_between(told.day, today) <= 2 }
}

spec fn misses_nobody(
  listed: [FollowUp],
  purpose: Purpose,
  db: State,
  today: Date,
  week: Week,
) -> Bool {
  every id: Text {
    if db.quotes.row(id) is some(saved)
        and saved.terms.week == week
        and needs_call(saved, purpose, db, today) {
      listed.any(call => call.quote.id == id)
    }
  }
}

// A list as it is once the weeks in `loads` have been gone through.
spec fn covers_weeks(
  listed: [FollowUp],
  purpose: Purpose,
  db: State,
  today: Date,
  loads: [Load],
) -> Bool {
  (every call in listed { is_right_call(call, purpose, db, today) })
    and (every call in listed { loads.last() is some(last) and call.load.week <= last.week })
    and (every week_load in loads { misses_nobody(listed, purpose, db, today, week_load.week) })
    and is_soonest_first(listed)
}

// ## In what order

// Nobody comes twice, and the calls that are done come last.
spec fn is_in_order(listed: [FollowUp]) -> Bool {
  every i in 0..listed.size {
    every j in 0..i {
      listed[j].quote.id != listed[i].quote.id
        and if listed[j].is_done == listed[i].is_done {
          may_precede(listed[j], listed[i])
        } else {
          listed[i].is_done
        }
    }
  }
}

spec fn is_soonest_first(listed: [FollowUp]) -> Bool {
  every i in 0..listed.size {
    every j in 0..i {
      listed[j].quote.id != listed[i].quote.id and may_precede(listed[j], listed[i])
    }
  }
}

spec fn may_precede(call: FollowUp, later: FollowUp) -> Bool {
  (first, second) = (call.quote.terms, later.quote.terms)
  if first.week == second.week {
    first.deadline() <= second.deadline()
  } else {
    first.week < second.week
  }
}

// ## What's offered instead

spec fn offers_best_weeks(warnings: [FollowUp], loads: [Load], today: Date) -> Bool {
  every call in warnings {
    load.is_best_offer(call.other_week, loads, call.quote.terms.week, call.quote.terms.days, today)
  }
}

// ## What's private

spec fn hides_details(found: FollowUps, db: State, user: User) -> Bool {
  (every call in found.to_chase { quote_list.may_be_shown(call.quote, db, user) })
    and (every call in found.to_warn { quote_list.may_be_shown(call.quote, db, user) })
}
