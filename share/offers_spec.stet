// What an offer has to be. Only proofs use this, and it doesn't call the search that it checks.
part of offers

pub spec fn is_right_offer(offer: Offer, loads: [Load], job: Terms, today: Date) -> Bool {
  match offer {
    :other_week(first) => is_best_week(first, loads, job, today)
    :this_week => is_best_week(none, loads, job, today) and can_start_now(loads, job, today)
    :nothing => is_best_week(none, loads, job, today) and not can_start_now(loads, job, today)
  }
}

// If any week could be offered then one is, and no other is better.
spec fn is_best_week(found: Load?, loads: [Load], job: Terms, today: Date) -> Bool {
  offered = found else return every at in 0..loads.size { not can_offer(loads, at, job, today) }
  any chosen in 0..loads.size {
    loads[chosen] == offered
      and can_offer(loads, chosen, job, today)
      and every at in 0..loads.size {
        if can_offer(loads, at, job, today) { not is_better_week(loads, at, chosen, job) }
      }
  }
}

spec fn can_offer(loads: [Load], start: Int, job: Terms, today: Date) -> Bool {
  loads.get(start) is some(first)
    and first.week != job.week
    and today < first.week
    and would_fit(loads, start, job)
}

spec fn can_start_now(loads: [Load], job: Terms, today: Date) -> Bool {
  any at in 0..loads.size {
    0 <= time.days_between(loads[at].week, today) <= 6 and would_fit(loads, at, job)
  }
}

spec fn would_fit(loads: [Load], start: Int, job: Terms) -> Bool {
  every offset in 0..job.span() {
    loads.get(start + offset) is some(load)
      and if job.days_at(offset) > 0 {
        load.crew_days is some(crew) and load.booked + job.days_at(offset) <= crew
      }
  }
}

spec fn stays_safe(loads: [Load], start: Int, job: Terms) -> Bool {
  every offset in 0..job.span() {
    loads.get(start + offset) is some(load)
      and if job.days_at(offset) > 0 {
        load.crew_days is some(crew)
          and load.booked + load.quoted - job.days_in(load.week) + job.days_at(offset) <= crew
      }
  }
}

spec fn is_better_week(loads: [Load], start: Int, other: Int, job: Terms) -> Bool {
  require 0 <= start < loads.size and 0 <= other < loads.size

  is_safe = stays_safe(loads, start, job)
  if is_safe != stays_safe(loads, other, job) { return is_safe }
  gap = time.days_between(job.week, loads[start].week)
  other_gap = time.days_between(job.week, loads[other].week)
  if gap.abs() == other_gap.abs() { gap > other_gap } else { gap.abs() < other_gap.abs() }
}
