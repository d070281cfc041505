// What to offer a customer whose job doesn't fit the weeks that they want.
part offers_spec

import time { Date }
import ./load { Load }
import ./terms { Terms }
import ./weeks

// `:this_week` says that the whole job would fit if it started now, and that no later week has
// room.
pub type Offer = other_week(Load) | this_week | nothing

// `loads` are for weeks in a row, and count the live quote where it is now.
pub fn best(loads: [Load], job: Terms, today: Date) -> Offer {
  claim is_right_offer(result, loads, job, today)

  if other_week(loads, job, today) is some(first) { return :other_week(first) }
  if fits_this_week(loads, job, today) { :this_week } else { :nothing }
}

// The nearest first week that hasn't begun, and from which the job fits. One where all of its weeks
// stay safe even if everyone says yes comes first, and of two that are equally near, the later.
fn other_week(loads: [Load], job: Terms, today: Date) -> Load? {
  claim is_best_week(result, loads, job, today)

  starts = List
    .filled_by(loads.size, at => at)
    .filter(
      at => loads[at].week > today and loads[at].week != job.week and fits_from(loads, at, job)
    )
  chosen = try starts.min_by(at => {
    distance = time.days_between(job.week, loads[at].week)
    (not is_safe_from(loads, at, job), distance.abs(), -distance)
  })

  loads[chosen]
}

// This week has begun, but its free days can still be booked.
fn fits_this_week(loads: [Load], job: Terms, today: Date) -> Bool {
  claim result == can_start_now(loads, job, today)

  for at, load in loads {
    if load.week <= today and not weeks.has_ended(load.week, today) and fits_from(loads, at, job) {
      return true
    }
  }

  false
}

// A customer is turned away only if their job fits from no other week that's still to end.
pub proof fn room_is_never_denied(loads: [Load], job: Terms, today: Date, start: Int) {
  require loads.get(start) is some(first)
    and first.week != job.week
    and today <= weeks.last_day(first.week)
  require would_fit(loads, start, job)
  claim best(loads, job, today) is not :nothing
}

fn fits_from(loads: [Load], start: Int, job: Terms) -> Bool {
  claim result == would_fit(loads, start, job)

  for offset in 0..job.span() {
    load = loads.get(start + offset) else return false
    days = job.days_at(offset)
    if days > 0 and not load.has_room(days) { return false }
  }

  true
}

fn is_safe_from(loads: [Load], start: Int, job: Terms) -> Bool {
  claim result == stays_safe(loads, start, job)

  for offset in 0..job.span() {
    load = loads.get(start + offset) else return false
    (days, others) = (job.days_at(offset), load.quoted - job.days_in(load.week))
    if days > 0 and (load.crew_days is none or others + days > load.free()) { return false }
  }

  true
}
