// How full a week is, and what to do about each of its quotes.
import fields
import time { Date }
import ./company { Settings }
import ./reminders { Purpose }
import ./terms { JobDays, Standing, Terms }
import ./weeks
import ./weeks { Week }

pub type CrewDays = Int where 0 <= it <= 999, "Enter a whole number of days, from 0 to 999."

// `crew_days` is none until the owner has entered them. `quoted` is what the live quotes need.
pub data Load { key week: Week, crew_days: CrewDays?, booked: Int, quoted: Int }

pub Load is fields.Fields

pub fn Load.free(self) -> Int { (@crew_days else 0) - @booked }

fn Load.has_room(self, days: JobDays) -> Bool { @crew_days is not none and days <= @free() }

// The days that the week needs if everyone says yes.
pub fn Load.possible(self) -> Int { @booked + @quoted }

// How many more days that is than the week has.
pub fn Load.excess(self) -> Int {
  claim if @crew_days is some(crew) and @booked + @quoted > crew {
    crew + result == @booked + @quoted
  } else {
    result == 0
  }

  if @crew_days is some(crew_days) { max(0, @possible() - crew_days) } else { 0 }
}

pub fn Load.is_thin(self, settings: Settings) -> Bool {
  @crew_days is some(crew_days) and @booked * 100 < crew_days * settings.thin_below
}

pub type Pressure = unplanned | safe | overpromised | dangerous

pub fn Load.pressure(self, settings: Settings) -> Pressure {
  // A week is never called safe if the yeses could outrun its crew.
  claim (result is :safe) == (@crew_days is some(days) and @booked + @quoted <= days)
  claim (result is :dangerous)
    == (@crew_days is some(days) and (@booked + @quoted) * 100 > days * settings.danger_above)
  claim (result is :unplanned) == (@crew_days is none)

  crew_days = @crew_days else return :unplanned
  if @possible() <= crew_days { return :safe }
  if @possible() * 100 > crew_days * settings.danger_above { :dangerous } else { :overpromised }
}

// Promising more work, or losing crew, never makes a week look better than it did.
pub proof fn more_work_never_hides_danger(was: Load, now: Load, settings: Settings) {
  require was.crew_days is some(had) and now.crew_days is some(has) and has <= had
  require now.booked + now.quoted >= was.booked + was.quoted
  claim if was.pressure(settings) is :dangerous { now.pressure(settings) is :dangerous }
  claim if now.pressure(settings) is :safe { was.pressure(settings) is :safe }
}

// The outlook counts the overpromised weeks by their excess, and badges them by their pressure.
// Whatever the settings, both raise the alarm for just the weeks that would let a customer down.
pub proof fn alarms_agree(load: Load, settings: Settings) {
  claim (load.pressure(settings) is :overpromised | :dangerous) == (load.excess() > 0)
}

// A week that's not among `loads` counts as unplanned.
pub fn of_week(loads: [Load], week: Week) -> Load {
  claim result.week == week and is_taken_from(result, loads)

  loads.first_where(load => load.week == week)
    else Load { week, crew_days: none, booked: 0, quoted: 0 }
}

spec fn is_taken_from(load: Load, loads: [Load]) -> Bool {
  loads.has(load) or (load.crew_days is none and loads.all(other => other.week != load.week))
}

// A job's share of one of its weeks, and how full that week is.
pub data Need { days: JobDays, load: Load }

pub fn Need.fits(self) -> Bool { @load.has_room(@days) }

// An unplanned week doesn't fit, but isn't short either.
pub fn Need.is_short(self) -> Bool { @load.crew_days is not none and not @fits() }

pub fn needs(loads: [Load], job: Terms) -> List<Need> {
  claim every need in result {
    need.days == job.days_in(need.load.week) and is_taken_from(need.load, loads)
  }

  claim every week: Week {
    if job.days_in(week) > 0 { result.any(need => need.load.week == week) }
  }

  job.shares().map(share => Need { days: share.days, load: of_week(loads, share.week) })
}

// Why to call a customer whose job has these needs, or none if there's no reason.
pub fn advice(wanted: [Need], standing: Standing, settings: Settings) -> Purpose? {
  claim (result is some(:chase))
    == (standing is :live
      and (every need in wanted {
        need.load.crew_days is some(crew) and need.load.booked + need.days <= crew
      })
      and (any need in wanted {
        need.load.crew_days is some(crew) and need.load.booked * 100 < crew * settings.thin_below
      }))

  claim (result is some(:warn))
    == (standing is :live and any need in wanted {
      need.load.crew_days is some(crew) and need.load.booked + need.days > crew
    })

  if standing is not :live { return none }
  if wanted.any(need => need.is_short()) { return :warn }
  if not wanted.all(need => need.fits()) { return none }
  if wanted.any(need => need.load.is_thin(settings)) { :chase } else { none }
}

// A chase names this many of the customers that it would squeeze out, and counts the rest.
pub const most_names = 5

// Whether booking `days` would leave no room for another job that fits now.
pub fn Load.squeezes_out(self, days: Int, other_days: Int) -> Bool {
  claim if @crew_days is some(crew) {
    result == (@booked + other_days <= crew and @booked + days + other_days > crew)
  }

  @free() - days < other_days <= @free()
}

// The nearest first week to offer a live quote instead. One where all of its weeks stay safe even
// if everyone says yes comes first, and of two that are equally near, the later. `loads` are for
// weeks in a row, and count the quote where it is now.
pub fn other_week(loads: [Load], job: Terms, today: Date) -> Load? {
  claim is_best_offer(result, loads, job, today)

  starts = List
    .filled_by(loads.size, at => at)
    .filter(
      at => loads[at].week > today and loads[at].week != job.week and fits_from(loads, at, job)
    )
  best = try starts.min_by(at => {
    distance = time.days_between(job.week, loads[at].week)
    (not is_safe_from(loads, at, job), distance.abs(), -distance)
  })

  loads[best]
}

// This week is never offered, since it has begun, but its free days can still be booked.
pub fn fits_this_week(loads: [Load], job: Terms, today: Date) -> Bool {
  claim result == can_start_now(loads, job, today)

  for at, load in loads {
    if load.week <= today and not weeks.has_ended(load.week, today) and fits_from(loads, at, job) {
      return true
    }
  }

  false
}

// A customer is turned away only if their job fits from no other week that's still to end.
pub proof fn room_is_never_denied(loads: [Load], job: Terms, today: Date, start: Int) {
  require loads.get(start) is some(first)
    and first.week != job.week
    and today <= weeks.last_day(first.week)
  require would_fit(loads, start, job)
  claim other_week(loads, job, today) is not none or fits_this_week(loads, job, today)
}

fn fits_from(loads: [Load], start: Int, job: Terms) -> Bool {
  claim result == would_fit(loads, start, job)

  for offset in 0..job.span() {
    load = loads.get(start + offset) else return false
    days = job.days_at(offset)
    if days > 0 and not load.has_room(days) { return false }
  }

  true
}

fn is_safe_from(loads: [Load], start: Int, job: Terms) -> Bool {
  claim result == stays_safe(loads, start, job)

  for offset in 0..job.span() {
    load = loads.get(start + offset) else return false
    (days, others) = (job.days_at(offset), load.quoted - job.days_in(load.week))
    if days > 0 and (load.crew_days is none or others + days > load.free()) { return false }
  }

  true
}

// If any week could be offered then one is, and no other is better.
pub spec fn is_best_offer(offer: Load?, loads: [Load], job: Terms, today: Date) -> Bool {
  offered = offer else return every at in 0..loads.size { not can_offer(loads, at, job, today) }
  any chosen in 0..loads.size {
    loads[chosen] == offered
      and can_offer(loads, chosen, job, today)
      and every at in 0..loads.size {
        if can_offer(loads, at, job, today) { not is_better_offer(loads, at, chosen, job) }
      }
  }
}

spec fn can_offer(loads: [Load], start: Int, job: Terms, today: Date) -> Bool {
  loads.get(start) is some(first)
    and first.week != job.week
    and today < first.week
    and would_fit(loads, start, job)
}

pub spec fn can_start_now(loads: [Load], job: Terms, today: Date) -> Bool {
  any at in 0..loads.size {
    0 <= time.days_between(loads[at].week, today) <= 6 and would_fit(loads, at, job)
  }
}

spec fn would_fit(loads: [Load], start: Int, job: Terms) -> Bool {
  every offset in 0..job.span() {
    loads.get(start + offset) is some(load)
      and if job.days_at(offset) > 0 {
        load.crew_days is some(crew) and load.booked + job.days_at(offset) <= crew
      }
  }
}

spec fn stays_safe(loads: [Load], start: Int, job: Terms) -> Bool {
  every offset in 0..job.span() {
    loads.get(start + offset) is some(load)
      and if job.days_at(offset) > 0 {
        load.crew_days is some(crew)
          and load.booked + load.quoted - job.days_in(load.week) + job.days_at(offset) <= crew
      }
  }
}

spec fn is_better_offer(loads: [Load], start: Int, other: Int, job: Terms) -> Bool {
  require 0 <= start < loads.size and 0 <= other < loads.size

  is_safe = stays_safe(loads, start, job)
  if is_safe != stays_safe(loads, other, job) { return is_safe }
  gap = time.days_between(job.week, loads[start].week)
  other_gap = time.days_between(job.week, loads[other].week)
  if gap.abs() == other_gap.abs() { gap > other_gap } else { gap.abs() < other_gap.abs() }
}
