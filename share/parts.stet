// How a job's price is spread over its weeks.
import time
import ./details { Price }
import ./terms { Terms }
import ./weeks { Week }

// The cents of a job's price that fall in a week.
pub fn in_week(job: Terms, price: Price, week: Week) -> Int {
  claim never panics
  claim 0 <= result <= price.units
  claim if job.days_in(week) == 0 { result == 0 }
  claim if time.days_between(job.week, week) != 7 * job.later_days.size {
    result == price.units * job.days_in(week) / (job.days + job.later_days.sum())
  }

  offset = time.days_between(job.week, week) / 7
  if offset == job.later_days.size {
    remainder(job, price)
  } else {
    rounded_down(job, price, offset)
  }
}

// Over the weeks of a job's run, no cent is lost or made up, whatever the price.
pub proof fn add_up_to_price(job: Terms, price: Price, run: [Week]) {
  require run.size == job.span()
  require every offset, week in run { time.days_between(job.week, week) == 7 * offset }
  claim range_list(0, run.size).sum(offset => in_week(job, price, run[offset])) == price.units

  last = job.later_days.size
  prove every offset in 0..last {
    in_week(job, price, run[offset]) == rounded_down(job, price, offset)
  }

  prove range_list(0, last).sum(offset => in_week(job, price, run[offset]))
    == range_list(0, last).sum(offset => rounded_down(job, price, offset))
  prove in_week(job, price, run[last]) == remainder(job, price)
}

// The largest price times a week's days doesn't fit in an Int.
fn rounded_down(job: Terms, price: Price, offset: Int) -> Int {
  claim 0 <= result <= price.units

  Int(i128(price.units) * job.days_at(offset) / job.total())
}

// What's left for the last week.
fn remainder(job: Terms, price: Price) -> Int {
  claim result
    == price.units
      - range_list(0, job.later_days.size).sum(offset => rounded_down(job, price, offset))
  claim 0 <= result <= price.units

  var left = price.units
  for done in 0..job.later_days.size {
    invariant left
      == price.units - range_list(0, done).sum(offset => rounded_down(job, price, offset))

    // What's left is at least the fair share of the days to come.
    invariant left <= price.units and left * job.total() >= price.units * days_from(job, done)

    left -= rounded_down(job, price, done)
  }

  left
}

spec fn days_from(job: Terms, offset: Int) -> Int {
  require 0 <= offset <= job.later_days.size

  if offset == 0 { job.total() } else { job.later_days[offset - 1..].sum(days => Int(days)) }
}
