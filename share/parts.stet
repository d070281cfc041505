// How a job's price is spread over its weeks.
import time
import ./details { Price }
import ./terms { Terms }
import ./weeks
import ./weeks { Week }

// The cents of a job's price that fall in a week.
pub fn in_week(job: Terms, price: Price, week: Week) -> Int {
  offset = time.days_between(job.week, week) / 7
  last = job.later_days.size
  if offset != last { return rounded_down(job, price, offset) }
  var left = price.units
  for earlier in 0..last { left -= rounded_down(job, price, earlier) }
  left
}

// The largest price times a week's days doesn't fit in an Int.
fn rounded_down(job: Terms, price: Price, offset: Int) -> Int {
  Int(i128(price.units) * job.days_at(offset) / job.total())
}
