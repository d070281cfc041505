// What a customer has been quoted, and where that quote stands.
import json { Json }
import time { Date }
import ./weeks
import ./weeks { Week }

pub type CustomerName = Text
  where not it.is_blank() and it.char_count() <= 80, "Enter a name of up to 80 characters."

pub type Job = Text
  where not it.is_blank() and it.char_count() <= 120, "Describe the job in up to 120 characters."

pub type JobDays = Int where 1 <= it <= 999, "Enter a whole number of days, from 1 to 999."

// A job's days in a week after its first. 0 is a pause.
pub type LaterDays = Int where 0 <= it <= 999, "Enter a whole number of days, from 0 to 999."

// How many weeks a job can run for, counting its pauses.
pub const most_weeks = 6

pub type WeekCount = Int where 0 <= it <= most_weeks

pub type LaterWeeks = List<LaterDays>
  where it.size < most_weeks and it.last() != 0,
    "A job can run for up to six weeks, and its last week needs at least one day."

// The whole team may see these. `days` are needed in `week`, which is the job's first.
pub data Terms {
  customer: CustomerName,
  job: Job,
  week: Week,
  days: JobDays,
  expires: Date,
  later_days: LaterWeeks = [],
}

pub Terms is Json

// How many weeks the job runs for, counting its pauses.
pub fn Terms.span(self) -> Int { 1 + @later_days.size }

pub fn Terms.last_week(self) -> Week { weeks.after(@week, @later_days.size) }

pub fn Terms.total(self) -> Int { @days + @later_days.sum(days => Int(days)) }

// The days that it needs this many weeks after its first.
pub fn Terms.days_at(self, offset: Int) -> Int {
  if offset == 0 { return @days }
  if 0 < offset < @span() { @later_days[offset - 1] } else { 0 }
}

pub fn Terms.days_in(self, week: Week) -> Int {
  // The claims on bookings, loads and calls all go by this.
  spec gap = time.days_between(@week, week)
  claim if gap == 0 { result == @days }
  claim every i, days in @later_days {
    if gap == 7 * (i + 1) { result == days }
  }

  claim if gap < 0 or gap > 7 * @later_days.size { result == 0 }

  @days_at(time.days_between(@week, week) / 7)
}

// These terms, with the other's first week and its days in each week.
pub fn Terms.with_days_of(self, other: Terms) -> Terms {
  Terms { ..self, week: other.week, days: other.days, later_days: other.later_days }
}

pub fn Terms.has_days_of(self, other: Terms) -> Bool { @with_days_of(other) == self }

// The days that a job needs in one of its weeks.
pub data Share { key week: Week, days: JobDays }

// The job's weeks in order, without its pauses.
pub fn Terms.shares(self) -> List<Share> {
  claim every share in result { share.days == @days_in(share.week) }
  claim every week: Week {
    if @days_in(week) > 0 { result.any(share => share.week == week) }
  }

  claim every i in 0..result.size {
    every j in 0..i { result[j].week < result[i].week }
  }

  var found = List<Share>()
  for offset in 0..@span() {
    days = @days_at(offset)
    if days > 0 { found.push(Share { week: weeks.after(@week, offset), days }) }
  }

  found
}

// Of the job's weeks among the first `count` of its run, those in which `kept` has no days.
pub fn Terms.weeks_given_up(self, count: Int, kept: read Terms?) -> List<Week> {
  @shares()
    .map(share => share.week)
    .filter(week => week < weeks.after(@week, count) and (kept?.days_in(week) else 0) == 0)
}

// The last day on which the customer can say yes.
pub fn Terms.deadline(self) -> Date {
  sunday = weeks.last_day(@week)
  if @expires < sunday { @expires } else { sunday }
}

// What's saved. Expiry isn't a status, so nothing has to run at midnight for a quote to expire.
pub type Status = unanswered | accepted | declined | canceled

pub Status is Json

// Where a quote stands on a given day.
pub table Standing | label: Str {
  live             | "Live"
  expired          | "Expired"
  booked           | "Booked"
  declined         | "Declined"
  canceled         | "Canceled"
}

pub fn Terms.standing(self, status: Status, today: Date) -> Standing {
  claim (result is :live)
    == (status is :unanswered and today <= @expires and today <= weeks.last_day(@week))
  claim (result is :booked) == (status is :accepted)

  match status {
    :unanswered => if today <= @deadline() { :live } else { :expired }
    :accepted => :booked
    :declined => :declined
    :canceled => :canceled
  }
}
