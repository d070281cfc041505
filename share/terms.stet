// What a customer has been offered, and where that offer stands.
import json { Json }
import time { Date }
import ./weeks
import ./weeks { Week }

pub type CustomerName = Text
  where not it.is_blank() and it.char_count() <= 80, "Enter a name of up to 80 characters."

pub type Job = Text
  where not it.is_blank() and it.char_count() <= 120, "Describe the job in up to 120 characters."

pub type JobDays = Int where 1 <= it <= 999, "Enter a whole number of days, from 1 to 999."

// The whole team may see these.
pub data Terms { customer: CustomerName, job: Job, week: Week, days: JobDays, expires: Date }

pub Terms is Json

// The last day on which the customer can say yes.
pub fn Terms.deadline(self) -> Date {
  sunday = weeks.last_day(@week)
  if @expires < sunday { @expires } else { sunday }
}

// What's saved. Expiry isn't a status, so nothing has to run at midnight for a quote to expire.
pub type Status = unanswered | accepted | declined | canceled

pub Status is Json

// Where a quote stands on a given day.
pub table Standing | label: Str {
  live             | "Live"
  expired          | "Expired"
  booked           | "Booked"
  declined         | "Declined"
  canceled         | "Canceled"
}

pub fn Terms.standing(self, status: Status, today: Date) -> Standing {
  claim (result is :live)
    == (status is :unanswered and today <= @expires and today <= weeks.last_day(@week))
  claim (result is :booked) == (status is :accepted)

  match status {
    :unanswered => if today <= @deadline() { :live } else { :expired }
    :accepted => :booked
    :declined => :declined
    :canceled => :canceled
  }
}
