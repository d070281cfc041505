import ./weeks { march }

// The terms of a job with these days in each week, from `week` on. `week` and `expires` are days of
// March, and may run on into April. Unless it's given an earlier date, the quote is live until
// March 31 or until its first week ends.
pub fn spread(customer: Str, days: [Int], week: Int = 15, expires: Int = 31) -> Terms {
  var later_days = List<LaterDays>()
  for later in days[1..] { later_days.push(later) }
  Terms {
    customer,
    job: "Painting",
    week: march(week),
    days: days[0],
    expires: march(expires),
    later_days,
  }
}

test "a job has a share in each of its weeks, and none in a pause" {
  villa = spread("Villa", [4, 0, 3])
  expect [8, 15, 22, 29, 36].map(day => villa.days_in(march(day))) == [0, 4, 0, 3, 0]
  expect villa.shares() == [Share { week: march(15), days: 4 }, Share { week: march(29), days: 3 }]
  expect villa.total() == 7 and villa.last_week() == march(29) and villa.deadline() == march(21)
}

test "a quote is good through its expiry date" {
  expect spread("Abbot", [3], expires: 12).standing(:unanswered, march(12)) is :live
  expect spread("Abbot", [3], expires: 12).standing(:unanswered, march(13)) is :expired
}

test "a quote expires when its week ends, whatever its expiry date" {
  expect spread("Abbot", [3], week: 15, expires: 31).standing(:unanswered, march(21)) is :live
  expect spread("Abbot", [3], week: 15, expires: 31).standing(:unanswered, march(22)) is :expired
}

test "an answer doesn't expire" {
  expect spread("Abbot", [3], expires: 12).standing(:accepted, march(31)) is :booked
  expect spread("Abbot", [3], expires: 12).standing(:declined, march(31)) is :declined
}
