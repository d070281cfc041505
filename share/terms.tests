import ./weeks { march }

// `week` and `expires` are days of March, and may run on into April.
pub fn offer(customer: Str, days: Int, week: Int = 15, expires: Int = 12) -> Terms {
  Terms { customer, job: "Painting", week: march(week), days, expires: march(expires) }
}

test "a quote is good through its expiry date" {
  expect offer("Abbot", 3, expires: 12).standing(:unanswered, march(12)) is :live
  expect offer("Abbot", 3, expires: 12).standing(:unanswered, march(13)) is :expired
}

test "a quote expires when its week ends, whatever its expiry date" {
  expect offer("Abbot", 3, week: 15, expires: 31).standing(:unanswered, march(21)) is :live
  expect offer("Abbot", 3, week: 15, expires: 31).standing(:unanswered, march(22)) is :expired
}

test "an answer doesn't expire" {
  expect offer("Abbot", 3).standing(:accepted, march(31)) is :booked
  expect offer("Abbot", 3).standing(:declined, march(31)) is :declined
}
