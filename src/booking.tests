import ../share/terms { spread }
import ../share/weeks { march }

fn two_weeks_of_ten_days() -> State {
  var db = State {}
  for day in [15, 22] {
    db.capacities.put(march(day), Capacity { crew_days: 10, booked: 0 })
  }

  db
}

fn accepted(days: Int, week: Int = 15) -> Quote {
  Quote { estimator_id: "ann", terms: spread("Abbot", [days], week: week), status: :accepted }
}

fn booked(db: State) -> List<Int> { db.capacities.all().values().map(week => week.booked) }

test "a job can take a week's last day, but not one more" {
  var db = two_weeks_of_ten_days()
  save(edit db, "first", accepted(6))
  expect save(edit db, "second", accepted(5)) fails e
    and e.message
      == "This job needs 5 crew days in the week of March 15, and that week has 4 free. Offer them another week."
  save(edit db, "second", accepted(4))
  expect booked(db) == [10, 0]
}

test "a job's days follow it when it's resized, moved or canceled" {
  var db = two_weeks_of_ten_days()
  save(edit db, "job", accepted(8))
  save(edit db, "job", accepted(10))
  expect booked(db) == [10, 0]
  save(edit db, "job", accepted(7, week: 22))
  expect booked(db) == [0, 7]
  save(edit db, "job", Quote { ..accepted(7, week: 22), status: :canceled })
  expect booked(db) == [0, 0]
}

test "nothing is booked in a week that hasn't been planned" {
  var db = two_weeks_of_ten_days()
  expect save(edit db, "job", accepted(1, week: 29)) fails e
    and e.message.starts_with("The week of March 29 has no crew days yet.")
}

test "a refusal names the earliest week that's full or unplanned" {
  db = two_weeks_of_ten_days()
  expect check_room(db, spread("Inn", [10, 11, 1])) fails e and e.message.contains("March 22")
  expect check_room(db, spread("Inn", [11, 12])) fails e and e.message.contains("March 15")
  expect check_room(db, spread("Inn", [1, 11], week: 8)) fails e and e.message.contains("March 8")
}
