// Scenes start on Monday, March 1, 2027, so that month's weeks begin on the 1st, 8th, 15th and so
// on.
pub fn march(day: Int) -> Date {
  Date.of(2027, 3, 1)?.plus_days(day - 1) else panic("no such day")
}

test "a week runs from Monday to Sunday" {
  expect containing(march(each(1..=7))) == march(1)
  expect containing(march(8)) == march(8)
  expect last_day(march(1)) == march(7)
  expect Week.of(march(each(2..=7))) is none
}

test "this week and the next 51 can be planned" {
  sunday = march(7)
  expect upcoming(sunday).size == 52 and upcoming(sunday)[0] == march(1)
  for count in -2..55 {
    week = after(march(1), count)
    expect is_upcoming(week, sunday) == (0 <= count < 52)
    expect upcoming(sunday).has(week) == (0 <= count < 52)
  }
}
