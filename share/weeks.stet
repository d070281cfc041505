// Work is planned by the week, from Monday to Sunday.
import calls
import time { Date }

// A week is known by its Monday.
pub type Week = Date where it.weekday() == 1, "Choose a week by its Monday."

// How many weeks can be planned, counting this one.
pub const horizon = 52

pub fn containing(day: Date) -> Week {
  claim 0 <= time.days_between(result, day) <= 6

  Week.of(day.monday()) else panic("only the calendar's first two days have no Monday")
}

pub fn after(week: Week, count: Int) -> Week {
  claim time.days_between(week, result) == 7 * count

  containing(week.plus_days(7 * count) else panic("the calendar ends in the year 9999"))
}

// The calendar's last week is cut short.
pub fn last_day(week: Week) -> Date {
  claim every day: Date { (day <= result) == (time.days_between(week, day) <= 6) }

  week.plus_days(6) else Date { year: 9999, month: 12, day: 31 }
}

pub fn has_ended(week: Week, today: Date) -> Bool { time.days_between(week, today) >= 7 }

// How the server's refusals name a week.
pub fn name(week: Week) -> Text { "{time.month_names[week.month - 1]} {week.day}" }

// The weeks that can be planned, starting with this one.
pub fn upcoming(today: Date) -> List<Week> {
  claim result.size == 52
  claim every i in 0..result.size {
    every j in 0..i { result[j] < result[i] }
  }

  claim every i in 1..result.size { time.days_between(result[i - 1], result[i]) == 7 }
  claim every week: Week { result.has(week) == is_in_year_ahead(week, today) }

  found = List.filled_by(horizon, count => after(containing(today), count))
  prove every week: Week {
    if is_in_year_ahead(week, today) { found[(time.days_between(today, week) + 6) / 7] == week }
  }

  found
}

pub fn is_upcoming(week: Week, today: Date) -> Bool {
  claim if today.year > 0 { result == is_in_year_ahead(week, today) }  // Year 0 starts midweek.

  0 <= time.days_between(today.monday(), week) < 7 * horizon
}

// `field` is the part of a form that a refusal is shown at.
pub fn check_upcoming(week: Week, today: Date, field: Str? = none) {
  if not is_upcoming(week, today) {
    fail calls.invalid("Choose this week, or one in the year ahead.", field: field)
  }
}

// This week, or one of the 51 after it.
pub spec fn is_in_year_ahead(week: Week, today: Date) -> Bool {
  -6 <= time.days_between(today, week) <= 51 * 7
}
