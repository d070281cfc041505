// Work is planned by the week, from Monday to Sunday.
import time { Date }

// A week is known by its Monday.
pub type Week = Date where it.weekday() == 1, "Choose a week by its Monday."

// How many weeks can be planned, counting this one.
pub const horizon = 52

pub fn containing(day: Date) -> Week {
  Week.of(day.monday()) else panic("only the calendar's first two days have no Monday")
}

pub fn after(week: Week, count: Int) -> Week {
  containing(week.plus_days(7 * count) else panic("the calendar ends in the year 9999"))
}

// The calendar's last week is cut short.
pub fn last_day(week: Week) -> Date {
  week.plus_days(6) else Date { year: 9999, month: 12, day: 31 }
}

// The weeks that can be planned, starting with this one.
pub fn upcoming(today: Date) -> List<Week> {
  List.filled_by(horizon, count => after(containing(today), count))
}

pub fn is_upcoming(week: Week, today: Date) -> Bool {
  0 <= time.days_between(today.monday(), week) < 7 * horizon
}
