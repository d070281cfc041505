// Setting the crew days that each week has.
import calls
import calls { Edit }
import server/backend { Staff, Tx }
import ../share/load { CrewDays }
import ../share/weeks
import ../share/weeks { Week }
import ./state { Capacity, State }

export mutation set(
  _: Staff,
  edit db: State,
  edit tx: Tx,
  week: Week,
  change: Edit<CrewDays?>,
) -> CrewDays? {
  crew_days = change.over(db.capacities.get(week)?.crew_days)
    else fail calls.invalid("Enter the crew days, or 0 if nobody is working.")
  weeks.check_upcoming(week, db.today(tx.now))
  save(edit db, week, crew_days)
  crew_days
}

// Sets a run of weeks, and returns how many. If one of them is refused, none is saved.
export mutation fill(
  _: Staff,
  edit db: State,
  edit tx: Tx,
  first: Week,
  last: Week,
  crew_days: CrewDays,
  replaces: Bool,
) -> Int {
  today = db.today(tx.now)
  weeks.check_upcoming(first, today)
  weeks.check_upcoming(last, today)
  if last < first {
    fail calls.invalid("The last week can't be before the first.", field: "last")
  }

  chosen = weeks.upcoming(today)
    .filter(week => first <= week <= last and (replaces or not db.capacities.has(week)))
  for week in chosen {
    invariant every other: Week { booked_in(db, other) == booked_in(old db, other) }

    save(edit db, week, crew_days)
  }

  chosen.size
}

fn save(edit db: State, week: Week, crew_days: CrewDays) {
  booked = db.capacities.get(week)?.booked else 0
  if crew_days < booked {
    fail calls.invalid(
      "The week of {weeks.name(week)} has {booked} booked already. Move or cancel a job first."
    )
  }

  db.capacities.put(week, Capacity { crew_days, booked })
}

spec fn booked_in(db: State, week: Week) -> Int { db.capacities.row(week)?.booked else 0 }
