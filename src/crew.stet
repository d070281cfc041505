// The crew days that each week has.
import calls
import calls { Edit }
import fields
import server/backend { Now, Staff, Tx }
import ../share/weeks
import ../share/weeks { Week }
import ./state { Capacity, CrewDays, State }

// `crew_days` is none until it has been entered.
pub data CrewWeek { key week: Week, crew_days: CrewDays?, booked: Int }

pub CrewWeek is fields.Fields

export query list(_: Staff, db: State, now: Now) -> List<CrewWeek> {
  weeks.upcoming(db.today(now)).map(week => {
    capacity = db.capacities.get(week)
    CrewWeek { week, crew_days: capacity?.crew_days, booked: capacity?.booked else 0 }
  })
}

export mutation set(
  _: Staff,
  edit db: State,
  edit tx: Tx,
  week: Week,
  change: Edit<CrewDays?>,
) -> CrewDays? {
  crew_days = change.over(db.capacities.get(week)?.crew_days)
    else fail calls.invalid("Enter the crew days, or 0 if nobody is working.")
  if not weeks.is_upcoming(week, db.today(tx.now)) {
    fail calls.invalid("Choose this week, or one in the year ahead.")
  }

  booked = db.capacities.get(week)?.booked else 0
  if crew_days < booked {
    fail calls.invalid("That week has {booked} booked already. Move or cancel a job first.")
  }

  db.capacities.put(week, Capacity { crew_days, booked })
  crew_days
}
