// How full a week is, and the verdict on it.
import fields
import ./company { Settings }
import ./terms { JobDays }
import ./weeks { Week }

pub type CrewDays = Int where 0 <= it <= 999, "Enter a whole number of days, from 0 to 999."

// `crew_days` is none until the owner has entered them. `quoted` is what the live quotes need.
pub data Load { key week: Week, crew_days: CrewDays?, booked: Int, quoted: Int }

pub Load is fields.Fields

pub fn Load.free(self) -> Int { (@crew_days else 0) - @booked }

pub fn Load.has_room(self, days: JobDays) -> Bool { @crew_days is not none and days <= @free() }

// The days that the week needs if everyone says yes.
pub fn Load.possible(self) -> Int { @booked + @quoted }

// How many more days that is than the week has.
pub fn Load.excess(self) -> Int {
  claim if @crew_days is some(crew) and @booked + @quoted > crew {
    crew + result == @booked + @quoted
  } else {
    result == 0
  }

  if @crew_days is some(crew_days) { max(0, @possible() - crew_days) } else { 0 }
}

pub fn Load.is_thin(self, settings: Settings) -> Bool {
  @crew_days is some(crew_days) and @booked * 100 < crew_days * settings.thin_below
}

pub type Pressure = unplanned | safe | overpromised | dangerous

pub fn Load.pressure(self, settings: Settings) -> Pressure {
  // A week is never called safe if the yeses could outrun its crew.
  claim (result is :safe) == (@crew_days is some(days) and @booked + @quoted <= days)
  claim (result is :dangerous)
    == (@crew_days is some(days) and (@booked + @quoted) * 100 > days * settings.danger_above)
  claim (result is :unplanned) == (@crew_days is none)

  crew_days = @crew_days else return :unplanned
  if @possible() <= crew_days { return :safe }
  if @possible() * 100 > crew_days * settings.danger_above { :dangerous } else { :overpromised }
}

// Promising more work, or losing crew, never makes a week look better than it did.
pub proof fn more_work_never_hides_danger(was: Load, now: Load, settings: Settings) {
  require was.crew_days is some(had) and now.crew_days is some(has) and has <= had
  require now.booked + now.quoted >= was.booked + was.quoted
  claim if was.pressure(settings) is :dangerous { now.pressure(settings) is :dangerous }
  claim if now.pressure(settings) is :safe { was.pressure(settings) is :safe }
}

// The outlook counts the overpromised weeks by their excess, and badges them by their pressure.
// Whatever the settings, both raise the alarm for just the weeks that would let a customer down.
pub proof fn alarms_agree(load: Load, settings: Settings) {
  claim (load.pressure(settings) is :overpromised | :dangerous) == (load.excess() > 0)
}

// A week that's not among `loads` counts as unplanned.
pub fn of_week(loads: [Load], week: Week) -> Load {
  claim result.week == week and is_taken_from(result, loads)

  loads.first_where(load => load.week == week)
    else Load { week, crew_days: none, booked: 0, quoted: 0 }
}

pub spec fn is_taken_from(load: Load, loads: [Load]) -> Bool {
  loads.has(load) or (load.crew_days is none and loads.all(other => other.week != load.week))
}

// Whether booking `days` would leave no room for another job that fits now.
pub fn Load.squeezes_out(self, days: Int, other_days: Int) -> Bool {
  claim if @crew_days is some(crew) {
    result == (@booked + other_days <= crew and @booked + days + other_days > crew)
  }

  @free() - days < other_days <= @free()
}
