// How full a week is, and what to do about each of its quotes.
import ./company { Settings }
import ./terms { JobDays, Standing }
import ./weeks { Week }

// `crew_days` is none until the owner has entered them. `quoted` is what the live quotes need.
pub data Load { key week: Week, crew_days: Int?, booked: Int, quoted: Int }

pub fn Load.free(self) -> Int { (@crew_days else 0) - @booked }

// The days that the week needs if everyone says yes.
pub fn Load.possible(self) -> Int { @booked + @quoted }

// How many more days that is than the week has.
pub fn Load.excess(self) -> Int {
  if @crew_days is some(crew_days) { max(0, @possible() - crew_days) } else { 0 }
}

pub fn Load.is_thin(self, settings: Settings) -> Bool {
  @crew_days is some(crew_days) and @booked * 100 < crew_days * settings.thin_below
}

pub type Pressure = unplanned | safe | overpromised | dangerous

pub fn Load.pressure(self, settings: Settings) -> Pressure {
  // A week is never called safe if the yeses could outrun its crew.
  claim (result is :safe) == (@crew_days is some(days) and @booked + @quoted <= days)

  crew_days = @crew_days else return :unplanned
  if @possible() <= crew_days { return :safe }
  if @possible() * 100 > crew_days * settings.danger_above { :dangerous } else { :overpromised }
}

pub type Advice = chase | warn | wait

// What to do about a quote for this week.
pub fn Load.advice(self, standing: Standing, days: JobDays, settings: Settings) -> Advice {
  claim (result is :chase)
    == (standing is :live
      and @crew_days is some(crew)
      and @booked + days <= crew
      and @booked * 100 < crew * settings.thin_below)
  claim (result is :warn)
    == (standing is :live and @crew_days is some(crew) and @booked + days > crew)

  if standing is not :live or @crew_days is none { return :wait }
  if days > @free() { return :warn }
  if @is_thin(settings) { :chase } else { :wait }
}
