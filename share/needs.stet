// What a job needs of each of its weeks, and whether that's a reason to call its customer.
import ./company { Settings }
import ./load { Load, is_taken_from, of_week }
import ./reminders { Purpose }
import ./terms { JobDays, Standing, Terms }
import ./weeks { Week }

// A job's share of one of its weeks, and how full that week is.
pub data Need { days: JobDays, load: Load }

pub fn Need.fits(self) -> Bool { @load.has_room(@days) }

// An unplanned week doesn't fit, but isn't short either.
pub fn Need.is_short(self) -> Bool { @load.crew_days is not none and not @fits() }

pub fn of_job(loads: [Load], job: Terms) -> List<Need> {
  claim every need in result {
    need.days == job.days_in(need.load.week) and is_taken_from(need.load, loads)
  }

  claim every week: Week {
    if job.days_in(week) > 0 { result.any(need => need.load.week == week) }
  }

  job.shares().map(share => Need { days: share.days, load: of_week(loads, share.week) })
}

// Why to call a customer whose job has these needs, or none if there's no reason.
pub fn advice(wanted: [Need], standing: Standing, settings: Settings) -> Purpose? {
  claim (result is some(:chase))
    == (standing is :live
      and (every need in wanted {
        need.load.crew_days is some(crew) and need.load.booked + need.days <= crew
      })
      and (any need in wanted {
        need.load.crew_days is some(crew) and need.load.booked * 100 < crew * settings.thin_below
      }))

  claim (result is some(:warn))
    == (standing is :live and any need in wanted {
      need.load.crew_days is some(crew) and need.load.booked + need.days > crew
    })

  if standing is not :live { return none }
  if wanted.any(need => need.is_short()) { return :warn }
  if not wanted.all(need => need.fits()) { return none }
  if wanted.any(need => need.load.is_thin(settings)) { :chase } else { none }
}
