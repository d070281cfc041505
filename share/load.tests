import ./needs { Need, advice }
import ./weeks { march }

const usual = Settings {}

pub fn load_of(crew_days: CrewDays?, booked: Int, quoted: Int = 0) -> Load {
  Load { week: march(15), crew_days, booked, quoted }
}

test "a week is thin until 70% of it is booked" {
  expect load_of(20, 13).is_thin(usual) and not load_of(20, 14).is_thin(usual)
  expect load_of(20, 14).is_thin(Settings { thin_below: 71 })
  expect not load_of(0, 0).is_thin(usual) and not load_of(none, 0).is_thin(usual)
}

test "a week is overpromised above its crew days, and dangerous above 125% of them" {
  expect load_of(20, 10, 10).pressure(usual) is :safe
  expect load_of(20, 10, each(11, 15)).pressure(usual) is :overpromised
  expect load_of(20, 10, 16).pressure(usual) is :dangerous
  expect load_of(20, 10, 16).pressure(Settings { danger_above: 130 }) is :overpromised
}

test "the owner's lowest and highest lines of danger" {
  (wary, bold) = (Settings { danger_above: 100 }, Settings { danger_above: 500 })
  expect load_of(20, 10, 10).pressure(wary) is :safe
  expect load_of(20, 10, 11).pressure(wary) is :dangerous
  expect load_of(20, 10, 90).pressure(bold) is :overpromised
  expect load_of(20, 10, 91).pressure(bold) is :dangerous
  expect load_of(0, 0, 0).pressure(wary) is :safe and load_of(0, 0, 1).pressure(bold) is :dangerous
}

test "a week off isn't the same as one that hasn't been planned" {
  (off, unplanned) = (load_of(0, 0, 3), load_of(none, 0, 3))
  expect off.pressure(usual) is :dangerous
    and advice([Need { days: 3, load: off }], :live, usual) is some(:warn)
    and off.excess() == 3
  expect unplanned.pressure(usual) is :unplanned
    and advice([Need { days: 3, load: unplanned }], :live, usual) is none
    and unplanned.excess() == 0
}

test "a job squeezes out only those that fit now and wouldn't then" {
  expect [4, 5, 7, 8].map(other => load_of(10, 3).squeezes_out(3, other))
    == [false, true, true, false]
}
