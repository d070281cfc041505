import ./weeks { march }

const usual = Settings {}

fn load_of(crew_days: Int?, booked: Int, quoted: Int = 0) -> Load {
  Load { week: march(15), crew_days, booked, quoted }
}

test "a week is thin until 70% of it is booked" {
  expect load_of(20, 13).is_thin(usual) and not load_of(20, 14).is_thin(usual)
  expect load_of(20, 14).is_thin(Settings { thin_below: 71 })
  expect not load_of(0, 0).is_thin(usual) and not load_of(none, 0).is_thin(usual)
}

test "a week is overpromised above its crew days, and dangerous above 125% of them" {
  expect load_of(20, 10, 10).pressure(usual) is :safe
  expect load_of(20, 10, each(11, 15)).pressure(usual) is :overpromised
  expect load_of(20, 10, 16).pressure(usual) is :dangerous
  expect load_of(20, 10, 16).pressure(Settings { danger_above: 130 }) is :overpromised
}

test "a week off isn't the same as one that hasn't been planned" {
  (off, unplanned) = (load_of(0, 0, 3), load_of(none, 0, 3))
  expect off.pressure(usual) is :dangerous
    and off.advice(:live, 3, usual) is :warn
    and off.excess() == 3
  expect unplanned.pressure(usual) is :unplanned
    and unplanned.advice(:live, 3, usual) is :wait
    and unplanned.excess() == 0
}
