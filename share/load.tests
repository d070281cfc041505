import ./terms { spread }
import ./weeks { march }

const usual = Settings {}

fn load_of(crew_days: CrewDays?, booked: Int, quoted: Int = 0) -> Load {
  Load { week: march(15), crew_days, booked, quoted }
}

test "a week is thin until 70% of it is booked" {
  expect load_of(20, 13).is_thin(usual) and not load_of(20, 14).is_thin(usual)
  expect load_of(20, 14).is_thin(Settings { thin_below: 71 })
  expect not load_of(0, 0).is_thin(usual) and not load_of(none, 0).is_thin(usual)
}

test "a week is overpromised above its crew days, and dangerous above 125% of them" {
  expect load_of(20, 10, 10).pressure(usual) is :safe
  expect load_of(20, 10, each(11, 15)).pressure(usual) is :overpromised
  expect load_of(20, 10, 16).pressure(usual) is :dangerous
  expect load_of(20, 10, 16).pressure(Settings { danger_above: 130 }) is :overpromised
}

test "the owner's lowest and highest lines of danger" {
  (wary, bold) = (Settings { danger_above: 100 }, Settings { danger_above: 500 })
  expect load_of(20, 10, 10).pressure(wary) is :safe
  expect load_of(20, 10, 11).pressure(wary) is :dangerous
  expect load_of(20, 10, 90).pressure(bold) is :overpromised
  expect load_of(20, 10, 91).pressure(bold) is :dangerous
  expect load_of(0, 0, 0).pressure(wary) is :safe and load_of(0, 0, 1).pressure(bold) is :dangerous
}

test "a week off isn't the same as one that hasn't been planned" {
  (off, unplanned) = (load_of(0, 0, 3), load_of(none, 0, 3))
  expect off.pressure(usual) is :dangerous
    and advice([Need { days: 3, load: off }], :live, usual) is some(:warn)
    and off.excess() == 3
  expect unplanned.pressure(usual) is :unplanned
    and advice([Need { days: 3, load: unplanned }], :live, usual) is none
    and unplanned.excess() == 0
}

test "a job squeezes out only those that fit now and wouldn't then" {
  expect [4, 5, 7, 8].map(other => load_of(10, 3).squeezes_out(3, other))
    == [false, true, true, false]
}

// Each pair is a week's booked and quoted days out of 10, from March 1 on.
fn offered_for(days: [Int], figures: [(Int, Int)]) -> Week? {
  loads = List.filled_by(figures.size, i => Load {
    ..load_of(10, figures[i].0, figures[i].1),
    week: march(1 + 7 * i),
  })

  other_week(loads, spread("Abbot", days), march(1))?.week
}

fn offered_for_five_days(figures: [(Int, Int)]) -> Week? { offered_for([5], figures) }

test "the week offered instead is the nearest that's safe, or else the nearest with room" {
  full = (6, 0)
  safe = (5, 0)
  contested = (5, 1)
  expect offered_for_five_days([full, safe, full, safe]) == march(22)
  expect offered_for_five_days([full, safe, full, full, safe]) == march(8)
  expect offered_for_five_days([full, contested, full, full, safe]) == march(29)
  expect offered_for_five_days([full, contested, full, full, contested]) == march(8)
}

test "a week that has begun isn't offered" {
  expect offered_for_five_days([(0, 0), (6, 0), (6, 0)]) is none
}

test "the week that's wanted isn't offered, and nor is one that hasn't been planned" {
  wanted = load_of(10, 0)
  unplanned = Load { ..load_of(none, 0), week: march(22) }
  expect other_week([wanted, unplanned], spread("Abbot", [5]), march(1)) is none
  expect other_week([], spread("Abbot", [5]), march(1)) is none
}

test "an offer goes by each of the job's weeks, but not by a pause" {
  full = (10, 9)
  empty = (0, 0)
  expect offered_for([5, 0, 5], [full, empty, full, empty]) == march(8)
  expect offered_for([5, 0, 5], [full, empty, full, (0, 6), (0, 5), full, empty]) == march(29)

  // It would run past the last week.
  expect offered_for([5, 5], [full, full, full, full, empty]) is none
}
