import ./load { load_of }
import ./terms { spread }
import ./weeks { Week, march }

// Each pair is a week's booked and quoted days out of 10, from March 1 on.
fn offered_for(days: [Int], figures: [(Int, Int)]) -> Week? {
  loads = List.filled_by(figures.size, i => Load {
    ..load_of(10, figures[i].0, figures[i].1),
    week: march(1 + 7 * i),
  })

  other_week(loads, spread("Abbot", days), march(1))?.week
}

fn offered_for_five_days(figures: [(Int, Int)]) -> Week? { offered_for([5], figures) }

test "the week offered instead is the nearest that's safe, or else the nearest with room" {
  full = (6, 0)
  safe = (5, 0)
  contested = (5, 1)
  expect offered_for_five_days([full, safe, full, safe]) == march(22)
  expect offered_for_five_days([full, safe, full, full, safe]) == march(8)
  expect offered_for_five_days([full, contested, full, full, safe]) == march(29)
  expect offered_for_five_days([full, contested, full, full, contested]) == march(8)
}

test "a week that has begun isn't offered" {
  expect offered_for_five_days([(0, 0), (6, 0), (6, 0)]) is none
}

test "an offer is a later week if there is one, or else this week, or else nothing" {
  (now, wanted) = (Load { ..load_of(10, 0), week: march(8) }, load_of(10, 6))
  later = Load { ..now, week: march(22) }
  job = spread("Abbot", [5])
  expect best([now, wanted, later], job, march(8)) == :other_week(later)
  expect best([now, wanted], job, march(each(8, 14))) is :this_week
  expect best([now, wanted], job, march(15)) is :nothing
}

test "the week that's wanted isn't offered, and nor is one that hasn't been planned" {
  wanted = load_of(10, 0)
  unplanned = Load { ..load_of(none, 0), week: march(22) }
  expect other_week([wanted, unplanned], spread("Abbot", [5]), march(1)) is none
  expect other_week([], spread("Abbot", [5]), march(1)) is none
}

test "an offer goes by each of the job's weeks, but not by a pause" {
  full = (10, 9)
  empty = (0, 0)
  expect offered_for([5, 0, 5], [full, empty, full, empty]) == march(8)
  expect offered_for([5, 0, 5], [full, empty, full, (0, 6), (0, 5), full, empty]) == march(29)

  // It would run past the last week.
  expect offered_for([5, 5], [full, full, full, full, empty]) is none
}
