import ./details { Money }
import ./terms { spread }
import ./weeks { march }

// The cents in each week from March 1 to April 19, for a job that starts on March 8.
fn by_week(days: [Int], price: Price) -> List<Int> {
  List.filled_by(8, i => in_week(spread("Villa", days, week: 8), price, march(1 + 7 * i)))
}

test by_week {
  [3], 1_500.50            => [0, 1_500_50, 0, 0, 0, 0, 0, 0]
  [8, 6], 9_000.00         => [0, 5_142_85, 3_857_15, 0, 0, 0, 0, 0]
  [1, 0, 1, 1], 100.00     => [0, 33_33, 0, 33_33, 33_34, 0, 0, 0]
  [1, 0, 1, 1], 0.02       => [0, 0, 0, 0, 2, 0, 0, 0]
  [9, 9, 9, 9, 9, 1], 0.09 => [0, 1, 1, 1, 1, 1, 4, 0]
  [4, 2], 0.00             => [0, 0, 0, 0, 0, 0, 0, 0]
}

test "the largest price is spread to the cent" {
  sixth = 1_537_228_672_809_129_301
  expect by_week([999; 6], Money.units(Int.max_value()))
    == [0, sixth, sixth, sixth, sixth, sixth, sixth + 1, 0]
}
