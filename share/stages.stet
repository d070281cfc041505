// How far a booked job has got, and what that leaves each person free to change.
import ./terms { WeekCount }

// A booked job is under way from the end of its first week, and finished from the end of its last.
// `weeks_over` counts its pauses. A quote that isn't booked hasn't begun, whatever the date.
pub type Stage = not_begun | under_way(weeks_over: WeekCount) | finished(weeks_over: WeekCount)

pub fn Stage.weeks_over(self) -> WeekCount {
  match self {
    :not_begun => 0
    :under_way(count) | :finished(count) => count
  }
}

// What keeps one user from changing a quote, or a part of it. It's always open to an owner.
pub type Lock =
  | open
  // Its first week, its answer and those weeks' days are locked.
  | under_way(weeks_over: WeekCount)
  | finished  // Its terms, price and answer are locked.
  | not_theirs
