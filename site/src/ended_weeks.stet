// Warning an owner that a booked job can't go back into a week that has ended.
import locale
import ../../share/terms { Terms }
import ../../src/quote_list { ListedQuote }
import ./words

// `kept` is what stays booked. This is none if that leaves the job in each of its ended weeks.
pub fn warning(quote: ListedQuote, kept: read Terms?) -> Text? {
  stage = quote.version.stage
  left = quote.terms.weeks_given_up(stage.weeks_over(), kept)
  if left.is_empty() { return none }

  progress = if stage is :finished(_) { "finished" } else { "under way" }
  names = locale.list(left.map(week => words.day(week)), :disjunction)
  "This job is {progress}, and it can't be booked in the week of {names} again."
}
