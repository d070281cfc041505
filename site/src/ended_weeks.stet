// Warning an owner that a booked job can't go back into a week that has ended.
import locale
import ../../share/terms { Terms }
import ../../share/weeks
import ../../src/quote_list { ListedQuote }
import ./words

// `kept` is what stays booked. This is none if that leaves the job in each of its ended weeks.
pub fn warning(quote: ListedQuote, kept: Terms?) -> Text? {
  (terms, weeks_over) = (quote.terms, quote.version.weeks_over)
  left = terms.shares()
    .filter(share => share.week < weeks.after(terms.week, weeks_over))
    .filter(share => (kept?.days_in(share.week) else 0) == 0)
  if left.is_empty() { return none }

  stage = if weeks_over == terms.span() { "finished" } else { "under way" }
  names = locale.list(left.map(share => words.day(share.week)), :disjunction)
  "This job is {stage}, and it can't be booked in the week of {names} again."
}
