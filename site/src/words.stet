// How the screens write days, dates and prices, and what more than one of them says.
import locale
import time { Date }
import ../../share/load { Load }
import ../../share/terms { Terms }
import ../../share/weeks
import ../../share/weeks { Week }
import ../../src/quote_list { ListedQuote }

pub const takes_an_owner = "This job is finished. You can add notes, and correct its phone, email and notes. Anything else takes an owner."

pub fn days(count: Int) -> Text { count.with_noun("day", "days") }

pub fn day(date: Date) -> Text { locale.date(date, :month_and_day) }

pub fn week_span(week: Week) -> Text { "{day(week)} – {day(weeks.last_day(week))}" }

// This is none if there's no price, or it isn't the reader's to see.
pub fn price(quote: ListedQuote, currency: Str) -> Text? {
  locale.money(try quote.details?.price, currency)
}

pub fn figures(load: Load) -> Text {
  booked: Text = if load.crew_days is some(crew_days) {
    "{load.booked} of {crew_days} booked"
  } else {
    "No crew days yet"
  }

  if load.quoted == 0 { booked } else { "{booked}, {load.quoted} quoted" }
}

pub fn expiry(terms: Terms, today: Date) -> Text {
  match time.days_between(today, terms.deadline()) {
    0 => "Expires tonight"
    1 => "Expires tomorrow"
    else => "Expires {day(terms.deadline())}"
  }
}
