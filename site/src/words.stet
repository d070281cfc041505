// How the screens write days, dates and prices, and what more than one of them says.
import locale
import time { Date }
import ../../share/load { Load }
import ../../share/offers { Offer }
import ../../share/terms { Terms }
import ../../share/weeks
import ../../share/weeks { Week }
import ../../src/quote_list { ListedQuote }

pub fn days(count: Int) -> Text { count.with_noun("day", "days") }

pub fn day(date: Date) -> Text { locale.date(date, :month_and_day) }

pub fn week_span(week: Week) -> Text { "{day(week)} – {day(weeks.last_day(week))}" }

// As in "4 (Mar 15) + 0 (Mar 22) + 3 (Mar 29)".
pub fn pattern(terms: Terms) -> Text {
  List
    .filled_by(terms.span(), i => "{terms.days_at(i)} ({day(weeks.after(terms.week, i))})")
    .join(" + ")
}

// A job's days, and when they are.
pub fn work(terms: Terms) -> Text {
  if terms.span() == 1 { return "{days(terms.days)} in the week of {day(terms.week)}" }
  "{days(terms.total())}: {pattern(terms)}"
}

pub fn offer(terms: Terms, offered: Offer) -> Text {
  match (terms.span(), offered) {
    (1, :other_week(other)) => "Offer the week of {day(other.week)}, which has {other.free()} free."
    (_, :other_week(other)) =>
      "Offer to start in the week of {day(other.week)}, where the whole job fits."
    (_, :this_week) => "The whole job would fit if it started this week."
    (1, :nothing) => "No other planned week has room either."
    (_, :nothing) => "No other run of planned weeks has room either."
  }
}

// Why the reader can't change a quote, or a part of it. This is none if they can change it all.
pub fn lock_notice(quote: ListedQuote) -> Text? {
  match quote.lock {
    :open => none
    :under_way(_) => "This job is under way. It takes an owner to move, cancel or reopen it, or to change an ended week's days. You can change the rest."
    :finished => "This job is finished. You can add notes, and correct its phone, email and notes. Anything else takes an owner."
    :not_theirs => "Only {quote.estimator} or an owner can change this quote."
  }
}

// This is none if there's no price, or it isn't the reader's to see.
pub fn price(quote: ListedQuote, currency: Str) -> Text? {
  locale.money(try quote.details?.price, currency)
}

pub fn figures(load: Load) -> Text {
  booked: Text = if load.crew_days is some(crew_days) {
    "{load.booked} of {crew_days} booked"
  } else {
    "No crew days yet"
  }

  if load.quoted == 0 { booked } else { "{booked}, {load.quoted} quoted" }
}

pub fn expiry(terms: Terms, today: Date) -> Text {
  match time.days_between(today, terms.deadline()) {
    0 => "Expires tonight"
    1 => "Expires tomorrow"
    else => "Expires {day(terms.deadline())}"
  }
}
