// What the claims in other files say of a change, so that the rules can be proved from them.
part of state

// ## The booked days

// Only this quote has changed, and each week's booked days have followed it.
pub spec fn is_in_step(before: State, after: State, id: Str) -> Bool {
  after.quotes.differs_only_at(before.quotes, id)
    and is_balanced(before, after)
    and every week: Week {
      gained = booked_in(after.quotes.row(id), week) - booked_in(before.quotes.row(id), week)
      has_gained(before.capacities, after.capacities, week, gained)
    }
}

// Each week's booked days have changed by as much as its shares of the accepted quotes.
spec fn is_balanced(before: State, after: State) -> Bool {
  every week: Week {
    after.quotes.sum_change(before.quotes, quote => quote.booked_in(week))
      == (after.capacities.row(week)?.booked else 0) - (before.capacities.row(week)?.booked else 0)
  }
}

// The week has the same crew days as it had, and this many more of them are booked.
pub spec fn has_gained(
  was: store.Table<Week, Capacity>,
  now: store.Table<Week, Capacity>,
  week: Week,
  days: Int,
) -> Bool {
  now.row(week)?.crew_days == was.row(week)?.crew_days
    and (now.row(week)?.booked else 0) == (was.row(week)?.booked else 0) + days
}

// ## Ended weeks

pub spec fn has_same_past(was: Quote?, now: Quote?, today: Date) -> Bool {
  every week: Week {
    if time.days_between(week, today) >= 7 { booked_in(was, week) == booked_in(now, week) }
  }
}

pub spec fn is_backdated(was: Terms?, now: Terms, today: Date) -> Bool {
  any week: Week {
    time.days_between(week, today) >= 7
      and now.days_in(week) > 0
      and (was?.days_in(week) else 0) == 0
  }
}

// ## An edit

// What the rules need to know of an edit to one quote.
pub spec fn is_sound_edit(before: State, after: State, id: Str, role: Int, today: Date) -> Bool {
  is_in_step(before, after, id)
    and (role >= Role.owner.rank()
      or has_same_past(before.quotes.row(id), after.quotes.row(id), today))
    and (role >= Role.owner.rank()
      or not (before.quotes.row(id) is some(quote) and quote.is_finished(today))
      or identical(after.quotes, before.quotes))
    and after.details.differs_only_at(before.details, id)
    and (after.history.count_under(id) > before.history.count_under(id)
      or (identical(after.quotes, before.quotes) and identical(after.details, before.details)))
}

// The quote's history has gained a line with both prices, by this author.
pub spec fn gains_price_line(
  before: State,
  after: State,
  id: Str,
  author_id: Str,
  was: Price?,
  now: Price?,
) -> Bool {
  any line_id: Text {
    before.history.row((id, line_id)) is none
      and after.history.row((id, line_id)) is some(line)
      and tells_of(line, author_id, was, now)
  }
}

pub fn price_in(details: Private<Details>?) -> Price? { contents(try details)?.price }
