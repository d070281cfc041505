// The rules that every change to the saved data has to pass. Each is checked as the change is
// saved, and each `keeps_rule` is also proved for every mutation, including any that's added later.
part of state

pub State is saved_state.Stored {
  keeps_members = true
  keeps_jobs = true
  staff_role = Role.owner.rank()  // The lowest rank for an export that takes `Staff`.

  fn rules(before: State, after: State, edit tx: saved_state.Tx) {
    // A new table won't compile until it's listed here.
    State { names, settings, capacities, quotes, details, history, senders } = after
    is_owner = tx.role >= Role.owner.rank()

    same_names = names.all_changes(before.names, (_, _, _) => false)
    kept_names = tx.keeps_rule("only an owner can change a name", is_owner or same_names)
    proved require kept_names

    sent_by_owners = senders.all().values().all(id => {
      tx.members.get(id) is some(sender)
        and sender.role >= Role.owner.rank()
        and not sender.disabled
    })

    tx.guard_rule("an invitation's sender is an owner who can sign in", sent_by_owners)

    same_crew_days = capacities.all_changes(before.capacities, (_, was, now) => {
      was?.crew_days == now?.crew_days
    })

    kept_owners_work = tx.keeps_rule(
      "only an owner can set crew days or change the settings",
      is_owner or (same_crew_days and settings == before.settings),
    )
    proved require kept_owners_work

    only_own_quotes = quotes.all_old_rows(before.quotes, quote => quote.estimator_id == tx.user_id)
      and quotes.all_new_values(before.quotes, quote => quote.estimator_id, id => id == tx.user_id)
      and details.all_changes(
        before.details,
        (id, _, _) => quotes.get(id)?.estimator_id == tx.user_id,
      )
      and history.all_changes(
        before.history,
        (key, _, _) => quotes.get(key.0)?.estimator_id == tx.user_id,
      )
    kept_own_quotes = tx.keeps_rule(
      "only its estimator or an owner can change a quote",
      is_owner or only_own_quotes,
    )
    proved require kept_own_quotes

    same_finished_jobs = quotes.all_changes(
      before.quotes,
      (id, _, _) => not before.has_finished(id, tx.now),
    )
      and details.all_changes(before.details, (id, was, now) => {
        price_in(was) == price_in(now) or not before.has_finished(id, tx.now)
      })

    kept_finished = tx.keeps_rule(
      "only an owner can change a finished job's terms, price or answer",
      is_owner or same_finished_jobs,
    )
    proved require kept_finished

    same_ended_weeks = quotes.all_changes(
      before.quotes,
      (_, was, now) => keeps_ended_weeks(was, now, before.today(tx.now)),
    )
      and capacities.all_changes(before.capacities, (week, was, now) => {
        was?.booked == now?.booked or not weeks.has_ended(week, before.today(tx.now))
      })

    kept_ended_weeks = tx.keeps_rule(
      "only an owner can change the days booked in an ended week",
      is_owner or same_ended_weeks,
    )
    proved require kept_ended_weeks

    none_backdated = quotes.all_changes(before.quotes, (_, was, now) => {
      quote = now else return true
      not enters_ended_week(was?.terms, quote.terms, before.today(tx.now))
    })

    kept_past =
      tx.keeps_rule("no job is put into an ended week where it has no days", none_backdated)
    proved require kept_past

    accepted_in_time = quotes.all_changes(before.quotes, (_, was, now) => {
      now?.status != :accepted
        or (was is some(quote) and quote.standing(before.today(tx.now)) is :live | :booked)
    })

    kept_expiry = tx.keeps_rule("only a live quote can be accepted", accepted_in_time)
    proved require kept_expiry

    // access.stet goes by a private row's owner to decide who may see it.
    filed_right = details.all_changes(before.details, (id, _, now) => now?.owner == id)
      and history.all_changes(before.history, (key, _, now) => now?.owner == key.0)
    kept_filing = tx.keeps_rule("what's private stays with its own quote", filed_right)
    proved require kept_filing

    none_deleted = quotes.all_changes(before.quotes, (_, _, now) => now is not none)
    kept_quotes = tx.keeps_rule("no quote is ever deleted", none_deleted)
    proved require kept_quotes

    history_is_fixed = history.all_old_rows(before.history, _ => false)
    kept_history = tx.keeps_rule("history is never rewritten", history_is_fixed)
    proved require kept_history

    all_recorded = quotes.all_changes(
      before.quotes,
      (id, _, _) => history.count_under(id) > before.history.count_under(id),
    )
      and details.all_changes(
        before.details,
        (id, _, _) => history.count_under(id) > before.history.count_under(id),
      )
    kept_record = tx.keeps_rule("each change to a quote adds to its history", all_recorded)
    proved require kept_record

    prices_recorded = details.all_changes(before.details, (id, was, now) => {
      (old_price, new_price) = (price_in(was), price_in(now))
      was is none
        or old_price == new_price
        or finds_price_line(before, after, id, tx.user_id, old_price, new_price)
    })

    kept_prices =
      tx.keeps_rule("a new price's line has both prices and its author", prices_recorded)
    proved require kept_prices

    calls_still_count = quotes.all_changes(before.quotes, (_, was, now) => {
      (some(earlier), some(later)) = (was, now) else return true
      today = before.today(tx.now)
      is_revived = earlier.standing(today) is not :live and later.standing(today) is :live
      later.reminder is none or (later.terms.customer == earlier.terms.customer and not is_revived)
    })

    kept_calls =
      tx.keeps_rule("a new customer or a revived quote hasn't been called", calls_still_count)
    proved require kept_calls

    same_days_if_called = quotes.all_changes(before.quotes, (_, was, now) => {
      (some(earlier), some(later)) = (was, now) else return true
      later.reminder is none
        or (later.terms.week == earlier.terms.week
          and later.terms.days == earlier.terms.days
          and later.terms.later_days == earlier.terms.later_days)
    })

    kept_days = tx.keeps_rule("a quote with new days hasn't been called", same_days_if_called)
    proved require kept_days

    // That's how an answer from a screen that's out of date is noticed.
    revisions_rise = quotes.all_changes(before.quotes, (_, was, now) => {
      (some(earlier), some(later)) = (was, now) else return true
      is_same_offer = later.terms == earlier.terms and later.status == earlier.status
      later.revision > earlier.revision or (is_same_offer and later.revision == earlier.revision)
    })

    kept_revisions = tx.keeps_rule("new terms or a new status make a new revision", revisions_rise)
    proved require kept_revisions
  }

  // Capacity's `where` keeps `booked` within the crew days. Together with this, that means that no
  // two accepted quotes ever share a day.
  fn invariants(before: State, after: State, edit checks: saved_state.Checks) {
    booked_adds_up = all_add_up(before, after)
    kept_totals =
      checks.keeps_rule("a week's booked days are those of its accepted quotes", booked_adds_up)
    proved require kept_totals
  }
}

// Each week's booked days have changed by as much as its shares of the accepted quotes.
spec fn is_balanced(before: State, after: State) -> Bool {
  every week: Week {
    after.quotes.sum_change(before.quotes, quote => quote.booked_in(week))
      == (after.capacities.row(week)?.booked else 0) - (before.capacities.row(week)?.booked else 0)
  }
}

// Tests that for the weeks which a change has touched.
fn all_add_up(before: State, after: State) -> Bool {
  claim if is_balanced(before, after) { result }

  changed_weeks_add_up =
    after.capacities.all_changes(before.capacities, (week, _, _) => adds_up(before, after, week))

  // At a start every row is new, so a week that's been added up mustn't be again for each job.
  other_weeks_add_up = after.quotes.all_changes(before.quotes, (_, was, now) => {
    (booked_weeks(was) + booked_weeks(now)).all(week => {
      after.capacities.get(week) != before.capacities.get(week) or adds_up(before, after, week)
    })
  })

  changed_weeks_add_up and other_weeks_add_up
}

fn adds_up(before: State, after: State, week: Week) -> Bool {
  claim if is_balanced(before, after) { result }

  gained =
    (after.capacities.get(week)?.booked else 0) - (before.capacities.get(week)?.booked else 0)
  after.quotes.total_change(before.quotes, quote => quote.booked_in(week)) == i128(gained)
}

// Only this quote has changed, and each week's booked days have followed it.
pub spec fn is_in_step(before: State, after: State, id: Str) -> Bool {
  after.quotes.differs_only_at(before.quotes, id)
    and is_balanced(before, after)
    and every week: Week {
      gained = booked_in(after.quotes.row(id), week) - booked_in(before.quotes.row(id), week)
      has_gained(before.capacities, after.capacities, week, gained)
    }
}

// What the rules need to know of an edit to one quote.
pub spec fn is_sound_edit(before: State, after: State, id: Str, role: Int, today: Date) -> Bool {
  is_in_step(before, after, id)
    and (role >= Role.owner.rank()
      or has_same_past(before.quotes.row(id), after.quotes.row(id), today))
    and (role >= Role.owner.rank()
      or not (before.quotes.row(id) is some(quote) and quote.is_finished(today))
      or identical(after.quotes, before.quotes))
    and after.details.differs_only_at(before.details, id)
    and (after.history.count_under(id) > before.history.count_under(id)
      or (identical(after.quotes, before.quotes) and identical(after.details, before.details)))
}

pub spec fn has_same_past(was: Quote?, now: Quote?, today: Date) -> Bool {
  every week: Week {
    if time.days_between(week, today) >= 7 { booked_in(was, week) == booked_in(now, week) }
  }
}

// The week has the same crew days as it had, and this many more of them are booked.
pub spec fn has_gained(
  was: store.Table<Week, Capacity>,
  now: store.Table<Week, Capacity>,
  week: Week,
  days: Int,
) -> Bool {
  now.row(week)?.crew_days == was.row(week)?.crew_days
    and (now.row(week)?.booked else 0) == (was.row(week)?.booked else 0) + days
}

fn booked_weeks(saved: Quote?) -> List<Week> {
  quote = saved else return []
  if quote.status is :accepted { quote.terms.shares().map(share => share.week) } else { [] }
}

fn booked_in(quote: Quote?, week: Week) -> Int { quote?.booked_in(week) else 0 }

fn keeps_ended_weeks(was: Quote?, now: Quote?, today: Date) -> Bool {
  claim result == has_same_past(was, now, today)

  (booked_weeks(was) + booked_weeks(now)).all(
    week => not weeks.has_ended(week, today) or booked_in(was, week) == booked_in(now, week)
  )
}

pub spec fn is_backdated(was: Terms?, now: Terms, today: Date) -> Bool {
  any week: Week {
    time.days_between(week, today) >= 7
      and now.days_in(week) > 0
      and (was?.days_in(week) else 0) == 0
  }
}

fn enters_ended_week(was: Terms?, now: Terms, today: Date) -> Bool {
  claim result == is_backdated(was, now, today)

  now.shares()
    .any(share => weeks.has_ended(share.week, today) and (was?.days_in(share.week) else 0) == 0)
}

fn State.has_finished(self, id: Str, now: Moment) -> Bool {
  @quotes.get(id) is some(quote) and quote.is_finished(@today(now))
}

pub fn price_in(details: Private<Details>?) -> Price? { contents(try details)?.price }

// The quote's history has gained a line with both prices, by this author.
pub spec fn gains_price_line(
  before: State,
  after: State,
  id: Str,
  author_id: Str,
  was: Price?,
  now: Price?,
) -> Bool {
  any line_id: Text {
    before.history.row((id, line_id)) is none
      and after.history.row((id, line_id)) is some(line)
      and tells_of(line, author_id, was, now)
  }
}

fn finds_price_line(
  before: State,
  after: State,
  id: Str,
  author_id: Str,
  was: Price?,
  now: Price?,
) -> Bool {
  claim result == gains_price_line(before, after, id, author_id, was, now)

  lines = after.history.all().under(id).to_list()
  lines.any(((key, line)) => not before.history.has(key) and tells_of(line, author_id, was, now))
}

fn tells_of(line: Private<Event>, author_id: Str, old_price: Price?, new_price: Price?) -> Bool {
  contents(line) is some(event)
    and event.author_id == author_id
    and event.what is :edited(was, now)
    and was.price == old_price
    and now.price == new_price
}

// The rules see every quote's rows, and show them to nobody. main.stet lets nothing else call this.
fn contents<T>(stored: Private<T>) -> read T? { stored.read(private_rows.read_as(stored.owner)) }
