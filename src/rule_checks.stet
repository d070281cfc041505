// What each rule in rules.stet tests of a change, under the same headings.
part of state

// ## People and the company

fn has_same_names(before: State, after: State) -> Bool {
  after.names.all_changes(before.names, (_, _, _) => false)
}

fn are_senders_owners(after: State, tx: saved_state.Tx) -> Bool {
  after.senders.all().values().all(id => {
    tx.members.get(id) is some(sender) and sender.role >= Role.owner.rank() and not sender.disabled
  })
}

fn has_same_crew_days(before: State, after: State) -> Bool {
  after.capacities.all_changes(before.capacities, (_, was, now) => was?.crew_days == now?.crew_days)
}

// ## Whose quote it is

fn changes_only_quotes_of(before: State, after: State, user_id: Str) -> Bool {
  State { quotes, details, history, .. } = after
  quotes.all_old_rows(before.quotes, quote => quote.estimator_id == user_id)
    and quotes.all_new_values(before.quotes, quote => quote.estimator_id, id => id == user_id)
    and details.all_changes(before.details, (id, _, _) => quotes.get(id)?.estimator_id == user_id)
    and history.all_changes(
      before.history,
      (key, _, _) => quotes.get(key.0)?.estimator_id == user_id,
    )
}

// ## Time that has passed

fn has_same_finished_jobs(before: State, after: State, at: Moment) -> Bool {
  after.quotes.all_changes(before.quotes, (id, _, _) => not before.has_finished(id, at))
    and after.details.all_changes(before.details, (id, was, now) => {
      price_in(was) == price_in(now) or not before.has_finished(id, at)
    })
}

fn has_same_ended_weeks(before: State, after: State, at: Moment) -> Bool {
  after.quotes.all_changes(
    before.quotes,
    (_, was, now) => keeps_ended_weeks(was, now, before.today(at)),
  )
    and after.capacities.all_changes(before.capacities, (week, was, now) => {
      was?.booked == now?.booked or not weeks.has_ended(week, before.today(at))
    })
}

fn backdates_no_job(before: State, after: State, at: Moment) -> Bool {
  after.quotes.all_changes(before.quotes, (_, was, now) => {
    quote = now else return true
    not enters_ended_week(was?.terms, quote.terms, before.today(at))
  })
}

fn accepts_only_live_quotes(before: State, after: State, at: Moment) -> Bool {
  after.quotes.all_changes(before.quotes, (_, was, now) => {
    now?.status != :accepted
      or (was is some(quote) and quote.standing(before.today(at)) is :live | :booked)
  })
}

fn keeps_ended_weeks(was: Quote?, now: Quote?, today: Date) -> Bool {
  claim result == has_same_past(was, now, today)

  (booked_weeks(was) + booked_weeks(now)).all(
    week => not weeks.has_ended(week, today) or booked_in(was, week) == booked_in(now, week)
  )
}

fn enters_ended_week(was: Terms?, now: Terms, today: Date) -> Bool {
  claim result == is_backdated(was, now, today)

  now.shares()
    .any(share => weeks.has_ended(share.week, today) and (was?.days_in(share.week) else 0) == 0)
}

fn State.has_finished(self, id: Str, now: Moment) -> Bool {
  @quotes.get(id) is some(quote) and quote.is_finished(@today(now))
}

// ## Details and history

fn files_rows_by_quote(before: State, after: State) -> Bool {
  after.details.all_changes(before.details, (id, _, now) => now?.owner == id)
    and after.history.all_changes(before.history, (key, _, now) => now?.owner == key.0)
}

fn deletes_no_quote(before: State, after: State) -> Bool {
  after.quotes.all_changes(before.quotes, (_, _, now) => now is not none)
}

fn rewrites_no_history(before: State, after: State) -> Bool {
  after.history.all_old_rows(before.history, _ => false)
}

fn records_each_change(before: State, after: State) -> Bool {
  after.quotes.all_changes(before.quotes, (id, _, _) => gains_line(before, after, id))
    and after.details.all_changes(before.details, (id, _, _) => gains_line(before, after, id))
}

fn records_each_price(before: State, after: State, author_id: Str) -> Bool {
  after.details.all_changes(before.details, (id, was, now) => {
    (old_price, new_price) = (price_in(was), price_in(now))
    was is none
      or old_price == new_price
      or finds_price_line(before, after, id, author_id, old_price, new_price)
  })
}

fn gains_line(before: State, after: State, id: Str) -> Bool {
  after.history.count_under(id) > before.history.count_under(id)
}

fn finds_price_line(
  before: State,
  after: State,
  id: Str,
  author_id: Str,
  was: Price?,
  now: Price?,
) -> Bool {
  claim result == gains_price_line(before, after, id, author_id, was, now)

  lines = after.history.all().under(id).to_list()
  lines.any(((key, line)) => not before.history.has(key) and tells_of(line, author_id, was, now))
}

fn tells_of(line: Private<Event>, author_id: Str, old_price: Price?, new_price: Price?) -> Bool {
  contents(line) is some(event)
    and event.author_id == author_id
    and event.what is :edited(was, now)
    and was.price == old_price
    and now.price == new_price
}

// The rules see every quote's rows, and show them to nobody. main.stet lets nothing else call this.
fn contents<T>(stored: Private<T>) -> read T? { stored.read(private_rows.read_as(stored.owner)) }

// ## What has gone out of date

fn clears_call_if_new_or_revived(before: State, after: State, at: Moment) -> Bool {
  after.quotes.all_changes(before.quotes, (_, was, now) => {
    (some(earlier), some(later)) = (was, now) else return true
    today = before.today(at)
    is_revived = earlier.standing(today) is not :live and later.standing(today) is :live
    later.reminder is none or (later.terms.customer == earlier.terms.customer and not is_revived)
  })
}

// This compares the days itself, since the code that it checks goes by `has_days_of`.
fn clears_call_if_days_change(before: State, after: State) -> Bool {
  after.quotes.all_changes(before.quotes, (_, was, now) => {
    (some(earlier), some(later)) = (was, now) else return true
    later.reminder is none
      or (later.terms.week == earlier.terms.week
        and later.terms.days == earlier.terms.days
        and later.terms.later_days == earlier.terms.later_days)
  })
}

fn raises_revisions(before: State, after: State) -> Bool {
  after.quotes.all_changes(before.quotes, (_, was, now) => {
    (some(earlier), some(later)) = (was, now) else return true
    is_unchanged = later.terms == earlier.terms and later.status == earlier.status
    later.revision > earlier.revision or (is_unchanged and later.revision == earlier.revision)
  })
}

// ## The booked days

// Tests `is_balanced` for the weeks which a change has touched.
fn all_add_up(before: State, after: State) -> Bool {
  claim if is_balanced(before, after) { result }

  changed_weeks_add_up =
    after.capacities.all_changes(before.capacities, (week, _, _) => adds_up(before, after, week))

  // At a start every row is new, so a week that's been added up mustn't be again for each job.
  other_weeks_add_up = after.quotes.all_changes(before.quotes, (_, was, now) => {
    (booked_weeks(was) + booked_weeks(now)).all(week => {
      after.capacities.get(week) != before.capacities.get(week) or adds_up(before, after, week)
    })
  })

  changed_weeks_add_up and other_weeks_add_up
}

fn adds_up(before: State, after: State, week: Week) -> Bool {
  claim if is_balanced(before, after) { result }

  gained =
    (after.capacities.get(week)?.booked else 0) - (before.capacities.get(week)?.booked else 0)
  after.quotes.total_change(before.quotes, quote => quote.booked_in(week)) == i128(gained)
}

fn booked_weeks(saved: Quote?) -> List<Week> {
  quote = saved else return []
  if quote.status is :accepted { quote.terms.shares().map(share => share.week) } else { [] }
}

fn booked_in(quote: Quote?, week: Week) -> Int { quote?.booked_in(week) else 0 }
