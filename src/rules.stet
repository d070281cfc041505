// The rules that every change to the saved data has to pass, by subject. Each is checked as the
// change is saved, and each `keeps_rule` is also proved for every mutation, including any that's
// added later. rule_checks.stet has what each one tests.
part of state

pub State is saved_state.Stored {
  keeps_members = true
  keeps_jobs = true
  staff_role = Role.owner.rank()  // The lowest rank for an export that takes `Staff`.

  fn rules(before: State, after: State, edit tx: saved_state.Tx) {
    // A new table won't compile until it's listed here.
    State { names: _, settings, capacities: _, quotes: _, details: _, history: _, senders: _ } =
      after
    is_owner = tx.role >= Role.owner.rank()

    // ## People and the company

    owners_set_names =
      tx.keeps_rule("only an owner can change a name", is_owner or has_same_names(before, after))
    proved require owners_set_names

    tx.guard_rule(
      "an invitation's sender is an owner who can sign in",
      are_senders_owners(after, tx),
    )

    owners_set_crew_and_settings = tx.keeps_rule(
      "only an owner can set crew days or change the settings",
      is_owner or (has_same_crew_days(before, after) and settings == before.settings),
    )
    proved require owners_set_crew_and_settings

    // ## Whose quote it is

    estimators_change_only_their_own = tx.keeps_rule(
      "only its estimator or an owner can change a quote",
      is_owner or changes_only_quotes_of(before, after, tx.user_id),
    )
    proved require estimators_change_only_their_own

    // ## Time that has passed

    finished_jobs_are_locked = tx.keeps_rule(
      "only an owner can change a finished job's terms, price or answer",
      is_owner or has_same_finished_jobs(before, after, tx.now),
    )
    proved require finished_jobs_are_locked

    ended_weeks_are_locked = tx.keeps_rule(
      "only an owner can change the days booked in an ended week",
      is_owner or has_same_ended_weeks(before, after, tx.now),
    )
    proved require ended_weeks_are_locked

    no_job_is_backdated = tx.keeps_rule(
      "no job is put into an ended week where it has no days",
      backdates_no_job(before, after, tx.now),
    )
    proved require no_job_is_backdated

    only_live_quotes_are_accepted = tx.keeps_rule(
      "only a live quote can be accepted",
      accepts_only_live_quotes(before, after, tx.now),
    )
    proved require only_live_quotes_are_accepted

    // ## Details and history

    // access.stet goes by a private row's owner to decide who may see it.
    private_rows_stay_with_their_quote =
      tx.keeps_rule("what's private stays with its own quote", files_rows_by_quote(before, after))
    proved require private_rows_stay_with_their_quote

    no_quote_is_deleted = tx.keeps_rule("no quote is ever deleted", deletes_no_quote(before, after))
    proved require no_quote_is_deleted

    history_is_never_rewritten =
      tx.keeps_rule("history is never rewritten", rewrites_no_history(before, after))
    proved require history_is_never_rewritten

    changes_are_recorded = tx.keeps_rule(
      "each change to a quote adds to its history",
      records_each_change(before, after),
    )
    proved require changes_are_recorded

    prices_are_recorded = tx.keeps_rule(
      "a new price's line has both prices and its author",
      records_each_price(before, after, tx.user_id),
    )
    proved require prices_are_recorded

    // ## What has gone out of date

    new_customers_and_revivals_clear_calls = tx.keeps_rule(
      "a new customer or a revived quote hasn't been called",
      clears_call_if_new_or_revived(before, after, tx.now),
    )
    proved require new_customers_and_revivals_clear_calls

    new_days_clear_calls = tx.keeps_rule(
      "a quote with new days hasn't been called",
      clears_call_if_days_change(before, after),
    )
    proved require new_days_clear_calls

    // That's how an answer from a screen that's out of date is noticed.
    revisions_rise = tx.keeps_rule(
      "new terms or a new status make a new revision",
      raises_revisions(before, after),
    )
    proved require revisions_rise
  }

  // ## The booked days

  // Capacity's `where` keeps `booked` within the crew days. Together with this, that means that no
  // two accepted quotes ever share a day.
  fn invariants(before: State, after: State, edit checks: saved_state.Checks) {
    booked_days_add_up = checks.keeps_rule(
      "a week's booked days are those of its accepted quotes",
      all_add_up(before, after),
    )
    proved require booked_days_add_up
  }
}
