// The customers to chase, and those to warn.
part follow_ups_spec

import calls { Seen }
import time { Date }
import server/backend { Now, Tx, User }
import ../share/details { Note }
import ../share/load { Load }
import ../share/needs { Need, advice }
import ../share/offers { Offer }
import ../share/reminders { Purpose, Reminder }
import ../share/rivals { Rivals }
import ../share/terms { Terms }
import ../share/weeks
import ../share/weeks { Week }
import ./history
import ./outlook
import ./quote_list
import ./quote_list { ListedQuote }
import ./squeezes { Contest }
import ./state { Capacity, Quote, State }
import ./versions { Version }

pub data FollowUp {
  quote: ListedQuote,
  // For a chase, each of the job's weeks. For a warning, those that lack room.
  needs: List<Need>,
  is_done: Bool,
  // For a chase, whom a yes would leave no room for.
  squeezes_out: Rivals = Rivals {},
  // For a warning, what to offer instead.
  offer: Offer = :nothing,
}

// Each list is in order of first week and then of expiry, with the calls that are done at the end.
pub data FollowUps { to_chase: List<FollowUp> = [], to_warn: List<FollowUp> = [] }

export query list(user: User, db: State, now: Now) -> FollowUps {
  claim succeeds and is_right_list(result.to_chase, :chase, db, db.today(now))
  claim succeeds and is_right_list(result.to_warn, :warn, db, db.today(now))
  claim succeeds
    and offers_best_weeks(
      result.to_warn,
      outlook.upcoming_loads(db, user, db.today(now)),
      db.today(now),
    )
  claim succeeds and hides_details(result, db, user)

  today = db.today(now)
  loads = outlook.upcoming_loads(db, user, today)
  contest = Contest(db, user, today, loads)
  var found = FollowUps {}
  for done, week_load in loads {
    // Each claim above holds of the weeks so far.
    invariant covers_weeks(found.to_chase, :chase, db, today, loads[..done])
    invariant covers_weeks(found.to_warn, :warn, db, today, loads[..done])
    invariant offers_best_weeks(found.to_warn, loads, today)
    invariant hides_details(found, db, user)

    quotes = quote_list.in_week(db, user, today, week_load.week)
    found.to_chase.append(calls_in_week(:chase, db, today, loads, contest, week_load, quotes))
    found.to_warn.append(calls_in_week(:warn, db, today, loads, contest, week_load, quotes))
  }

  put_done_last(edit found.to_chase)
  put_done_last(edit found.to_warn)
  found
}

// A quote is listed under its first week.
fn calls_in_week(
  purpose: Purpose,
  db: State,
  today: Date,
  loads: [Load],
  contest: Contest,
  week_load: Load,
  quotes: [ListedQuote],
) -> List<FollowUp> {
  proved require outlook.is_true_outlook(loads, db, today)
  proved require quote_list.is_whole_week(quotes, db, today, week_load.week)
  claim every call in result {
    call.quote.terms.week == week_load.week and is_right_call(call, purpose, db, today)
  }

  claim misses_nobody(result, purpose, db, today, week_load.week)
  claim is_soonest_first(result)
  claim if purpose is :warn { offers_best_weeks(result, loads, today) }
  claim every call in result {
    any quote in quotes { identical(call.quote, quote) }
  }

  var found = List<FollowUp>()
  for done, quote in quotes {
    invariant every call in found {
      call.quote.terms.week == week_load.week and is_right_call(call, purpose, db, today)
    }

    invariant every call in found {
      any i in 0..done { identical(call.quote, quotes[i]) }
    }

    invariant every earlier in quotes[..done] {
      if earlier.terms.week == week_load.week
          and earlier.standing is :live
          and has_reason(earlier.terms, purpose, db, today) {
        found.any(call => call.quote.id == earlier.id)
      }
    }

    invariant is_soonest_first(found)
    invariant if purpose is :warn { offers_best_weeks(found, loads, today) }

    if quote.terms.week == week_load.week and is_advised(purpose, db, today, loads, quote) {
      found.push(call_about(purpose, db, today, loads, contest, quote))
    }
  }

  found
}

fn is_advised(purpose: Purpose, db: State, today: Date, loads: [Load], quote: ListedQuote) -> Bool {
  proved require outlook.is_true_outlook(loads, db, today)
  claim result == (quote.standing is :live and has_reason(quote.terms, purpose, db, today))

  needs = outlook.needs_of(quote.terms, loads, db, today)
  prove every need in needs {
    need.is_short() == lacks_room(quote.terms, need.load.week, db, today)
  }

  prove needs.any(need => need.is_short()) == has_reason(quote.terms, :warn, db, today)
  prove needs.all(need => need.fits()) == fits_everywhere(quote.terms, db, today)

  advice(needs, quote.standing, db.settings) == purpose
}

fn call_about(
  purpose: Purpose,
  db: State,
  today: Date,
  loads: [Load],
  contest: Contest,
  quote: ListedQuote,
) -> FollowUp {
  proved require outlook.is_true_outlook(loads, db, today)
  claim identical(result.quote, quote)
  claim result.is_done == (quote.reminder is some(told) and told.covers(purpose, today))
  claim if has_reason(quote.terms, purpose, db, today) {
    names_right_weeks(result.needs, quote.terms, purpose, db, today)
  }

  claim if purpose is :warn {
    offers.is_right_offer(result.offer, loads, quote.terms, today)
  }

  is_done = quote.reminder is some(reminder) and reminder.covers(purpose, today)
  needs = outlook.needs_of(quote.terms, loads, db, today)
    .filter(need => purpose is :chase or need.is_short())
  var call = FollowUp { quote, needs, is_done }
  match purpose {
    :chase => call.squeezes_out = contest.rivals_of(quote.id, quote.terms)
    :warn => call.offer = offers.best(loads, quote.terms, today)
  }

  call
}

fn put_done_last(edit listed: List<FollowUp>) {
  proved require is_soonest_first(listed)
  claim is_permutation(listed, old listed)
  claim is_in_order(listed)

  listed.sort_by(call => call.is_done)
}

// The call has been made, so it's logged even if the week has filled or emptied meanwhile.
export mutation log_call(
  user: User,
  edit db: State,
  edit tx: Tx,
  seen: Seen<Version>,
  purpose: Purpose,
  note: Note,
) {
  today = db.today(tx.now)
  saved = versions.quote_as_seen(db, user, today, seen)
  if saved.standing(today) is not :live {
    fail calls.invalid("This quote is no longer live. You can add a note on its own page.")
  }

  db.quotes.put(seen.value.id, Quote { ..saved, reminder: Reminder { purpose, day: today } })
  history.add(edit db, edit tx, seen.value.id, :called(purpose), note)
}
