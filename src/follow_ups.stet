// The customers to chase, and those to warn.
import calls { Seen }
import server/backend { Now, Tx, User }
import ../share/details { Note }
import ../share/load
import ../share/load { Load }
import ../share/reminders { Purpose, Reminder }
import ./answers
import ./history
import ./outlook
import ./quote_list
import ./quote_list { ListedQuote, Version }
import ./state { Quote, State }

pub data FollowUp {
  quote: ListedQuote,
  load: Load,
  is_done: Bool,
  // For a chase, the customers whose jobs would stop fitting if this one said yes.
  squeezes_out: List<Text> = [],
  // For a warning, a week to offer instead.
  other_week: Load? = none,
}

// Each list is in order of week and then of expiry, with the calls that are done at the end.
pub data FollowUps { to_chase: List<FollowUp> = [], to_warn: List<FollowUp> = [] }

export query list(user: User, db: State, now: Now) -> FollowUps {
  today = db.today(now)
  loads = outlook.upcoming_loads(db, user, today)
  var found = FollowUps {}
  for week_load in loads {
    quotes = quote_list.in_week(db, user, today, week_load.week)
    for quote in quotes {
      purpose = week_load.advice(quote.standing, quote.terms.days, db.settings) else continue
      is_done = quote.reminder is some(reminder) and reminder.covers(purpose, today)
      var call = FollowUp { quote, load: week_load, is_done }
      match purpose {
        :chase => {
          call.squeezes_out = rivals(quote, quotes, week_load)
          found.to_chase.push(call)
        }
        :warn => {
          call.other_week = load.other_week(loads, week_load.week, quote.terms.days, today)
          found.to_warn.push(call)
        }
      }
    }
  }

  found.to_chase.sort_by(call => call.is_done)
  found.to_warn.sort_by(call => call.is_done)
  found
}

// The call has been made, so it's logged even if the week has filled or emptied meanwhile.
export mutation log_call(
  user: User,
  edit db: State,
  edit tx: Tx,
  seen: Seen<Version>,
  purpose: Purpose,
  note: Note,
) {
  saved = answers.quote_as_seen(db, user, seen)
  today = db.today(tx.now)
  if saved.standing(today) is not :live {
    fail calls.invalid("This quote is no longer live. You can add a note on its own page.")
  }

  db.quotes.put(seen.value.id, Quote { ..saved, reminder: Reminder { purpose, day: today } })
  history.add(edit db, edit tx, seen.value.id, :called(purpose), note)
}

fn rivals(quote: ListedQuote, same_week: [ListedQuote], week_load: Load) -> List<Text> {
  same_week
    .filter(other => other.id != quote.id and other.standing is :live)
    .filter(other => week_load.squeezes_out(quote.terms.days, other.terms.days))
    .map(other => Text(other.terms.customer))
}
