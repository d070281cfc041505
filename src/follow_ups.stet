// The customers to chase, and those to warn.
import server/backend { Now, User }
import ../share/load
import ../share/load { Load }
import ./outlook
import ./quote_list
import ./quote_list { ListedQuote }
import ./state { State }

pub data FollowUp {
  quote: ListedQuote,
  load: Load,
  // For a chase, the customers whose jobs would stop fitting if this one said yes.
  squeezes_out: List<Text> = [],
  // For a warning, a week to offer instead.
  other_week: Load? = none,
}

// Each list has the earliest week first, and within a week, the quote that expires soonest.
pub data FollowUps { to_chase: List<FollowUp> = [], to_warn: List<FollowUp> = [] }

export query list(user: User, db: State, now: Now) -> FollowUps {
  today = db.today(now)
  loads = outlook.upcoming_loads(db, user, today)
  var found = FollowUps {}
  for week_load in loads {
    quotes = quote_list.in_week(db, user, today, week_load.week)
    for quote in quotes {
      match week_load.advice(quote.standing, quote.terms.days, db.settings) {
        :chase => {
          squeezes_out = rivals(quote, quotes, week_load)
          found.to_chase.push(FollowUp { quote, load: week_load, squeezes_out })
        }
        :warn => {
          other_week = load.other_week(loads, week_load.week, quote.terms.days, today)
          found.to_warn.push(FollowUp { quote, load: week_load, other_week })
        }
        :wait => {}
      }
    }
  }

  found
}

fn rivals(quote: ListedQuote, same_week: [ListedQuote], week_load: Load) -> List<Text> {
  same_week
    .filter(other => other.id != quote.id and other.standing is :live)
    .filter(other => week_load.squeezes_out(quote.terms.days, other.terms.days))
    .map(other => Text(other.terms.customer))
}
