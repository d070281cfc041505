// What each week's work is worth. A total would give a colleague's price away, so each user's
// counts only the jobs that they may work on.
import time { Date }
import server/backend { Now, User }
import ../share/parts
import ../share/weeks
import ../share/weeks { Week }
import ./access
import ./state { State }

// Some jobs' parts of a week, and how many of those jobs have a price, have none, or have one that
// isn't the user's to know about. Two prices can add up to more cents than an Int holds.
pub data Tally { cents: i128 = 0, priced: Int = 0, unpriced: Int = 0, hidden: Int = 0 }

pub data Worth { key week: Week, booked: Tally, quoted: Tally }

// This week and the rest of the year ahead.
export query upcoming(user: User, db: State, now: Now) -> List<Worth> {
  today = db.today(now)
  weeks.upcoming(today).map(week => of_week(db, user, today, week))
}

pub fn of_week(db: State, user: User, today: Date, week: Week) -> Worth {
  var worth = Worth { week, booked: Tally {}, quoted: Tally {} }
  for (id, quote) in access.quotes_in(db, user, week) {
    standing = quote.standing(today)
    if standing is not :booked | :live { continue }
    edit tally = if standing is :booked { worth.booked } else { worth.quoted }
    match access.details_of(db, user, id) {
      none => tally.hidden += 1
      some(details) => if details.price is some(price) {
        tally.cents += parts.in_week(quote.terms, price, week)
        tally.priced += 1
      } else {
        tally.unpriced += 1
      }
    }
  }

  worth
}
