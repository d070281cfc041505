// Logging what a customer has said.
import calls
import calls { Seen }
import server/backend { Tx, User }
import ../share/terms { Standing, Status }
import ./access
import ./booking
import ./history
import ./quote_list { Version }
import ./state { Quote, State }

// Returns the quote, if it's the user's to change and is still as they saw it.
pub fn quote_as_seen(db: State, user: User, seen: Seen<Version>) -> Quote {
  saved = access.quote_to_change(db, user, seen.value.id)
  seen.check_unchanged(quote_list.version_of(db, user, seen.value.id, saved))
  saved
}

// A yes books the job's days in the same transaction that finds them free. `:unanswered` takes back
// an answer that was logged by mistake.
export mutation log(user: User, edit db: State, edit tx: Tx, seen: Seen<Version>, status: Status) {
  id = seen.value.id
  saved = quote_as_seen(db, user, seen)
  if refusal(saved.standing(db.today(tx.now)), status) is some(reason) {
    fail calls.invalid(reason)
  }

  booking.save(edit db, id, Quote { ..saved, status, revision: saved.revision + 1, reminder: none })
  history.add(edit db, edit tx, id, :answered(status))
}

// The first row that matches wins.
table refusal(standing: Standing, answer: Status) -> Str? {
  :live or :expired | :unanswered => "This quote hasn't been answered."
  :expired          | :accepted   => "This quote has expired. Renew it before you log a yes."
  :live or :expired | _           => none
  :booked           | :canceled   => none
  _                 | :unanswered => none
  _                 | _           => "This quote has been answered already. Reopen it first."
}
