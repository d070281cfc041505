// Logging what a customer has said.
import calls
import calls { Seen }
import time { Date }
import server/backend { Tx, User }
import ../share/terms { Standing, Status }
import ./access
import ./booking
import ./history
import ./roles { Role }
import ./state { Quote, State }
import ./versions { Version }

// A yes books the job's days in the same transaction that finds them free. `:unanswered` takes back
// an answer that was logged by mistake.
export mutation log(user: User, edit db: State, edit tx: Tx, seen: Seen<Version>, status: Status) {
  // The store's rules would all hold if every answer were refused, or if a yes saved nothing.
  spec day = (old db).today(old tx.now)
  claim if succeeds { is_theirs_as_seen(old db, user, day, seen.value) }
  claim if status is :accepted and is_theirs_as_seen(old db, user, day, seen.value) {
    succeeds == can_be_booked(old db, seen.value.id, day)
  }

  claim if succeeds {
    db.quotes.differs_only_at(old db.quotes, seen.value.id)
      and db.quotes.row(seen.value.id) is some(answered)
      and answered.status == status
      and answered.terms == (old db.quotes).row(seen.value.id)?.terms
  }

  id = seen.value.id
  today = db.today(tx.now)

  // This comes first, so that a screen from before a week ended is told the real reason.
  latest = access.quote_to_change(db, user, id)
  access.check_unlocked(user, latest, latest.terms, status, today)
  saved = versions.quote_as_seen(db, user, today, seen)
  if refusal(saved.standing(today), status) is some(reason) { fail calls.invalid(reason) }

  booking.save(edit db, id, Quote { ..saved, status, revision: saved.revision + 1, reminder: none })
  history.add(edit db, edit tx, id, :answered(status))
}

// The first row that matches wins.
table refusal(standing: Standing, answer: Status) -> Str? {
  :live or :expired | :unanswered => "This quote hasn't been answered."
  :expired          | :accepted   => "This quote has expired. Renew it before you log a yes."
  :live or :expired | _           => none
  :booked           | :canceled   => none
  _                 | :unanswered => none
  _                 | _           => "This quote has been answered already. Reopen it first."
}

spec fn is_theirs_as_seen(db: State, user: User, today: Date, version: Version) -> Bool {
  db.quotes.row(version.id) is some(saved)
    and (saved.estimator_id == user.id or user.role >= Role.owner.rank())
    and saved.revision == version.revision
    and access.details_of(db, user, version.id)?.price == version.price
    and saved.stage(today) == version.stage
}

spec fn can_be_booked(db: State, id: Str, today: Date) -> Bool {
  db.quotes.row(id) is some(saved)
    and saved.standing(today) is :live
    and booking.has_room(db, saved.terms)
}
