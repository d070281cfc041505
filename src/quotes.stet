// Recording quotes, editing them and handing them over.
import calls
import calls { Edit, Seen }
import time { Date }
import server/backend { Staff, Tx, User }
import server/private_rows { Private }
import ../share/deals { Deal }
import ../share/details { Details }
import ../share/terms { Terms, WeekCount }
import ../share/weeks
import ../share/weeks { Week }
import ./access
import ./account
import ./booking
import ./history
import ./roles { Role }
import ./state { Quote, State }
import ./versions { Version }

// All that's typed into the form for a quote.
pub data Entry { terms: Terms, details: Details }

fn Entry.deal(self) -> Deal { Deal { terms: @terms, price: @details.price } }

fn Entry.with_days_of(self, other: Terms) -> Entry {
  Entry { ..self, terms: @terms.with_days_of(other) }
}

// ## Recording

// Returns the new quote's id. It needn't fit, since a quote books nothing.
// allow(mass-assignment): an Entry has no estimator and no status.
export mutation add(user: User, edit db: State, edit tx: Tx, entry: Entry) -> Text {
  today = db.today(tx.now)
  weeks.check_upcoming(entry.terms.week, today, field: "terms.week")
  check_new_weeks(none, entry.terms, today)
  check_expiry(entry.terms, today)

  id = tx.new_id()
  db.quotes.insert(id, Quote { estimator_id: user.id, terms: entry.terms })
  db.details.insert(id, Private(id, entry.details))
  history.add(edit db, edit tx, id, :recorded(entry.terms))
  id
}

// ## Editing

// What an edit form was showing when its save was pressed.
pub data AsShown {
  // How many of the job's weeks had ended, by which the page decided what to warn an owner of.
  weeks_over: WeekCount,
  // The form's first week and days, or none if they've been edited.
  untouched_days: Terms?,
}

// Saves the edit form, in site/src/quote_form.stet.
// allow(mass-assignment): an Entry has no estimator and no status.
export mutation change(
  user: User,
  edit db: State,
  edit tx: Tx,
  id: Text,
  edited: Edit<Entry>,
  shown: AsShown,
) -> Entry {
  claim if succeeds and shown.untouched_days is not none {
    (old db).quotes.row(id) is some(earlier)
      and db.quotes.row(id) is some(later)
      and later.terms.week == earlier.terms.week
      and later.terms.days == earlier.terms.days
      and later.terms.later_days == earlier.terms.later_days
  }

  // The store's rules are proved from these.
  claim if succeeds {
    state.is_sound_edit(old db, db, id, user.role, (old db).today(old tx.now))
  }

  spec old_price = state.price_in((old db).details.row(id))
  claim if succeeds { state.price_in(db.details.row(id)) == result.details.price }
  claim if succeeds and result.details.price != old_price {
    state.gains_price_line(old db, db, id, old tx.user_id, old_price, result.details.price)
      and (old db).quotes.row(id) is some(quote)
      and access.is_unfinished_or_owner(user, quote, (old db).today(old tx.now))
  }

  saved = access.quote_to_change(db, user, id)
  was = entry_of(db, user, id, saved)
  entry = entry_to_save(edited, was, shown.untouched_days)
  revise(edit db, edit tx, user, id, saved, was, entry)

  // This comes last, so that nobody is told to save again an edit that would be refused anyway.
  // Failing here undoes what `revise` has written.
  check_warned(saved, entry.terms, shown.weeks_over, db.today(tx.now))
  entry
}

// Fails if someone else has changed the quote since the form showed it. But if the form's days
// weren't touched, new days don't count as a change, and the job keeps them.
fn entry_to_save(edited: Edit<Entry>, stored: Entry, untouched_days: Terms?) -> Entry {
  shown_days = untouched_days else return edited.over(stored)
  as_the_form_had_it = stored.with_days_of(shown_days)
  typed = edited.over(as_the_form_had_it)
  typed.with_days_of(stored.terms)
}

// Stops an edit that takes a job out of a week which has ended since the page was drawn.
fn check_warned(saved: Quote, terms: Terms, shown_as_over: WeekCount, today: Date) {
  warned_of = saved.terms.weeks_given_up(shown_as_over, terms)
  if saved.terms.weeks_given_up(saved.weeks_over(today), terms).size > warned_of.size {
    fail calls.invalid(
      "One of this job's weeks has just ended. Check the change, and save it again."
    )
  }
}

// Shifts the whole job to a suggested first week, unless it no longer fits there.
export mutation move(user: User, edit db: State, edit tx: Tx, seen: Seen<Version>, week: Week) {
  saved = versions.quote_as_seen(db, user, db.today(tx.now), seen)
  was = entry_of(db, user, seen.value.id, saved)
  terms = Terms { ..saved.terms, week }
  revise(edit db, edit tx, user, seen.value.id, saved, was, Entry { ..was, terms })

  // A booked job's room is checked as it's saved, once its own days have been freed.
  if saved.status is not :accepted { booking.check_room(db, terms) }
}

// ## Saving an edit or a move

fn entry_of(db: State, user: User, id: Str, saved: Quote) -> Entry {
  claim result.details.price == state.price_in(db.details.row(id))

  details = access.details_of(db, user, id) else panic("every quote has details")
  Entry { terms: saved.terms, details }
}

// Saves whatever differs between two entries, and says so in the history.
fn revise(edit db: State, edit tx: Tx, user: User, id: Str, saved: Quote, was: Entry, now: Entry) {
  proved require db.quotes.row(id) is some(row) and identical(row, saved)
  proved require identical(was.terms, saved.terms)
  claim if succeeds {
    state.is_sound_edit(old db, db, id, user.role, (old db).today(old tx.now))
  }

  claim if succeeds and was.details.price == state.price_in((old db).details.row(id)) {
    state.price_in(db.details.row(id)) == now.details.price
  }

  claim if succeeds and now.details.price != was.details.price {
    state.gains_price_line(old db, db, id, old tx.user_id, was.details.price, now.details.price)
  }

  today = db.today(tx.now)
  if now.details.price != was.details.price { access.check_unfinished_or_owner(user, saved, today) }

  if now.terms != was.terms { save_terms(edit db, user, id, saved, now.terms, today) }
  if now.details != was.details { db.details.put(id, Private(id, now.details)) }
  record_edit(edit db, edit tx, id, was, now)
}

fn record_edit(edit db: State, edit tx: Tx, id: Str, was: Entry, now: Entry) {
  claim if now.terms != was.terms or now.details != was.details {
    db.history.count_under(id) > (old db).history.count_under(id)
  }

  claim if now.details.price != was.details.price {
    state.gains_price_line(old db, db, id, old tx.user_id, was.details.price, now.details.price)
  }

  apart_from_price = Details { ..now.details, price: was.details.price }
  if apart_from_price != was.details { history.add(edit db, edit tx, id, :details_edited) }
  if now.deal() != was.deal() {
    history.add(edit db, edit tx, id, :edited(was.deal(), now.deal()))
  }
}

// Dates that are left alone aren't checked, so that a name can be corrected on an old quote. Nor
// is the expiry date of a job that has begun, or a first week in which it's already booked.
fn save_terms(edit db: State, user: User, id: Str, saved: Quote, terms: Terms, today: Date) {
  claim if succeeds {
    state.is_in_step(old db, db, id) and access.is_unfinished_or_owner(user, saved, today)
  }

  claim if succeeds and user.role < Role.owner.rank() {
    state.has_same_past(saved, db.quotes.row(id), today)
  }

  claim if succeeds { not state.is_backdated(saved.terms, terms, today) }

  access.check_unlocked(user, saved, terms, saved.status, today)
  checks_expiry = terms.expires != saved.terms.expires and saved.weeks_over(today) == 0
  has_new_start = terms.week != saved.terms.week and saved.booked_in(terms.week) == 0
  if has_new_start or checks_expiry {
    weeks.check_upcoming(terms.week, today, field: "terms.week")
    if saved.status is :unanswered { check_expiry(terms, today) }
  }

  check_new_weeks(saved.terms, terms, today)
  reminder = if is_fresh_promise(saved, terms, today) { none } else { saved.reminder }
  booking.save(edit db, id, Quote { ..saved, terms, revision: saved.revision + 1, reminder })
}

// Whether these terms make a call due again, since what the customer was told no longer counts.
fn is_fresh_promise(saved: Quote, terms: Terms, today: Date) -> Bool {
  is_renewed = saved.standing(today) is :expired and terms.standing(saved.status, today) is :live
  is_renewed or terms.customer != saved.terms.customer or not terms.has_days_of(saved.terms)
}

// A job may stay in a week that has ended, but can only enter one that's in the outlook.
fn check_new_weeks(was: Terms?, now: Terms, today: Date) {
  claim if succeeds { not state.is_backdated(was, now, today) }

  for share in now.shares() {
    is_new = (was?.days_in(share.week) else 0) == 0
    if is_new and not weeks.is_upcoming(share.week, today) {
      reason = if share.week < today { "has ended" } else { "is beyond the year ahead" }
      fail calls.invalid(
        "The week of {weeks.name(share.week)} {reason}, so the job can't be given days in it.",
        field: "terms.later_days",
      )
    }
  }
}

fn check_expiry(terms: Terms, today: Date) {
  if terms.expires < today {
    fail calls.invalid("That date has already passed.", field: "terms.expires")
  }
}

// ## Handing over

export mutation hand_over(staff: Staff, edit db: State, edit tx: Tx, id: Text, estimator_id: Text) {
  saved = access.quote(db, User.of_staff(staff), id)
  can_sign_in =
    tx.members.get(estimator_id) is some(member) and not member.disabled and not member.invited
  if not can_sign_in { fail calls.invalid("Choose someone who can sign in.") }
  if estimator_id == saved.estimator_id { return }

  db.quotes.put(id, Quote { ..saved, estimator_id })
  history.add(edit db, edit tx, id, :handed_to(account.name_of(db, estimator_id)))
}
