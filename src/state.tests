// These tests break each rule in rules.stet on purpose. The mutations never do, so nothing else
// would notice if a rule were weakened or removed.
import ../share/deals { Deal }
import ../share/terms { spread }
import ../share/weeks { march }
import ./booking

fn anns_quote(status: Status = :unanswered) -> Quote {
  revision = if status is :unanswered { 1 } else { 2 }
  Quote {
    estimator_id: "ann",
    terms: spread("Abbot", [6], week: 15, expires: 12),
    status,
    revision,
  }
}

fn event(quote_id: Str, note: Note) -> Private<Event> {
  Private(quote_id, Event {
    at: Moment.epoch(),
    author_id: "ann",
    what: :answered(:declined),
    note,
  })
}

// Returns the rule that this edit breaks, or "". It starts from a week of ten crew days, for which
// Ann has one quote. Olga is the owner.
fn broken_by(
  user_id: Str,
  day: Int = 1,
  status: Status = :unanswered,
  make_edit: fn(edit State),
) -> Text {
  var before = State {}
  before.names.put("ann", "Ann")
  booked = if status is :accepted { 6 } else { 0 }
  before.capacities.put(march(15), Capacity { crew_days: 10, booked })
  before.quotes.put("1", anns_quote(status))
  before.details.put("1", Private("1", Details { price: 4000.00 }))
  before.history.put(("1", "first"), event("1", "Left a message"))
  broken_from(before, user_id, day, make_edit)
}

fn broken_from(before: State, user_id: Str, day: Int, make_edit: fn(edit State)) -> Text {
  role: Role = if user_id == "olga" { :owner } else { :estimator }
  var after = copy before, tx = saved_state.fake_tx(user_id, march(day).start_of_day(), role.rank())
  make_edit(edit after)
  saved_state.run_rules(before, after, edit tx)
  if tx.broken_rule is some(rule) { "{rule.text()}" } else { "" }
}

fn add_line(edit db: State) { db.history.put(("1", "second"), event("1", "")) }

// Replaces Ann's quote and says so in its history, but leaves the booked days alone.
fn replace_quote(edit db: State, quote: Quote) {
  db.quotes.put("1", quote)
  add_line(edit db)
}

fn replace_details(edit db: State) {
  db.details.put("1", Private("1", Details { phone: "555 0100", price: 4000.00 }))
  add_line(edit db)
}

// Cuts the price from 4,000 to 400, with a line of history that says what it's told to.
fn cut_price(edit db: State, author_id: Str, was: Price? = 4000.00, now: Price? = 400.00) {
  terms = anns_quote().terms
  what = Happening.edited(Deal { terms, price: was }, Deal { terms, price: now })
  db.details.put("1", Private("1", Details { price: 400.00 }))
  db.history.put(("1", "second"), Private("1", Event {
    at: Moment.epoch(),
    author_id,
    what,
    note: "",
  }))
}

fn accept(edit db: State) { save(edit db, anns_quote(:accepted)) }

fn save(edit db: State, quote: Quote) {
  booking.save(edit db, "1", quote) catch _ { panic("it fits") }
  add_line(edit db)
}

test "only an owner can change a name" {
  expect broken_by("olga", db => db.names.put(each("ann", "olga"), "Lee")) == ""
  expect broken_by(each("ann", "bo", ""), db => db.names.put(each("ann", "bo"), "Owner"))
    .contains("change a name")
  expect broken_by("ann", db => db.names.remove("ann")).contains("change a name")
}

test "an invitation's sender is an owner who can sign in" {
  expect broken_by("olga", db => db.senders.put("ann", "nobody")).contains("invitation's sender")

  (role, is_disabled) = (each(Role.all), each(false, true))
  var db = State {}, tx = saved_state.fake_tx("olga", Moment.epoch(), Role.owner.rank())
  bea = members.add_account(edit tx, "bea", members.no_password(), database)
  members.set_role(edit tx, bea.id, role.rank(), members.allowed_by_app(), database)
  if is_disabled {
    members.disable(edit tx, bea.id, members.allowed_by_app(), database)
  }

  db.senders.put("ann", bea.id)
  saved_state.run_rules(db, db, edit tx)
  expect (tx.broken_rule is none) == (role is :owner and not is_disabled)
}

test "only an owner can set crew days or change the settings" {
  more_days = Capacity { crew_days: 12, booked: 0 }
  expect broken_by("olga", db => db.capacities.put(march(15), more_days)) == ""
  expect broken_by("ann", db => db.capacities.put(march(each(8, 15)), more_days))
    .contains("only an owner")
  expect broken_by("olga", db => { db.settings.thin_below = 50 }) == ""
  expect broken_by("ann", db => { db.settings.thin_below = 50 }).contains("only an owner")
}

test "only its estimator or an owner can change a quote" {
  declined = anns_quote(:declined)
  expect broken_by(each("ann", "olga"), db => replace_quote(edit db, declined)) == ""
  expect broken_by("bo", db => db.quotes.put(each("1", "2"), declined)).contains("its estimator")

  bos = Quote { ..anns_quote(), estimator_id: "bo" }
  expect broken_by(each("ann", "bo"), db => db.quotes.put("1", bos)).contains("its estimator")
}

test "only a live quote can be accepted" {
  expect broken_by("ann", day: 12, accept) == ""
  expect broken_by("olga", day: 13, accept).contains("only a live quote")
  expect broken_by("olga", status: each(:declined, :canceled), accept).contains("only a live quote")
  expect broken_by("olga", db => db.quotes.put("2", anns_quote(:accepted)))
    .contains("only a live quote")
}

test "only an owner can change a finished job's terms, price or answer" {
  (who, day, is_allowed) = each(("ann", 21, true), ("ann", 22, false), ("olga", 22, true))
  booked = Quote { ..anns_quote(:accepted), revision: 3 }
  changed = each(
    Quote { ..booked, terms: spread("Abbott", [6], expires: 12) },
    Quote { ..booked, status: :canceled },
  )
  for_quote = broken_by(who, day: day, status: :accepted, db => save(edit db, changed))
  for_price = broken_by(who, day: day, status: :accepted, db => cut_price(edit db, who))
  for rule in [for_quote, for_price] {
    expect if is_allowed { rule == "" } else { rule.contains("a finished job") }
  }

  expect broken_by(who, day: day, status: :accepted, replace_details) == ""
}

// Ann's job is booked for 6+0+2 from March 15, and gets these terms and this status.
fn broken_by_rebooking(user_id: Str, day: Int, terms: Terms, status: Status = :accepted) -> Text {
  var before = State {}
  for week in [8, 15, 22, 29, 36] {
    before.capacities.put(march(week), Capacity { crew_days: 10, booked: 0 })
  }

  booked = Quote { ..anns_quote(:accepted), terms: spread("Abbot", [6, 0, 2]) }
  booking.save(edit before, "1", booked) catch _ { panic("it fits") }
  broken_from(before, user_id, day, db => save(edit db, Quote {
    ..booked,
    terms,
    status,
    revision: 3,
  }))
}

test "only an owner can change the days booked in an ended week" {
  (terms, status) = each(
    (spread("Abbot", [5, 0, 2]), Status.accepted),
    (spread("Abbot", [6, 0, 2], week: 22), Status.accepted),
    (spread("Abbot", [6, 0, 2]), Status.canceled),
  )
  expect broken_by_rebooking("ann", 21, terms, status) == ""
  expect broken_by_rebooking("ann", 22, terms, status).contains("days booked in an ended week")
  expect broken_by_rebooking("olga", 22, terms, status) == ""
  expect broken_by_rebooking("ann", 22, spread("Abbot", [6, 1])) == ""
}

test "no job is put into an ended week where it has no days" {
  expect broken_by_rebooking("olga", 28, spread("Abbot", [6, 1, 2])) == ""
  backdated = each(spread("Abbot", [6, 1, 2]), spread("Abbot", [1, 6, 0, 2], week: 8))
  expect broken_by_rebooking("olga", 29, backdated).contains("where it has no days")
}

test "no quote is ever deleted" {
  expect broken_by("olga", db => db.quotes.remove("1")).contains("ever deleted")
}

test "a week's booked days are those of its accepted quotes" {
  expect broken_by("olga", db => replace_quote(edit db, anns_quote(:accepted)))
    .contains("booked days")
  one_booked = Capacity { crew_days: 10, booked: 1 }
  expect broken_by("olga", db => db.capacities.put(march(15), one_booked)).contains("booked days")
}

test "a job is booked in all of its weeks or in none" {
  longer = Quote { ..anns_quote(:accepted), terms: spread("Abbot", [6, 2]), revision: 3 }
  booked: Int? = each(none, 0, 1, 2)
  rule = broken_by("olga", status: :accepted, db => {
    if booked is some(days) {
      db.capacities.put(march(22), Capacity { crew_days: 9, booked: days })
    }

    replace_quote(edit db, longer)
  })

  expect if booked == 2 { rule == "" } else { rule.contains("booked days") }
}

test "a quote's details are changed only by those who work on it, and stay with it" {
  expect broken_by("ann", replace_details) == ""
  expect broken_by("bo", db => db.details.put("1", Private("1", Details {})))
    .contains("its estimator")
  expect broken_by("ann", db => db.details.put("1", Private("2", Details {})))
    .contains("its own quote")
}

test "history is added to only by those who work on its quote, and is never rewritten" {
  expect broken_by("ann", db => db.history.put(("1", "second"), event("1", ""))) == ""
  expect broken_by("bo", db => db.history.put(("1", "second"), event("1", "")))
    .contains("its estimator")
  expect broken_by("ann", db => db.history.put(("1", "second"), event("2", "")))
    .contains("its own quote")
  expect broken_by("olga", db => db.history.put(("1", "first"), event("1", "")))
    .contains("never rewritten")

  // Removing a line breaks an earlier rule first.
  expect broken_by("olga", db => db.history.remove(("1", "first"))).contains("its own quote")
}

test "each change to a quote adds to its history" {
  expect broken_by("olga", db => db.quotes.put(each("1", "2"), anns_quote(:declined)))
    .contains("adds to its history")
  expect broken_by("olga", db => db.details.put("1", Private("1", Details {})))
    .contains("adds to its history")
}

test "a new price's line has both prices and its author" {
  expect broken_by("ann", db => cut_price(edit db, "ann")) == ""
  expect broken_by("olga", db => cut_price(edit db, "ann")).contains("both prices")
  expect broken_by("ann", db => cut_price(edit db, "ann", was: none)).contains("both prices")
  expect broken_by("ann", db => cut_price(edit db, "ann", now: 3900.00)).contains("both prices")
  with_another_line = broken_by("ann", db => {
    db.details.put("1", Private("1", Details {}))
    add_line(edit db)
  })

  expect with_another_line.contains("both prices")
}

test "a new customer or a revived quote hasn't been called" {
  warned = Quote {
    ..anns_quote(),
    revision: 2,
    reminder: Reminder { purpose: :warn, day: march(1) },
  }

  extended = Quote { ..warned, terms: spread("Abbot", [6], expires: 14) }
  expect broken_by("ann", day: 12, db => replace_quote(edit db, extended)) == ""

  (day, fresh) =
    each((13, extended), (12, Quote { ..warned, terms: spread("Baker", [6], expires: 12) }))
  expect broken_by("ann", day: day, db => replace_quote(edit db, fresh)).contains("been called")
  expect broken_by("ann", day: day, db => replace_quote(edit db, Quote { ..fresh, reminder: none }))
    == ""
}

test "a quote with new days in any week hasn't been called" {
  terms = each(
    spread("Abbot", [7], expires: 12),
    spread("Abbot", [6], week: 22, expires: 12),
    spread("Abbot", [6, 1]),
  )
  changed = Quote { ..anns_quote(), terms, revision: 2 }
  warned = Quote { ..changed, reminder: Reminder { purpose: :warn, day: march(1) } }
  expect broken_by("ann", db => replace_quote(edit db, changed)) == ""
  expect broken_by("ann", db => replace_quote(edit db, warned)).contains("new days")
}

test "new terms or a new status make a new revision" {
  was = anns_quote()
  unnoticed = each(
    Quote { ..was, status: :declined },
    Quote { ..was, terms: spread("Abbot", [7], expires: 12) },
    Quote { ..was, revision: 0 },
  )
  expect broken_by("olga", db => replace_quote(edit db, unnoticed)).contains("a new revision")
  expect broken_by("olga", db => replace_quote(edit db, Quote { ..unnoticed, revision: 2 })) == ""
  expect broken_by("olga", db => replace_quote(edit db, Quote { ..was, estimator_id: "bo" })) == ""
}
