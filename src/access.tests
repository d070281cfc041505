import calls { Edit }
import email
import email { Email }
import extra/data_table { Query }
import server/access_test { Customer }
import server/scenarios { TestClient, anonymous }
import server/two_worlds
import ../share/company { Settings }
import ../share/details { Details }
import ../share/terms { spread }
import ../share/weeks { march }
import ./account { signed_in }
import ./follow_ups
import ./main { play }
import ./outlook
import ./people { invited }
import ./quote_list
import ./quotes { AsShown, Entry }
import ./team {
  answering, book, moving, new_team, quotes_seen_by, record, seen_now, set_crew_days, set_settings,
}
import ./worth

const plain_form = AsShown { weeks_over: 0, untouched_days: none }

// This finds each export by itself, and fails if an estimator can see or change what's another's,
// or use what's only for owners. What the team is meant to share is listed.
test "each route keeps users apart" with scenarios {
  set_time_limit(5m)
  access_test.run(play, set_up_users, [
    :shared("/_calls/reset/*"),
    :shared("/_calls/quote_list/*"),
    :shared_reply("/_calls/outlook/* /_calls/follow_ups/list /_calls/worth/upcoming"),
  ])
}

// The test above lets a `:shared` route send anything. This one plays a scene twice, changing only
// a secret, and fails if any route then sends an outsider something different.
test "only an owner can tell what an estimator's email address is" with scenarios {
  set_time_limit(5m)
  two_worlds.run(play, worlds => {
    (owner, (bo, _)) = (signed_in("owner"), invited("bo"))
    _ = worlds.secretly_either(
      owner: owner,
      outsiders: [bo, anonymous()],
      () => owner.post_call(Server.people.invite("Ann", "ann@example.com", :estimator)),
      () => owner.post_call(Server.people.invite("Ann", "amy@example.com", :estimator)),
    )
    set_crew_days(owner, 22, 10)
    work_on_a_quote(bo, "Keen")
  })
}

test "a colleague can't tell a quote's price, phone number, email address or notes" with scenarios {
  set_time_limit(5m)
  two_worlds.run(play, worlds => {
    team = new_team()
    work_on_a_quote(team.bo, "Undecided")
    terms = spread("Abbot", [3])
    cheap = Details { phone: "555 0100", email: address("abbot"), price: 100.00, notes: "Keen" }
    dear = Details { phone: "555 0199", email: address("abbey"), price: 900.00, notes: "Wary" }
    _ = worlds.secretly_either(
      owner: team.ann,
      outsiders: [copy team.bo, anonymous()],
      () => team.ann.post_call(Server.quotes.add(Entry { terms, details: cheap })),
      () => team.ann.post_call(Server.quotes.add(Entry { terms, details: dear })),
    )
    _ = team.bo.send(Server.quote_list.page(Query { sort: "price" }))

    // An edit says what it started from, which mustn't work as a way to test a guess.
    guess = Entry { terms, details: cheap }
    _ = team.bo.post_call(
      Server.quotes.change(quotes_seen_by(team.bo)[0].id, Edit.of(guess, guess), plain_form)
    )
  })
}

test "a colleague can't tell whether a booked job has a price" with scenarios {
  set_time_limit(5m)
  two_worlds.run(play, worlds => {
    team = new_team()
    work_on_a_quote(team.bo, "Undecided")
    was = Entry { terms: spread("Abbot", [3], week: 22), details: Details {} }
    id = book(team.ann, was.terms)
    pricing = Edit.of(was, Entry { ..was, details: Details { price: 400.00 } })
    _ = worlds.secretly(
      owner: team.ann,
      outsiders: [copy team.bo, anonymous()],
      () => team.ann.post_call(Server.quotes.change(id, pricing, plain_form)),
    )
    _ = team.bo.send(Server.worth.upcoming())
    _ = team.bo.send(Server.outlook.plan(march(22)))
  })
}

test "a colleague can't tell what's been noted in a quote's history" with scenarios {
  set_time_limit(5m)
  two_worlds.run(play, worlds => {
    team = new_team()
    work_on_a_quote(team.bo, "Undecided")
    seen = seen_now(team.ann, record(team.ann, spread("Abbot", [3])))
    _ = worlds.secretly_either(
      owner: team.ann,
      outsiders: [copy team.bo, anonymous()],
      () => team.ann.post_call(Server.follow_ups.log_call(seen, :chase, "Wants a discount")),
      () => team.ann.post_call(Server.follow_ups.log_call(seen, :chase, "")),
    )
  })
}

// The revision is public, so this would fail if it counted such an edit.
test "a colleague can't tell that a price has been edited" with scenarios {
  set_time_limit(5m)
  two_worlds.run(play, worlds => {
    team = new_team()
    work_on_a_quote(team.bo, "Undecided")
    was = Entry { terms: spread("Abbot", [3]), details: Details { price: 900.00 } }
    id = record(team.ann, was.terms, was.details)
    discount = Edit.of(was, Entry { ..was, details: Details { price: 400.00 } })
    _ = worlds.secretly(
      owner: team.ann,
      outsiders: [copy team.bo, anonymous()],
      () => team.ann.post_call(Server.quotes.change(id, discount, plain_form)),
    )
  })
}

test "a stranger can't read even what the whole team shares" with scenarios {
  play(() => {
    id = record(new_team().ann, spread("Abbot", [3]))
    stranger = anonymous()
    replies = [
      stranger.post_call(Server.outlook.loads()),
      stranger.post_call(Server.outlook.plan(march(15))),
      stranger.post_call(Server.worth.upcoming()),
      stranger.post_call(Server.follow_ups.list()),
      stranger.post_call(Server.quote_list.one(id)),
      stranger.post_call(Server.quote_list.page(Query {})),
    ]
    expect replies.all(reply => reply.status() == 401)
  })
}

// This is called for each of two estimators, on one server.
fn set_up_users(name: Str) -> Customer {
  ((estimator, _), (signed_out, _)) = (invited(name), invited("old-{name}"))
  expect signed_out.post("/_calls/sign_out", "").status() == 204
  (owner, (leaver, leaver_id)) = (signed_in("owner"), invited("left-{name}", :owner))
  set_crew_days(owner, 22, 100)
  set_settings(owner, Settings { danger_above: 150 })
  work_on_a_quote(estimator, "Only for {name}")
  Customer {
    people: [estimator],
    staff: [copy owner],
    staff_only: [
      "/_calls/people/*",
      "/_calls/crew/*",
      "/_calls/quotes/hand_over",
      "/_calls/office/* except /_calls/office/current",
    ],
    refused: [(signed_out, "/_calls/account/me")],
    leavers: [(leaver, owner.new_call(Server.people.set_disabled(leaver_id, true)))],
  }
}

// Makes the calls whose arguments have to agree, which the tests above couldn't make up.
fn work_on_a_quote(estimator: TestClient, notes: Str) {
  details = Details { phone: "555 0142", email: address("baker"), price: 500.00, notes }
  was = Entry { terms: spread("Baker", [3]), details }
  edited = Entry {
    terms: spread("Baker", [4]),
    details: Details { ..details, email: address("bakers") },
  }

  id = record(estimator, was.terms, was.details)
  _ = estimator.send(Server.quotes.change(id, Edit.of(was, edited), plain_form))
  same_days = Edit.of(edited, Entry { ..edited, details })
  untouched = AsShown { ..plain_form, untouched_days: edited.terms }
  _ = estimator.send(Server.quotes.change(id, same_days, untouched))
  estimator.send(Server.follow_ups.log_call(seen_now(estimator, id), :chase, notes))
  estimator.send(moving(estimator, id, 22))
  estimator.send(answering(estimator, id, :accepted))
}

fn address(name: Str) -> Email {
  Email.read("{name}@example.org") else panic("it's an address")
}
