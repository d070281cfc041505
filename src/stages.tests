// What the server lets each person change once a booked job is under way, or finished.
import email { Email }
import server/scenarios { wait }
import ../share/company { Settings }
import ../share/details { Details }
import ../share/stages { Lock, Stage }
import ../share/terms { Terms, spread }
import ../share/weeks { march }
import ./history
import ./main { play }
import ./quote_list
import ./quotes { Entry }
import ./team {
  Team, answering, book, book_this_week, booked_by_week, changing, church, editing, moving,
  new_team, quotes_seen_by, record, set_settings, six_week_team, wait_until_start_of,
}

with scenarios

test "a job's stage is the same for everyone, and its lock depends on who is asking" {
  play(() => {
    Team { owner, ann, bo } = six_week_team()
    (id, unanswered) = (book(ann, church([4, 0, 3])), record(ann, church([4, 0, 3])))
    weeks: List<(Stage, Lock)> = [
      (:not_begun, :open),
      (:under_way(1), :under_way(1)),
      (:under_way(2), :under_way(2)),
      (:finished(3), :finished),
      (:finished(3), :finished),
    ]
    for (stage, anns_lock) in weeks {
      shown = [copy owner, copy ann, copy bo].map(user => user.send(Server.quote_list.one(id)))
      expect shown.all(quote => quote.version.stage == stage)
      expect shown.map(quote => quote.lock) == [:open, anns_lock, :not_theirs]
      not_booked = ann.send(Server.quote_list.one(unanswered))
      expect not_booked.version.stage is :not_begun and not_booked.lock is :open
      wait(7 * 24h)
    }
  })
}

// ## Finished jobs

test "once a job's week has ended, its estimator can only add notes and correct its contacts" {
  play(() => {
    team = new_team()
    (ann, id) = (team.ann, book_this_week(team))
    wait(6 * 24h)
    _ = ann.send(changing(ann, id, spread("Abbot", [3], week: 1)))
    sundays_cut = editing(ann, id, entry => { entry.details.price = 90.00 })
    sundays_cancel = answering(ann, id, :canceled)
    wait(24h)

    (was, lines) = (quotes_seen_by(ann), ann.send(Server.history.of_quote(id)))
    for call in [
      sundays_cancel,
      answering(ann, id, :canceled),
      answering(ann, id, :unanswered),
      moving(ann, id, 15),
    ] {
      expect ann.send(call) fails e and e.kind is :forbidden
    }

    both =
      editing(ann, id, entry => { entry.details = Details { phone: "555 0100", price: 90.00 } })
    for call in [sundays_cut, both] { expect ann.send(call) fails e and e.kind is :forbidden }
    expect quotes_seen_by(ann) == was and ann.send(Server.history.of_quote(id)) == lines

    details = Details {
      phone: "555 0100",
      email: Email.read("abbot@example.org"),
      price: 900.00,
      notes: "Paid",
    }

    _ = ann.send(editing(ann, id, entry => { entry.details = details }))
    ann.send(Server.history.add_note(id, "Very pleased"))
    expect quotes_seen_by(ann)[0].details == details
  })
}

test "a job is finished at midnight where the company is" {
  play(() => {
    team = new_team()
    (ann, id) = (team.ann, book_this_week(team))
    set_settings(team.owner, Settings { time_zone: "America/Chicago" })
    wait_until_start_of(8)
    wait(5h + 50m)  // That's ten to midnight in Chicago.
    _ = ann.send(changing(ann, id, spread("Abbot", [3], week: 1)))
    wait(10m)
    expect ann.send(changing(ann, id, spread("Abbot", [4], week: 1))) fails e
      and e.kind is :forbidden
  })
}

test "an owner can change each of a finished job's six values" {
  play(() => {
    team = new_team()
    (owner, id) = (team.owner, book_this_week(team))
    wait(7 * 24h)
    terms = Terms { ..spread("Abbott", [3], week: each(1, 15), expires: 2), job: "Porch" }
    wanted = Entry { terms, details: Details { price: 950.00 } }
    _ = owner.send(editing(owner, id, entry => { entry = wanted }))
    shown = owner.send(Server.quote_list.one(id))
    expect shown.terms == terms and shown.details == wanted.details
  })
}

// ## Jobs that are under way

test "an estimator can change a job that's under way, apart from its ended weeks" {
  play(() => {
    team = six_week_team()
    (ann, id) = (team.ann, book(team.ann, church([4, 5, 3])))
    wait(7 * 24h)
    _ = ann.send(changing(ann, id, Terms {
      ..church([4, 6, 3, 2]),
      job: "Nave",
      expires: march(2),
    }))

    expect ann.send(changing(ann, id, church([3, 6, 3, 2]))) fails e and e.kind is :forbidden
    for call in [
      moving(ann, id, 8),
      answering(ann, id, :canceled),
      answering(ann, id, :unanswered),
    ] {
      expect ann.send(call) fails e and e.kind is :forbidden and e.message.contains("under way")
    }

    expect booked_by_week(team, [1, 8, 15, 22]) == [4, 6, 3, 2]
    _ = team.owner.send(changing(team.owner, id, church([3, 6, 3, 2])))
    expect booked_by_week(team, [1, 8, 15, 22]) == [3, 6, 3, 2]

    wait(20 * 24h)  // That's March 28.
    expect ann.send(changing(ann, id, church([3, 6]))) fails e and e.kind is :forbidden
    _ = ann.send(editing(ann, id, entry => { entry.details.price = 900.00 }))
    wait(24h)
    expect ann.send(editing(ann, id, entry => { entry.details.price = 90.00 })) fails e
      and e.message.contains("finished")
  })
}

test "an estimator who drops all of a job's later weeks finishes it" {
  play(() => {
    team = six_week_team()
    (ann, id) = (team.ann, book(team.ann, church([4, 5, 3])))
    wait(7 * 24h)
    _ = ann.send(changing(ann, id, church([4])))
    expect booked_by_week(team, [1, 8, 15]) == [4, 0, 0]
    expect ann.send(changing(ann, id, church([4, 5]))) fails e and e.message.contains("finished")
  })
}

test "an owner can give a job days in an ended week only if it has some there" {
  play(() => {
    team = six_week_team()
    (owner, id) = (team.owner, book(team.ann, church([4, 0, 3])))
    unanswered = record(team.ann, church([4, 0, 3]))
    wait(21 * 24h)
    expect owner.send(changing(owner, id, church([4, 1, 3]))) fails e
      and e.message == "The week of March 8 has ended, so the job can't be given days in it."
    for call in [moving(owner, id, 8), moving(owner, unanswered, 15)] {
      expect owner.send(call) fails e and e.message == "Choose this week, or one in the year ahead."
    }

    owner.send(moving(owner, id, 15))
    expect booked_by_week(team, [1, 8, 15, 22, 29]) == [0, 0, 4, 0, 3]
  })
}
