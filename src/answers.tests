import tasks
import test_tabs { css }
import server/scenarios { becomes_true, kill, start, wait }
import ../share/company { Settings }
import ../share/details { Details }
import ../share/terms { spread }
import ../share/weeks { march }
import ./crew
import ./main { play }
import ./team {
  Team, answering, book, booked_by_week, booked_in, changing, moving, new_team, record,
  set_crew_days, set_settings, six_week_team,
}

with scenarios

test "six customers say yes at once, and only the three that fit are booked" {
  play(() => {
    team = new_team()
    estimators = [copy team.ann, copy team.bo]
    ids = List.filled_by(6, i => record(estimators[i % 2], spread("Customer {i}", [3])))
    yeses = ids.map(id => answering(team.owner, id, :accepted))
    replies =
      simulate(only: [], () => tasks.map_index(6, i => estimators[i % 2].post_call(yeses[i])))
    expect replies.count(reply => reply.status() == 200) == 3
    expect replies.count(reply => reply.contains("that week has 1 free")) == 3
    expect booked_in(team, 15) == 9
  })
}

test "a yes books its days once, even if the server crashes or its disk fails" {
  play(() => {
    team = new_team()
    yes = answering(team.ann, record(team.ann, spread("Abbot", [4])), :accepted)
    same_call = team.ann.with_header("idempotency-key", "the-yes")
    _ = simulate(() => same_call.post_call(yes))
    same_call.send(yes)
    kill()
    start([])
    expect booked_in(team, 15) == 4
  })
}

test "an expired quote can be declined, but not accepted" {
  play(() => {
    ann = new_team().ann
    id = record(ann, spread("Abbot", [4], expires: 1))
    wait(15h)
    expect ann.send(answering(ann, id, :accepted)) fails e
      and e.message.starts_with("This quote has expired.")
    ann.send(answering(ann, id, :declined))
  })
}

test "an answer isn't logged twice, or from a screen that's out of date" {
  play(() => {
    team = new_team()
    (ann, id) = (team.ann, record(team.ann, spread("Abbot", [4])))
    stale_no = answering(ann, id, :declined)
    team.owner.send(answering(ann, id, :accepted))
    expect ann.send(answering(ann, id, each(:accepted, :declined))) fails e
      and e.message.contains("answered already")
    team.owner.send(answering(ann, id, :unanswered))
    expect ann.send(stale_no) fails e and e.code == "changed_elsewhere"
  })
}

test "of a yes and a cut in crew days that come at once, only one is saved" {
  play(() => {
    team = new_team()
    yes = answering(team.ann, record(team.ann, spread("Abbot", [6])), :accepted)
    cut = Server.crew.fill(march(15), march(15), 5, true)
    replies = simulate(only: [], () => tasks.map_index(2, i => if i == 0 {
      team.ann.post_call(yes)
    } else {
      team.owner.post_call(cut)
    }))

    expect replies.count(reply => reply.status() == 200) == 1
  })
}

test "of a yes and a booked job that's moved to the same days at once, only one is saved" {
  play(() => {
    team = new_team()
    baker = book(team.bo, spread("Baker", [7], week: 22))
    yes = answering(team.ann, record(team.ann, spread("Abbot", [6])), :accepted)
    rivals = [(copy team.ann, yes), (copy team.bo, moving(team.bo, baker, 15))]
    statuses =
      simulate(only: [], () => tasks.map(rivals, ((user, call)) => user.post_call(call).status()))
    expect statuses.sorted() == [200, 400]
    expect booked_in(team, 15) == if statuses[0] == 200 { 6 } else { 7 }
    expect booked_in(team, 22) == if statuses[0] == 200 { 7 } else { 0 }
  })
}

test "of two people who log the same quote's answer at once, only one is saved" {
  play(() => {
    team = new_team()
    id = record(team.ann, spread("Abbot", [4]))
    heard: Status = each(:accepted, :canceled)
    rivals = [
      (copy team.ann, answering(team.ann, id, :accepted)),
      (copy team.owner, answering(team.owner, id, heard)),
    ]
    replies = simulate(only: [], () => tasks.map(rivals, ((user, call)) => user.post_call(call)))
    expect replies.count(reply => reply.status() == 200) == 1
    expect replies.count(reply => reply.contains("changed_elsewhere")) == 1
    is_booked = heard is :accepted or replies[0].status() == 200
    expect booked_in(team, 15) == if is_booked { 4 } else { 0 }
  })
}

test "a quote can be accepted until midnight where the company is" {
  play(() => {
    Team { owner, ann, .. } = new_team()
    set_settings(owner, Settings { time_zone: "America/Chicago" })
    yeses = ["Abbot", "Baker"].map(
      name => answering(ann, record(ann, spread(name, [2], expires: 1)), :accepted)
    )
    wait(20h + 50m)  // That's 05:50 UTC, and ten to midnight in Chicago.
    ann.send(yeses[0])
    wait(10m)
    expect ann.send(yeses[1]) fails e and e.message.starts_with("This quote has expired.")
  })
}

// ## Jobs of several weeks

test "a job is booked, moved, changed and freed in all of its weeks or in none" {
  play(() => {
    team = six_week_team()
    (ann, id) = (team.ann, book(team.ann, spread("School", [8, 6])))
    expect booked_by_week(team, [15, 22, 29]) == [8, 6, 0]
    ann.send(moving(ann, id, 22))
    expect booked_by_week(team, [15, 22, 29]) == [0, 8, 6]
    expect ann.send(changing(ann, id, spread("School", [2, 11], week: 22))) fails e
      and e.message.contains("11 crew days in the week of March 29, and that week has 10 free")
    expect booked_by_week(team, [15, 22, 29]) == [0, 8, 6]
    ann.send(answering(ann, id, each(:canceled, :unanswered)))
    expect booked_by_week(team, [15, 22, 29]) == [0, 0, 0]
  })
}

test "of two yeses at once that only meet in a later week, exactly one is taken" {
  play(() => {
    team = six_week_team()
    Team { ann, bo, .. } = team
    rivals = [
      (copy ann, answering(ann, record(ann, spread("School", [8, 6])), :accepted)),
      (copy bo, answering(bo, record(bo, spread("Hall", [5], week: 22)), :accepted)),
    ]
    replies = simulate(only: [], () => tasks.map(rivals, ((user, call)) => user.post_call(call)))
    expect replies.map(reply => reply.status()).sorted() == [200, 400]
    if replies[0].status() == 200 {
      expect booked_by_week(team, [15, 22]) == [8, 6]
    } else {
      expect replies[0].contains("6 crew days in the week of March 22, and that week has 5 free")
      expect booked_by_week(team, [15, 22]) == [0, 5]
    }
  })
}

test "a pause needs no crew days, but each other week has to be planned" {
  play(() => {
    team = six_week_team()
    set_crew_days(team.owner, 22, 0)
    _ = book(team.ann, spread("Villa", [4, 0, 3]))
    expect book(team.ann, spread("Tower", [5, 5], week: 36)) fails e
      and e.message.starts_with("The week of April 12 has no crew days yet.")
    expect booked_by_week(team, [15, 22, 29, 36]) == [4, 0, 3, 0]
    set_crew_days(team.owner, 50, 5)
    _ = book(team.ann, spread("Spire", [5, 0, 5], week: 36))
    expect booked_by_week(team, [36, 43, 50]) == [5, 0, 5]
  })
}

// ## Through the page

test "an estimator logs a yes, and later cancels the job" with test_tabs {
  play(() => {
    team = new_team()
    id = record(team.ann, spread("Abbot", [4], expires: 12), Details {
      phone: "555 0100",
      price: 900.00,
    })

    tab = team.ann.open_tab("/quotes/{id}")
    expect tab.texts(css(".facts dd"))
      == ["Mar 15 – Mar 21", "4", "Mar 12, 2027", "ann", "$900.00", "555 0100"]
    tab.click("They said yes")
    expect tab.is_visible("They said yes, which booked 4 days.")
    tab.click("Cancel job")
    tab.click("Keep the booking")
    expect booked_in(team, 15) == 4
    tab.click("Cancel job")
    tab.click("Free the days")
    expect booked_in(team, 15) == 0
    expect tab.texts(css(".history p"))
      == ["Canceled", "They said yes", "Quoted 4 days in the week of Mar 15, good through Mar 12"]
  })
}

test "of two people who both see the days as free, the second is told that they've gone"
    with test_tabs {
  play(() => {
    team = new_team()
    anns = team.ann.open_tab("/quotes/{record(team.ann, spread("Abbot", [6]))}")
    bos = team.bo.open_tab("/quotes/{record(team.bo, spread("Baker", [7]))}")
    bos.set_network(:late_request(2s))
    bos.click("They said yes")
    anns.click("They said yes")
    refused = "This job needs 7 crew days in the week of March 15, and that week has 4 free. Offer them another week."
    expect becomes_true(10s, () => bos.is_visible(refused))
    expect bos.is_visible("Find another week") and not bos.is_visible("They said yes")
    expect booked_in(team, 15) == 6
  })
}

test "a colleague sees a quote without its details, and can't answer it" with test_tabs {
  play(() => {
    team = new_team()
    id = record(team.ann, spread("Abbot", [4], expires: 12), Details {
      phone: "555 0100",
      price: 900.00,
    })

    tab = team.bo.open_tab("/quotes/{id}")
    expect tab.texts(css(".facts dd")) == ["Mar 15 – Mar 21", "4", "Mar 12, 2027", "ann"]
    expect not tab.is_visible("They said yes") and not tab.is_visible("History")
    expect team.bo.send(answering(team.bo, id, :accepted)) fails e and e.kind is :forbidden
  })
}
