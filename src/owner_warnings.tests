// Warning an owner before they take a booked job out of a week that has ended.
import test_tabs { css }
import server/scenarios { wait }
import ../share/terms { Standing, spread }
import ./main { play }
import ./quote_list
import ./team {
  answering, book, book_this_week, booked_by_week, changing, church, moving, new_team, record,
  set_crew_days, six_week_team, wait_until_start_of,
}

with scenarios

// ## Canceling or reopening the job

const no_way_back = "This job is finished, and it can't be booked in the week of Mar 1 again."

test "an owner is warned before canceling or reopening a finished job" with test_tabs {
  play(() => {
    team = new_team()
    (id, unanswered) = (book_this_week(team), record(team.ann, spread("Baker", [2], week: 1)))
    wait(7 * 24h)
    tab = team.owner.open_tab("/quotes/{id}/edit")
    tab.type("Price (USD)", "950")
    tab.click("Save quote")
    expect tab.texts(css(".history .change")) == ["Price: $900.00 to $950.00"]
    (button, standing) = each(("Cancel job", Standing.canceled), ("Reopen", Standing.expired))
    tab.click(button)
    expect tab.is_visible(no_way_back)
    tab.click("Free the days")
    expect team.owner.send(Server.quote_list.one(id)).standing == standing

    // A quote for the same week that was never answered isn't a finished job.
    _ = team.ann.send(changing(team.ann, unanswered, spread("Baker", [2], week: 15)))
  })
}

test "an owner who was asked just before a job finished is stopped, and then warned"
    with test_tabs {
  play(() => {
    team = new_team()
    id = book_this_week(team)
    wait_until_start_of(8, less: 30s)
    (tab, sundays_cancel) =
      (team.owner.open_tab("/quotes/{id}"), answering(team.owner, id, :canceled))
    tab.click("Cancel job")
    expect not tab.is_visible(no_way_back)
    wait(1m)
    tab.click("Free the days")
    expect team.owner.send(sundays_cancel) fails e and e.code == "changed_elsewhere"
    wait(5s)
    tab.click("Cancel job")
    expect tab.is_visible(no_way_back)
    tab.click("Free the days")
    expect team.owner.send(Server.quote_list.one(id)).standing is :canceled
  })
}

test "a job that's under way has no answer buttons for its estimator, and warns an owner"
    with test_tabs {
  play(() => {
    team = six_week_team()
    id = book(team.ann, church([4, 0, 5, 3]))
    wait(20 * 24h)
    sundays_cancel = answering(team.owner, id, :canceled)
    wait(24h)
    expect team.owner.send(sundays_cancel) fails e and e.code == "changed_elsewhere"
    anns = team.ann.open_tab("/quotes/{id}")
    expect anns.screen()
      .contains("This job is under way. It takes an owner to move, cancel or reopen")
    expect anns.texts(css("main button")) == ["Add note"]
    owners = team.owner.open_tab("/quotes/{id}")
    owners.click(each("Cancel job", "Reopen"))
    expect owners.is_visible(
      "This job is under way, and it can't be booked in the week of Mar 1 or Mar 15 again."
    )
    owners.click("Free the days")
    expect booked_by_week(team, [1, 15, 22]) == [0, 0, 0]
  })
}

// ## Editing the job

test "an owner lengthens a finished job unwarned, and is warned before moving it" with test_tabs {
  play(() => {
    team = six_week_team()
    id = book_this_week(team)
    wait(7 * 24h)
    expect team.ann.send(changing(team.ann, id, spread("Abbot", [2, 1], week: 1))) fails e
      and e.kind is :forbidden
    tab = team.owner.open_tab("/quotes/{id}/edit")
    tab.click("Add a week")
    tab.type("Days, Mar 8", "1")
    tab.click("Save quote")
    expect booked_by_week(team, [1, 8]) == [2, 1]
    expect team.ann.open_tab("/quotes/{id}").screen().contains("This job is under way.")

    tab.click("Edit")
    tab.type("Week wanted", "2027-03-15")
    tab.click("Save quote")
    tab.click("Keep the booking")
    expect booked_by_week(team, [1, 8]) == [2, 1]
    tab.click("Save quote")
    expect tab.is_visible(
      "This job is under way, and it can't be booked in the week of Mar 1 again."
    )
    tab.click("Change the job")
    expect booked_by_week(team, [1, 8, 15, 22]) == [0, 0, 2, 1]
    expect team.owner.send(moving(team.owner, id, 1)) fails e and e.kind is :invalid
  })
}

test "an owner is warned of just the ended weeks that a finished job would leave" with test_tabs {
  play(() => {
    team = six_week_team()
    id = book(team.ann, church([4, 5, 3]))
    wait(21 * 24h)
    (field, typed, left) = each(
      ("Week wanted", "2027-03-22", "Mar 1, Mar 8, or Mar 15"),
      ("Week wanted", "2027-03-08", "Mar 1"),
      ("Days, Mar 8", "0", "Mar 8"),
      ("Days, Mar 8", "1", ""),
    )
    tab = team.owner.open_tab("/quotes/{id}/edit")
    tab.type(field, typed)
    tab.click("Save quote")
    if left != "" {
      expect tab.is_visible(
        "This job is finished, and it can't be booked in the week of {left} again."
      )
      tab.click("Change the job")
    }

    expect tab.address() == "/quotes/{id}"
  })
}

test "an edit that would be refused anyway says why, though a week has just ended" with test_tabs {
  play(() => {
    team = six_week_team()
    id = book(team.ann, church([4, 5]))
    set_crew_days(team.owner, 22, 1)
    (user, reason) = each((copy team.owner, "has 1 free"), (copy team.ann, "so only an owner"))
    wait_until_start_of(8, less: 1m)
    tab = user.open_tab("/quotes/{id}/edit")
    tab.type("Week wanted", "2027-03-15")
    wait_until_start_of(8, less: 2s)
    tab.set_network(:late_request(4s))
    tab.click("Save quote")
    wait(1m)
    expect tab.screen().contains(reason) and booked_by_week(team, [1, 8, 15]) == [4, 5, 0]
  })
}

test "an owner's move that arrives just after a week ends is stopped, and then warned of"
    with test_tabs {
  play(() => {
    team = new_team()
    id = book_this_week(team)
    wait_until_start_of(8, less: 1m)
    tab = team.owner.open_tab("/quotes/{id}/edit")
    tab.type("Week wanted", "2027-03-15")
    wait_until_start_of(8, less: 2s)
    tab.set_network(:late_request(4s))
    tab.click("Save quote")
    wait(1m)
    expect tab.screen().contains("has just ended") and booked_by_week(team, [1, 15]) == [2, 0]
    tab.set_network(:ok)
    tab.click("Save quote")
    tab.click("Change the job")
    expect booked_by_week(team, [1, 15]) == [0, 2]
  })
}
