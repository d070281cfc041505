import test_tabs { css }
import server/scenarios { wait }
import ../share/company { Settings }
import ../share/details { Details }
import ../share/terms { spread }
import ../share/weeks { march }
import ./account { signed_in }
import ./main { play }
import ./people { invited }
import ./team {
  answering, book, busy_team, changing, moving, new_team, record, set_crew_days, set_settings,
  six_week_team, wait_until_start_of,
}

with scenarios

test "a week's load counts its booked jobs and its live quotes, and nothing else" {
  play(() => {
    bo = busy_team().bo
    expect bo.send(Server.outlook.loads())[2..5] == [
      Load { week: march(15), crew_days: 10, booked: 6, quoted: 9 },
      Load { week: march(22), crew_days: 10, booked: 8, quoted: 3 },
      Load { week: march(29), crew_days: none, booked: 0, quoted: 3 },
    ]
    wait(24h)
    expect bo.send(Server.outlook.loads())[2].quoted == 5
  })
}

test "the outlook shows each week's figures and verdict, and their totals" with test_tabs {
  play(() => {
    tab = busy_team().ann.open_tab("/")
    expect tab.texts(css(".week-row strong"))[..3] == ["This week", "Mar 8", "Mar 15"]
    expect tab.texts(css(".figures"))[2..6] == [
      "6 of 10 booked, 9 quoted",
      "8 of 10 booked, 3 quoted",
      "No crew days yet, 3 quoted",
      "0 of 5 booked",
    ]
    verdicts =
      [3, 4, 5, 6].map(row => tab.texts(css(".week-row:nth-child({row}) .badge")).join(", "))
    expect verdicts == ["Thin, Dangerous", "Overpromised", "Not planned", "Thin"]
    expect tab.texts(css(".stats dd")) == [
      "14 days",
      "of 25 in these 13 weeks",
      "11 days",
      "2 weeks are thin",
      "29 days",
      "15 of them in live quotes",
      "2 weeks",
      "1 dangerously",
    ]
    tab.click("Later weeks")
    expect tab.is_visible("May 31 to Aug 29") and tab.texts(css(".stats dd"))[0] == "0 days"
  })
}

test "the owner's settings decide the verdicts on each screen" with test_tabs {
  play(() => {
    team = busy_team()

    // March 22 is 80% booked, and needs 110% if everyone says yes.
    set_settings(team.owner, Settings { thin_below: 81, danger_above: 109 })
    tab = team.ann.open_tab("/")
    expect tab.texts(css(".week-row:nth-child(4) .badge")) == ["Thin", "Dangerous"]
    expect tab.is_visible("3 weeks are thin") and tab.is_visible("2 dangerously")
    expect tab.texts(css(".calls-due li a")) == ["Costa", "Baker", "Evans", "Fox"]
    tab.visit("/weeks/2027-03-22")
    expect tab.texts(css("hgroup .badge")) == ["Thin", "Dangerous"]
    expect tab.texts(css(".waiting .badge")) == ["Chase", "Chase"]

    // Trying out a no doesn't make the week any safer.
    tab.click("Evans says yes")
    expect tab.texts(css("hgroup .badge")) == ["Thin", "Dangerous"]
  })
}

test "an estimator with no mouse can read what the owner calls thin and dangerous" with test_tabs {
  play(() => {
    team = busy_team()
    set_settings(team.owner, Settings { thin_below: 81, danger_above: 109 })
    shown = team.ann.open_tab("/").texts(css("main")).join("")
    expect shown.contains("Under 81%") and shown.contains("over 109%")
  })
}

test "a week off is dangerous once it's quoted, even at the end of the year ahead" with test_tabs {
  play(() => {
    team = new_team()
    last_week = 1 + 51 * 7
    for week in [last_week - 7, last_week] { set_crew_days(team.owner, week, 0) }
    _ = record(team.ann, spread("Abbot", [1], week: last_week))
    tab = team.ann.open_tab("/?quarter=4")
    expect tab.texts(css(".week-row .badge"))[11..] == ["Week off", "Dangerous"]
    expect tab.is_visible("1 dangerously") and tab.texts(css(".calls-due li a")) == ["Abbot"]
  })
}

test "every week's bar is drawn to the same scale" with test_tabs {
  play(() => {
    tab = busy_team().ann.open_tab("/")

    // The longest is March 15's, with 15 days.
    one_day = tab.bounding_boxes(css(".load-bar"))[0].width / 15.0
    drawn = ["tray", "booked", "quoted", "excess"].map(part => {
      tab.bounding_boxes(css(".load-bar .{part}"))
        .map(box => (box.width / one_day).to_fixed(1))
        .join(" ")
    })

    expect drawn == ["10.0 10.0 5.0", "6.0 8.0", "4.0 2.0 3.0", "5.0 1.0"]
  })
}

test "a quote drops out of the outlook at midnight, with no reload" with test_tabs {
  play(() => {
    ann = busy_team().ann
    wait_until_start_of(2, less: 30s)
    tab = ann.open_tab("/")
    expect tab.is_visible("6 of 10 booked, 9 quoted")
    wait(1m)
    expect tab.is_visible("6 of 10 booked, 5 quoted")
    tab.visit("/weeks/2027-03-15")
    expect tab.texts(css(".waiting a")) == ["Costa"]
      and tab.texts(css(".lost a")) == ["Baker", "Nolan"]
    expect tab.is_visible("If everyone says yes, the week needs 11 days. That's 1 too many.")
  })
}

test "a new owner is told how to begin" with test_tabs {
  play(() => {
    tab = signed_in("owner").open_tab("/")
    tab.click("enter your crew days")
    expect tab.address() == "/crew"
  })
}

test "an estimator is told that nothing can be booked until there are crew days" with test_tabs {
  play(() => {
    tab = invited("ann").0.open_tab("/")
    expect tab.is_visible(
      "You can record quotes, but none can be booked until the owner enters the crew days."
    )
    expect tab.is_visible("Nobody needs chasing today.")
  })
}

test "a week's screen sorts its quotes, and tries out who might say yes" with test_tabs {
  play(() => {
    tab = busy_team().ann.open_tab("/")
    tab.click(css(".week-row:nth-child(3)"))
    expect tab.texts(css(".waiting a, .waiting .badge"))
      == ["Baker", "Chase", "Costa", "Doesn't fit"]
    expect tab.texts(css(".jobs a")) == ["Abbot"] and tab.texts(css(".lost a")) == ["Nolan"]
    expect tab.texts(css(".day-count")) == ["4 days", "5 days", "6 days", "1 day"]
    expect tab.is_visible("If everyone says yes, the week needs 15 days. That's 5 too many.")
    tab.click("Costa says yes")
    expect tab.is_visible("If just this one says yes, the week needs 10 days, with 0 to spare.")
    expect tab.texts(css(".stroke")) == ["6", "4"]
    tab.click("Baker says yes")
    expect tab.is_visible("If nobody says yes, the week needs 6 days, with 4 to spare.")
    tab.click("Next week")
    expect tab.is_visible("If everyone says yes, the week needs 11 days. That's 1 too many.")
    tab.click("New quote")
    expect tab.value("Week wanted") == "2027-03-22"
  })
}

test "a full week has only that badge, and a thin week can be overpromised too" with test_tabs {
  play(() => {
    ann = six_week_team().ann
    _ = book(ann, spread("Abbot", [10], week: 8))
    for (customer, days) in [("Baker", 3), ("Costa", 4), ("Diaz", 5)] {
      _ = record(ann, spread(customer, [days]))
    }

    tab = ann.open_tab("/")
    expect tab.texts(css(".week-row:nth-child(2) .badge")) == ["Full"]
    expect tab.texts(css(".week-row:nth-child(3) .badge")) == ["Thin", "Overpromised"]
    tab.click(css(".week-row:nth-child(3)"))
    expect tab.is_visible("If everyone says yes, the week needs 12 days. That's 2 too many.")
    tab.click("Baker says yes")
    expect tab.is_visible("If these 2 say yes, the week needs 9 days, with 1 to spare.")
  })
}

test "the calendar's first and last weeks can be opened" with test_tabs {
  play(() => {
    tab = signed_in("owner").open_tab("/weeks/{each("0000-01-03", "9999-12-27")}")
    expect tab.is_visible("As things stand, the week needs 0 days.")
  })
}

// ## Jobs of several weeks

test "each week counts its own share of a job, which a colleague can see" with test_tabs {
  play(() => {
    team = six_week_team()
    _ = record(team.ann, spread("School", [8, 6]), Details { price: 9000.00 })
    tab = team.bo.open_tab("/")
    expect tab.texts(css(".figures"))[2..5]
      == ["0 of 10 booked, 8 quoted", "0 of 10 booked, 6 quoted", "0 of 10 booked"]
    expect tab.texts(css(".calls-due li a")) == ["School"]
    tab.visit("/weeks/2027-03-22")
    expect tab.texts(css(".waiting a, .day-count")) == ["School", "6 of 14 days"]
    expect tab.is_visible("If everyone says yes, the week needs 6 days, with 4 to spare.")
    tab.click("School says yes")
    expect tab.is_visible("If nobody says yes, the week needs 0 days, with 10 to spare.")
    tab.click("School")
    expect tab.texts(css(".facts .share")) == ["Mar 15 – Mar 21: 8 days", "Mar 22 – Mar 28: 6 days"]
    expect tab.texts(css(".facts dd"))[1..] == ["14", "Mar 21, 2027", "ann"]
    expect not tab.screen().contains("$")
  })
}

test "a week in which a job pauses doesn't list it" with test_tabs {
  play(() => {
    ann = six_week_team().ann
    _ = book(ann, spread("Villa", [4, 0, 3]))
    tab = ann.open_tab("/weeks/2027-03-22")
    expect tab.is_visible("Nothing is booked.") and not tab.is_visible("Villa")
    tab.click("Next week")
    expect tab.texts(css(".jobs a, .day-count")) == ["Villa", "3 of 7 days"]
  })
}

test "a quote expires from all of its weeks when the first ends, and has to move to be renewed" {
  play(() => {
    ann = six_week_team().ann
    id = record(ann, spread("Shop", [3, 3], week: 1))
    wait(6 * 24h)
    expect ann.send(Server.outlook.loads())[..3].map(load => load.quoted) == [3, 3, 0]
    wait(24h)
    expect ann.send(Server.outlook.loads()).all(load => load.quoted == 0)
    expect ann.send(answering(ann, id, :accepted)) fails e and e.message.contains("has expired")
    expect ann.send(changing(ann, id, spread("Shop", [3, 3], week: 1, expires: 40))) fails e
      and e.message == "Choose this week, or one in the year ahead."
    ann.send(moving(ann, id, 8))
    expect ann.send(Server.outlook.loads())[..3].map(load => (load.week, load.quoted))
      == [(march(8), 3), (march(15), 3), (march(22), 0)]
  })
}
