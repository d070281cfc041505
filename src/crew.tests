import test_tabs { css }
import time
import server/scenarios { wait }
import ../share/terms { spread }
import ../share/weeks { march }
import ./account { signed_in }
import ./main { play }
import ./outlook
import ./team { Team, book, busy_team, new_team, set_crew_days, six_week_team }

test "a week's crew days are entered and kept" with scenarios, test_tabs {
  play(() => {
    tab = signed_in("owner").open_tab("/crew")
    tab.type("Crew days for Mar 8", "12")
    tab.click("Save Mar 8")
    tab.reload()
    expect tab.value("Crew days for Mar 8") == "12" and tab.value("Crew days for Mar 15") == ""
  })
}

test "a week that's over, or more than a year away, can't be planned" with scenarios {
  play(() => {
    week = weeks.after(march(1), each(-1, 52))
    expect signed_in("owner").send(Server.crew.set(week, Edit.of(none, 5))) fails e
      and e.message == "Choose this week, or one in the year ahead."
  })
}

test "a fill can cover the whole year ahead, but no more" with scenarios {
  play(() => {
    owner = signed_in("owner")
    expect owner.send(Server.crew.fill(march(1), weeks.after(march(1), 52), 5, false)) fails e
      and e.message == "Choose this week, or one in the year ahead."
    expect owner.send(Server.crew.fill(march(1), weeks.after(march(1), 51), 5, false)) == 52
    expect owner.send(Server.outlook.loads()).count(load => load.crew_days == 5) == 52
  })
}

test "crew days aren't set from a screen that's out of date" with scenarios {
  play(() => {
    expect new_team().owner.send(Server.crew.set(march(15), Edit.of(none, 5))) fails e
      and e.code == "changed_elsewhere"
  })
}

test "the owner can't take away crew days that are booked" with scenarios {
  play(() => {
    team = new_team()
    _ = book(team.ann, spread("Abbot", [6]))
    expect set_crew_days(team.owner, 15, 5) fails e and e.message.contains("has 6 booked already")
    set_crew_days(team.owner, 15, 6)
  })
}

test "filling leaves planned weeks alone, unless it's told to replace them"
    with scenarios, test_tabs {
  play(() => {
    tab = busy_team().owner.open_tab("/crew")
    expect tab.texts(css(".days-booked"))[..5] == ["0", "0", "6", "8", "0"]
    tab.type("From", "2027-03-08")
    tab.type("Through", "2027-03-29")
    tab.type("Crew days a week", "8")
    tab.click("Fill weeks")
    days = ["Mar 1", "Mar 8", "Mar 15", "Mar 22", "Mar 29", "Apr 5"]
    expect days.map(day => tab.value("Crew days for {day}")) == ["", "8", "10", "10", "8", "5"]
    expect tab.is_visible("Set 2 weeks.") and tab.count(css(".crew-days button")) == 0
    tab.click("Replace what's already entered")
    tab.click("Fill weeks")
    expect days.map(day => tab.value("Crew days for {day}")) == ["", "8", "8", "8", "8", "5"]
  })
}

test "a fill that would take booked days away names the week, and changes none" with scenarios {
  play(() => {
    owner = busy_team().owner
    before = owner.send(Server.outlook.loads())
    expect owner.send(Server.crew.fill(march(8), march(29), 7, true)) fails e
      and e.message == "The week of March 22 has 8 booked already. Move or cancel a job first."
    expect owner.send(Server.outlook.loads()) == before
  })
}

test "a backward fill, a fill of planned weeks and an emptied week are explained, and change nothing"
    with scenarios, test_tabs {
  play(() => {
    owner = six_week_team().owner
    tab = owner.open_tab("/crew")
    tab.type("From", "2027-03-22")
    tab.type("Through", "2027-03-08")
    tab.type("Crew days a week", "8")
    tab.click("Fill weeks")
    expect tab.is_visible("The last week can't be before the first.")
    tab.type("Through", "2027-04-05")
    tab.click("Fill weeks")
    expect tab.is_visible("Those weeks have crew days already.")
    tab.type("Crew days for Mar 8", "")
    tab.click("Save Mar 8")
    expect tab.is_visible("Enter the crew days, or 0 if nobody is working.")
    expect owner.send(Server.outlook.loads())[..6].all(load => load.crew_days == 10)
  })
}

test "an estimator can't set crew days" with scenarios, test_tabs {
  play(() => {
    ann = new_team().ann
    expect ann.open_tab("/crew").is_visible("Only an owner can set crew days.")
    expect ann.send(Server.crew.set(march(8), Edit.of(none, 5))) fails e and e.kind is :forbidden
    expect ann.send(Server.crew.fill(march(8), march(8), 5, false)) fails e and e.kind is :forbidden
  })
}

// ## What's typed and not yet saved

test "crew days that are typed aren't lost by going on to the year's last week"
    with scenarios, test_tabs {
  play(() => {
    tab = signed_in("owner").open_tab("/crew")
    tab.type("Crew days for Mar 8", "12")
    while not tab.is_visible("Crew days for Feb 21") { tab.click("Next page") }
    while not tab.is_visible("Crew days for Mar 8") { tab.click("Previous page") }
    expect tab.value("Crew days for Mar 8") == "12"
  })
}

test "every week keeps what's typed while the others are typed, saved, filled or booked"
    with scenarios, test_tabs {
  set_time_limit(120s)
  play(() => {
    Team { owner, ann, .. } = new_team()
    tab = owner.open_tab("/crew")
    fields = weeks.upcoming(march(1))
      .map(week => "Crew days for {time.month_names[week.month - 1][..3]} {week.day}")
    for i, field in fields { tab.type(field, "{20 + i}") }
    tab.click("Save Mar 8")
    _ = owner.send(Server.crew.fill(march(29), march(36), 5, false))
    _ = book(ann, spread("Abbot", [6]))
    wait(5s)
    for i, field in fields { expect tab.value(field) == "{20 + i}" }
  })
}
