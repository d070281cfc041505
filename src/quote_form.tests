// The form that records a quote and edits one. open_form.tests has what can happen while it's open.
import test_tabs { BrowserTab, css }
import server/scenarios { wait }
import ../share/terms { spread }
import ./main { play }
import ./team {
  book, book_this_week, booked_by_week, booked_in, busy_team, church, new_team, quotes_seen_by,
  record, six_week_team,
}

with scenarios

fn fill_in(tab: BrowserTab) {
  tab.type("Customer", "Abbot")
  tab.type("Job", "Porch")
  tab.type("Week wanted", "2027-03-22")
  tab.type("Crew days needed", "4")
  tab.type("Price (USD)", "1850.50")
}

test "a quote is recorded once, whatever the network does" with test_tabs {
  play(() => {
    tab = new_team().ann.open_tab("/quotes")
    expect tab.is_visible("No quotes have been recorded yet.")
    tab.click("New quote")
    fill_in(tab)
    tab.set_network(each(:ok, :lost_request(1), :lost_reply(1)))
    tab.click("Record quote")
    wait(45s)
    tab.visit("/quotes")
    expect tab.texts(css("tbody .row-link")) == ["Abbot"]
    for cell in ["Porch", "Live", "Mar 22, 2027", "4", "$1,850.50", "Mar 15, 2027"] {
      expect tab.is_visible(cell)
    }
  })
}

test "a mistake is explained, and what was typed stays" with test_tabs {
  play(() => {
    (field, typed, message) = each(
      ("Crew days needed", "0", "Enter a whole number of days, from 1 to 999."),
      ("Good through", "2027-02-28", "That date has already passed."),
      ("Price (USD)", "-5", "A price can't be negative."),
    )
    ann = new_team().ann
    tab = ann.open_tab("/quotes/new")
    fill_in(tab)
    tab.type(field, typed)
    tab.click("Record quote")
    expect tab.is_visible(message) and tab.value("Customer") == "Abbot"
    expect quotes_seen_by(ann).is_empty()
  })
}

test "a late yes is logged by renewing the quote" with test_tabs {
  play(() => {
    team = new_team()
    id = record(team.ann, spread("Abbot", [4], week: 1, expires: 3))
    wait(6 * 24h + 16h)
    tab = team.ann.open_tab("/quotes/{id}")
    expect tab.is_visible("Expired") and not tab.is_visible("They said yes")
    tab.click("Renew")
    tab.type("Good through", "2027-03-10")
    tab.click("Save quote")
    expect tab.is_visible("Choose this week, or one in the year ahead.")
    tab.type("Week wanted", "2027-03-22")
    tab.click("Save quote")
    tab.click("They said yes")
    expect booked_in(team, 22) == 4
  })
}

// ## Whether it fits

test "the form says whether a job fits as it's typed" with test_tabs {
  play(() => {
    tab = busy_team().ann.open_tab("/quotes/new?week=2027-03-22")
    tab.type("Crew days needed", "2")
    expect tab.is_visible("It fits for now, but if everyone says yes the week is 3 days over.")
    tab.type("Crew days needed", "3")
    expect tab.is_visible("It doesn't fit. It needs 3 days, and 2 days are free.")
    tab.type("Week wanted", "Apr 5 – Apr 11 · 5 free")
    expect tab.is_visible("It fits, even if everyone says yes.")
  })
}

test "a saved quote isn't counted against itself" with test_tabs {
  play(() => {
    ann = new_team().ann
    id = record(ann, spread("Abbot", [10]))
    tab = ann.open_tab("/quotes/{id}")
    expect tab.is_visible("It fits, even if everyone says yes.")
    tab.click("They said yes")
    tab.click("Edit")
    expect tab.is_visible("It fits, even if everyone says yes.")
    tab.type("Week wanted", "2027-03-22")
    tab.type("Crew days needed", "11")
    expect tab.is_visible("It doesn't fit. It needs 11 days, and 10 days are free.")
  })
}

// ## The form's weeks

test "the form takes a job week by week, and shows its total and how each week fits"
    with test_tabs {
  play(() => {
    ann = busy_team().ann
    tab = ann.open_tab("/quotes/new")
    fill_in(tab)
    for (week, days) in [("Mar 29", "0"), ("Apr 5", "5"), ("Apr 12", "3"), ("Apr 19", "0")] {
      tab.click("Add a week")
      tab.type("Days, {week}", days)
    }

    expect tab.value("Days, Mar 22") == "4" and tab.is_visible("12 days in all")
    expect tab.texts(css(".fit .alert")) == [
      "Mar 22: It doesn't fit. It needs 4 days, and 2 days are free.",
      "Apr 5: It fits, even if everyone says yes.",
      "Apr 12: This week has no crew days yet, so the job can't be booked until it does.",
    ]
    tab.click("Add a week")
    expect tab.is_disabled("Add a week")
    tab.click("Drop the last week")
    tab.click("Record quote")
    expect tab.is_visible(
      "A job can run for up to six weeks, and its last week needs at least one day."
    )
    tab.click("Drop the last week")
    tab.click("Record quote")
    expect tab.texts(css(".facts .share"))
      == ["Mar 22 – Mar 28: 4 days", "Apr 5 – Apr 11: 5 days", "Apr 12 – Apr 18: 3 days"]
  })
}

test "the form says when a job runs past the year ahead" with test_tabs {
  play(() => {
    tab = new_team().ann.open_tab("/quotes/new?week=9999-12-27")
    tab.click("Add a week")
    tab.type("Days, week 1", "2")
    tab.type("Days, week 2", "2")
    tab.type("Customer", "Inn")
    tab.type("Job", "Bar")
    tab.type("Week wanted", "2028-02-21")
    expect tab.is_visible("Feb 28: This week is beyond the year ahead.")
    tab.click("Record quote")
    expect tab.is_visible(
      "The week of February 28 is beyond the year ahead, so the job can't be given days in it."
    )
  })
}

// ## What an estimator is locked out of

test "a colleague's edit address has no fields, and a quote that doesn't exist says so"
    with test_tabs {
  play(() => {
    team = six_week_team()
    tab = team.bo.open_tab("/quotes/{record(team.ann, spread("Abbot", [2]))}/edit")
    expect tab.is_visible("Only ann or an owner can change this quote.")
    expect tab.count(css("input, select, textarea")) == 0
    tab.visit(each("/quotes/nothing/edit", "/quotes/nothing"))
    expect tab.is_visible("There's no such quote.")
    tab.click("Go to the outlook")
    expect tab.address() == "/"
  })
}

test "an estimator's pages for a finished job offer only notes and contacts" with test_tabs {
  play(() => {
    team = new_team()
    id = book_this_week(team)
    wait(7 * 24h)
    tab = team.ann.open_tab("/quotes/{id}")
    expect tab.screen().contains("Anything else takes an owner.")
    expect tab.texts(css("main button")) == ["Add note"]
    tab.click("Edit")
    expect tab.screen().contains("Anything else takes an owner.")
    expect tab.texts(css("form label")) == ["Phone", "Email", "Notes"]
    tab.type("Phone", "555 0100")
    tab.click("Save quote")
    expect tab.texts(css(".facts dd"))
      == ["Mar 1 – Mar 7", "2", "Mar 7, 2027", "ann", "$900.00", "555 0100"]
  })
}

test "an estimator can drop later weeks and an ended pause, but not an ended week" with test_tabs {
  play(() => {
    team = six_week_team()
    id = book(team.ann, church([4, 5, 0, 3]))
    wait(21 * 24h)
    tab = team.ann.open_tab("/quotes/{id}/edit")
    for _ in 0..2 { tab.click("Drop the last week") }
    expect tab.is_disabled("Drop the last week")
    tab.click("Add a week")
    expect tab.value("Days, Mar 15") == "0"
    tab.click("Drop the last week")
    tab.click("Save quote")
    expect booked_by_week(team, [1, 8, 15, 22]) == [4, 5, 0, 0]
    expect tab.screen().contains("This job is finished.")
  })
}
