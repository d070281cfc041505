import email { Email }
import test_tabs { BrowserTab, css }
import server/scenarios { wait }
import ../share/company { Settings }
import ../share/happenings { Happening }
import ../share/terms { spread }
import ../share/weeks { march }
import ./main { play }
import ./people { id_of }
import ./team {
  Team, answering, book, book_this_week, booked_by_week, booked_in, busy_team, changing, church,
  editing, moving, new_team, quotes_seen_by, record, seen_now, set_settings, six_week_team,
  wait_until_start_of,
}

with scenarios

fn fill_in(tab: BrowserTab) {
  tab.type("Customer", "Abbot")
  tab.type("Job", "Porch")
  tab.type("Week wanted", "2027-03-22")
  tab.type("Crew days needed", "4")
  tab.type("Price (USD)", "1850.50")
}

test "a quote is recorded once, whatever the network does" with test_tabs {
  play(() => {
    tab = new_team().ann.open_tab("/quotes")
    expect tab.is_visible("No quotes have been recorded yet.")
    tab.click("New quote")
    fill_in(tab)
    tab.set_network(each(:ok, :lost_request(1), :lost_reply(1)))
    tab.click("Record quote")
    wait(45s)
    tab.visit("/quotes")
    expect tab.texts(css("tbody .row-link")) == ["Abbot"]
    for cell in ["Porch", "Live", "Mar 22, 2027", "4", "$1,850.50", "Mar 15, 2027"] {
      expect tab.is_visible(cell)
    }
  })
}

test "a mistake is explained, and what was typed stays" with test_tabs {
  play(() => {
    (field, typed, message) = each(
      ("Crew days needed", "0", "Enter a whole number of days, from 1 to 999."),
      ("Good through", "2027-02-28", "That date has already passed."),
      ("Price (USD)", "-5", "A price can't be negative."),
    )
    ann = new_team().ann
    tab = ann.open_tab("/quotes/new")
    fill_in(tab)
    tab.type(field, typed)
    tab.click("Record quote")
    expect tab.is_visible(message) and tab.value("Customer") == "Abbot"
    expect quotes_seen_by(ann).is_empty()
  })
}

test "a quote can't be for a week that's over, or more than a year away" {
  play(() => {
    expect record(new_team().ann, spread("Abbot", [3], week: each(-6, 365))) fails e
      and e.message == "Choose this week, or one in the year ahead."
  })
}

test "a job has up to six weeks, with days in its first and its last" {
  play(() => {
    ann = new_team().ann
    patterns: List<(Int, Text, Int)> = [
      (0, "4", 400),
      (4, "0", 400),
      (4, "1000", 400),
      (4, "-1,2", 400),
      (1, "1,1,1,1,1,1", 400),
      (999, "0,0,0,0,999", 200),
    ]
    for (days, later, status) in patterns {
      body = `{"entry":{"details":{},"terms":{"customer":"Inn","job":"Bar","week":"2027-03-15",`
        + `"expires":"2027-03-31","days":FIRST,"later_days":[LATER]}}}`
      sent = body.replace("FIRST", "{days}").replace("LATER", later)
      expect ann.post("/_calls/quotes/add", sent).status() == status
    }
  })
}

test "a job can't be recorded, lengthened or moved past the year ahead" {
  play(() => {
    (ann, last) = (new_team().ann, 1 + 51 * 7)  // That's February 21, 2028.
    too_far =
      "The week of February 28 is beyond the year ahead, so the job can't be given days in it."
    expect record(ann, spread("Inn", [2, 2], week: last)) fails e and e.message == too_far
    id = record(ann, spread("Inn", [2, 2], week: last - 7))
    expect ann.send(changing(ann, id, spread("Inn", [2, 2, 2], week: last - 7))) fails e
      and e.message == too_far
    expect ann.send(moving(ann, id, last)) fails e and e.message == too_far

    end_of_calendar = Date { year: 9999, month: 12, day: 27 }
    expect ann.send(Server.quotes.move(seen_now(ann, id), end_of_calendar)) fails e
      and e.message == "Choose this week, or one in the year ahead."
  })
}

// ## Editing

test "a late yes is logged by renewing the quote" with test_tabs {
  play(() => {
    team = new_team()
    id = record(team.ann, spread("Abbot", [4], week: 1, expires: 3))
    wait(6 * 24h + 16h)
    tab = team.ann.open_tab("/quotes/{id}")
    expect tab.is_visible("Expired") and not tab.is_visible("They said yes")
    tab.click("Renew")
    tab.type("Good through", "2027-03-10")
    tab.click("Save quote")
    expect tab.is_visible("Choose this week, or one in the year ahead.")
    tab.type("Week wanted", "2027-03-22")
    tab.click("Save quote")
    tab.click("They said yes")
    expect booked_in(team, 22) == 4
  })
}

test "a booked job that doesn't fit elsewhere keeps the days that it had" {
  play(() => {
    team = new_team()
    ann = team.ann
    abbot = book(ann, spread("Abbot", [6]))
    _ = book(ann, spread("Baker", [5], week: 22))
    too_big = each(spread("Abbot", [6], week: 22), spread("Abbot", [11]))
    expect ann.send(changing(ann, abbot, too_big)) fails e
      and e.message.starts_with("This job needs")
    expect booked_in(team, 15) == 6 and booked_in(team, 22) == 5
    _ = ann.send(changing(ann, abbot, spread("Abbot", [5], week: 22)))
    expect booked_in(team, 15) == 0 and booked_in(team, 22) == 10
  })
}

test "moving a booked job to its own week succeeds, and changes nothing" {
  play(() => {
    team = new_team()
    (ann, id) = (team.ann, book(team.ann, spread("Hall", [8])))
    (quotes, lines) = (quotes_seen_by(ann), ann.send(Server.history.of_quote(id)))
    ann.send(moving(ann, id, 15))
    expect booked_in(team, 15) == 8
    expect quotes_seen_by(ann) == quotes and ann.send(Server.history.of_quote(id)) == lines
  })
}

test "a yes or an edit is refused if the quote has been edited since it was shown" {
  play(() => {
    team = new_team()
    (ann, id) = (team.ann, record(team.ann, spread("Abbot", [2])))
    (yes, rename) = (answering(ann, id, :accepted), changing(ann, id, spread("Abbott", [2])))
    _ = team.owner.send(changing(team.owner, id, spread("Abbot", [9])))
    expect ann.send(yes) fails e and e.code == "changed_elsewhere"
    expect ann.send(rename) fails e and e.code == "changed_elsewhere"
  })
}

test "a yes is refused if the price has changed since it was shown" {
  play(() => {
    team = new_team()
    was = Entry { terms: spread("Abbot", [2]), details: Details { price: 900.00 } }
    id = record(team.ann, was.terms, was.details)
    yes = answering(team.ann, id, :accepted)
    dearer = Entry { ..was, details: Details { price: 1200.00 } }
    _ = team.owner.send(Server.quotes.change(id, Edit.of(was, dearer)))
    expect team.ann.send(yes) fails e and e.code == "changed_elsewhere"
  })
}

test "edited details are saved, and the history says who edited them" {
  play(() => {
    team = new_team()
    was = Entry {
      terms: spread("Abbot", [2]),
      details: Details { email: Email.read("abbot@example.org") },
    }

    id = record(team.ann, was.terms, was.details)
    details = each(
      Details { email: Email.read("abbott@example.org") },
      Details { phone: "555 0100", price: 900.00, notes: "Prefers the phone" },
    )
    _ = team.owner.send(Server.quotes.change(id, Edit.of(was, Entry { ..was, details })))
    expect quotes_seen_by(team.ann)[0].details == details
    var lines: List<(Text, Happening)> = [("Owner", :details_edited), ("ann", :recorded(was.terms))]
    if details.price is not none {
      unpriced = Deal { terms: was.terms, price: none }
      lines.insert(0, ("Owner", :edited(unpriced, Deal { ..unpriced, price: 900.00 })))
    }

    expect team.ann.send(Server.history.of_quote(id))
        .map(line => (copy line.author, copy line.what))
      == lines
  })
}

test "a quote that's handed over takes its details and the right to edit it along" with test_tabs {
  play(() => {
    team = new_team()
    id = record(team.ann, spread("Abbot", [2]), Details { phone: "555 0100" })
    rename = changing(team.ann, id, spread("Abbott", [2]))
    expect team.bo.send(rename) fails e and e.kind is :forbidden

    tab = team.owner.open_tab("/quotes/{id}")
    tab.click("Hand to")
    tab.click("bo")
    expect tab.is_visible("Handed to bo")
    expect quotes_seen_by(team.bo)[0].details?.phone == "555 0100"
      and quotes_seen_by(team.ann)[0].details is none
    expect team.ann.send(rename) fails e and e.kind is :forbidden
    _ = team.bo.send(rename)
  })
}

test "only an owner hands a quote over, and only to someone who can sign in" {
  play(() => {
    team = new_team()
    bo_id = id_of(team.owner, "bo")
    to_bo = Server.quotes.hand_over(record(team.ann, spread("Abbot", [2])), bo_id)
    expect team.ann.send(to_bo) fails e and e.kind is :forbidden
    _ = team.owner.send(Server.people.set_disabled(bo_id, true))
    expect team.owner.send(to_bo) fails e and e.message == "Choose someone who can sign in."
  })
}

// ## Finished jobs

test "once a job's week has ended, its estimator can only add notes and correct its contacts" {
  play(() => {
    team = new_team()
    (ann, id) = (team.ann, book_this_week(team))
    wait(6 * 24h)
    _ = ann.send(changing(ann, id, spread("Abbot", [3], week: 1)))
    sundays_cut = editing(ann, id, entry => { entry.details.price = 90.00 })
    sundays_cancel = answering(ann, id, :canceled)
    wait(24h)

    (was, lines) = (quotes_seen_by(ann), ann.send(Server.history.of_quote(id)))
    for call in [
      sundays_cancel,
      answering(ann, id, :canceled),
      answering(ann, id, :unanswered),
      moving(ann, id, 15),
    ] {
      expect ann.send(call) fails e and e.kind is :forbidden
    }

    both =
      editing(ann, id, entry => { entry.details = Details { phone: "555 0100", price: 90.00 } })
    for call in [sundays_cut, both] { expect ann.send(call) fails e and e.kind is :forbidden }
    expect quotes_seen_by(ann) == was and ann.send(Server.history.of_quote(id)) == lines

    details = Details {
      phone: "555 0100",
      email: Email.read("abbot@example.org"),
      price: 900.00,
      notes: "Paid",
    }

    _ = ann.send(editing(ann, id, entry => { entry.details = details }))
    ann.send(Server.history.add_note(id, "Very pleased"))
    expect quotes_seen_by(ann)[0].details == details
  })
}

test "a job is finished at midnight where the company is" {
  play(() => {
    team = new_team()
    (ann, id) = (team.ann, book_this_week(team))
    set_settings(team.owner, Settings { time_zone: "America/Chicago" })
    wait_until_start_of(8)
    wait(5h + 50m)  // That's ten to midnight in Chicago.
    _ = ann.send(changing(ann, id, spread("Abbot", [3], week: 1)))
    wait(10m)
    expect ann.send(changing(ann, id, spread("Abbot", [4], week: 1))) fails e
      and e.kind is :forbidden
  })
}

test "an owner can change each of a finished job's six values" {
  play(() => {
    team = new_team()
    (owner, id) = (team.owner, book_this_week(team))
    wait(7 * 24h)
    terms = Terms { ..spread("Abbott", [3], week: each(1, 15), expires: 2), job: "Porch" }
    wanted = Entry { terms, details: Details { price: 950.00 } }
    _ = owner.send(editing(owner, id, entry => { entry = wanted }))
    shown = owner.send(Server.quote_list.one(id))
    expect shown.terms == terms and shown.details == wanted.details
  })
}

test "an estimator's pages for a finished job offer only notes and contacts" with test_tabs {
  play(() => {
    team = new_team()
    id = book_this_week(team)
    wait(7 * 24h)
    tab = team.ann.open_tab("/quotes/{id}")
    expect tab.screen().contains("Anything else takes an owner.")
    expect tab.texts(css("main button")) == ["Add note"]
    tab.click("Edit")
    expect tab.screen().contains("Anything else takes an owner.")
    expect tab.texts(css("form label")) == ["Phone", "Email", "Notes"]
    tab.type("Phone", "555 0100")
    tab.click("Save quote")
    expect tab.texts(css(".facts dd"))
      == ["Mar 1 – Mar 7", "2", "Mar 7, 2027", "ann", "$900.00", "555 0100"]
  })
}

test "a form from Sunday is refused its new price on Monday, and can then save the rest"
    with test_tabs {
  play(() => {
    team = new_team()
    id = book_this_week(team)
    wait_until_start_of(8, less: 1m)
    tab = team.ann.open_tab("/quotes/{id}/edit")
    tab.type("Crew days needed", "3")
    tab.type("Price (USD)", "90")
    tab.type("Phone", "555 0100")
    wait_until_start_of(8, less: 2s)
    tab.set_network(:late_request(4s))
    tab.click("Save quote")
    wait(1m)
    expect tab.screen().contains("so only an owner can change its terms, price or answer")
    expect quotes_seen_by(team.ann)[0].details == Details { price: 900.00 }

    tab.set_network(:ok)
    tab.click("Save quote")
    expect quotes_seen_by(team.ann)[0].details == Details { phone: "555 0100", price: 900.00 }
  })
}

test "an estimator's correction doesn't undo an owner's new price for a finished job"
    with test_tabs {
  play(() => {
    team = new_team()
    id = book_this_week(team)
    wait(7 * 24h)
    tab = team.ann.open_tab("/quotes/{id}/edit")
    _ = team.owner.send(editing(team.owner, id, entry => { entry.details.price = 950.00 }))
    wait(5s)
    tab.type("Phone", "555 0100")
    tab.click("Save quote")
    expect quotes_seen_by(team.ann)[0].details == Details { phone: "555 0100", price: 950.00 }
  })
}

// ## Jobs that are under way

test "an estimator can change a job that's under way, apart from its ended weeks" {
  play(() => {
    team = six_week_team()
    (ann, id) = (team.ann, book(team.ann, church([4, 5, 3])))
    wait(7 * 24h)
    _ = ann.send(changing(ann, id, Terms {
      ..church([4, 6, 3, 2]),
      job: "Nave",
      expires: march(2),
    }))

    expect ann.send(changing(ann, id, church([3, 6, 3, 2]))) fails e and e.kind is :forbidden
    for call in [
      moving(ann, id, 8),
      answering(ann, id, :canceled),
      answering(ann, id, :unanswered),
    ] {
      expect ann.send(call) fails e and e.kind is :forbidden and e.message.contains("under way")
    }

    expect booked_by_week(team, [1, 8, 15, 22]) == [4, 6, 3, 2]
    _ = team.owner.send(changing(team.owner, id, church([3, 6, 3, 2])))
    expect booked_by_week(team, [1, 8, 15, 22]) == [3, 6, 3, 2]

    wait(20 * 24h)  // That's March 28.
    expect ann.send(changing(ann, id, church([3, 6]))) fails e and e.kind is :forbidden
    _ = ann.send(editing(ann, id, entry => { entry.details.price = 900.00 }))
    wait(24h)
    expect ann.send(editing(ann, id, entry => { entry.details.price = 90.00 })) fails e
      and e.message.contains("finished")
  })
}

test "an estimator who drops all of a job's later weeks finishes it" {
  play(() => {
    team = six_week_team()
    (ann, id) = (team.ann, book(team.ann, church([4, 5, 3])))
    wait(7 * 24h)
    _ = ann.send(changing(ann, id, church([4])))
    expect booked_by_week(team, [1, 8, 15]) == [4, 0, 0]
    expect ann.send(changing(ann, id, church([4, 5]))) fails e and e.message.contains("finished")
  })
}

test "an owner can give a job days in an ended week only if it has some there" {
  play(() => {
    team = six_week_team()
    (owner, id) = (team.owner, book(team.ann, church([4, 0, 3])))
    unanswered = record(team.ann, church([4, 0, 3]))
    wait(21 * 24h)
    expect owner.send(changing(owner, id, church([4, 1, 3]))) fails e
      and e.message == "The week of March 8 has ended, so the job can't be given days in it."
    for call in [moving(owner, id, 8), moving(owner, unanswered, 15)] {
      expect owner.send(call) fails e and e.message == "Choose this week, or one in the year ahead."
    }

    owner.send(moving(owner, id, 15))
    expect booked_by_week(team, [1, 8, 15, 22, 29]) == [0, 0, 4, 0, 3]
  })
}

// ## Whether it fits

test "the form says whether a job fits as it's typed" with test_tabs {
  play(() => {
    tab = busy_team().ann.open_tab("/quotes/new?week=2027-03-22")
    tab.type("Crew days needed", "2")
    expect tab.is_visible("It fits for now, but if everyone says yes the week is 3 days over.")
    tab.type("Crew days needed", "3")
    expect tab.is_visible("It doesn't fit. It needs 3 days, and 2 days are free.")
    tab.type("Week wanted", "Apr 5 – Apr 11 · 5 free")
    expect tab.is_visible("It fits, even if everyone says yes.")
  })
}

test "a saved quote isn't counted against itself" with test_tabs {
  play(() => {
    ann = new_team().ann
    id = record(ann, spread("Abbot", [10]))
    tab = ann.open_tab("/quotes/{id}")
    expect tab.is_visible("It fits, even if everyone says yes.")
    tab.click("They said yes")
    tab.click("Edit")
    expect tab.is_visible("It fits, even if everyone says yes.")
    tab.type("Week wanted", "2027-03-22")
    tab.type("Crew days needed", "11")
    expect tab.is_visible("It doesn't fit. It needs 11 days, and 10 days are free.")
  })
}

// ## The form's weeks

test "the form takes a job week by week, and shows its total and how each week fits"
    with test_tabs {
  play(() => {
    ann = busy_team().ann
    tab = ann.open_tab("/quotes/new")
    fill_in(tab)
    for (week, days) in [("Mar 29", "0"), ("Apr 5", "5"), ("Apr 12", "3"), ("Apr 19", "0")] {
      tab.click("Add a week")
      tab.type("Days, {week}", days)
    }

    expect tab.value("Days, Mar 22") == "4" and tab.is_visible("12 days in all")
    expect tab.texts(css(".fit .alert")) == [
      "Mar 22: It doesn't fit. It needs 4 days, and 2 days are free.",
      "Apr 5: It fits, even if everyone says yes.",
      "Apr 12: This week has no crew days yet, so the job can't be booked until it does.",
    ]
    tab.click("Add a week")
    expect tab.is_disabled("Add a week")
    tab.click("Drop the last week")
    tab.click("Record quote")
    expect tab.is_visible(
      "A job can run for up to six weeks, and its last week needs at least one day."
    )
    tab.click("Drop the last week")
    tab.click("Record quote")
    expect tab.texts(css(".facts .share"))
      == ["Mar 22 – Mar 28: 4 days", "Apr 5 – Apr 11: 5 days", "Apr 12 – Apr 18: 3 days"]
  })
}

test "the form says when a job runs past the year ahead" with test_tabs {
  play(() => {
    tab = new_team().ann.open_tab("/quotes/new?week=9999-12-27")
    tab.click("Add a week")
    tab.type("Days, week 1", "2")
    tab.type("Days, week 2", "2")
    tab.type("Customer", "Inn")
    tab.type("Job", "Bar")
    tab.type("Week wanted", "2028-02-21")
    expect tab.is_visible("Feb 28: This week is beyond the year ahead.")
    tab.click("Record quote")
    expect tab.is_visible(
      "The week of February 28 is beyond the year ahead, so the job can't be given days in it."
    )
  })
}

test "a week that ends while its estimator's form is open is put back and locked" with test_tabs {
  play(() => {
    team = six_week_team()
    id = book(team.ann, church([4, 5, 3]))
    wait_until_start_of(15, less: 1m)
    tab = team.ann.open_tab("/quotes/{id}/edit")
    expect tab.screen().contains("This job is under way.")
    expect tab.is_disabled("Week wanted") and tab.is_disabled("Days, Mar 1")
    tab.type("Days, Mar 8", "6")
    tab.type("Days, Mar 15", "1")
    wait(2m)
    expect tab.is_disabled("Days, Mar 8") and tab.value("Days, Mar 8") == "5"
    tab.click("Add a week")
    tab.type("Days, Mar 22", "2")
    tab.click("Save quote")
    expect booked_by_week(team, [1, 8, 15, 22]) == [4, 5, 1, 2]
  })
}

test "an estimator can drop later weeks and an ended pause, but not an ended week" with test_tabs {
  play(() => {
    team = six_week_team()
    id = book(team.ann, church([4, 5, 0, 3]))
    wait(21 * 24h)
    tab = team.ann.open_tab("/quotes/{id}/edit")
    for _ in 0..2 { tab.click("Drop the last week") }
    expect tab.is_disabled("Drop the last week")
    tab.click("Add a week")
    expect tab.value("Days, Mar 15") == "0"
    tab.click("Drop the last week")
    tab.click("Save quote")
    expect booked_by_week(team, [1, 8, 15, 22]) == [4, 5, 0, 0]
    expect tab.screen().contains("This job is finished.")
  })
}

// ## An owner's change while a form is open

// Church is booked for 4+5+3 from March 1, and Ann opens its form on March 15.
fn open_church() -> (Team, Text, BrowserTab) {
  team = six_week_team()
  id = book(team.ann, church([4, 5, 3]))
  wait(14 * 24h)
  tab = team.ann.open_tab("/quotes/{id}/edit")
  (team, id, tab)
}

// Returns once an open form has heard of it.
fn owner_makes(team: Team, id: Str, terms: Terms) {
  _ = team.owner.send(changing(team.owner, id, terms))
  wait(5s)
}

fn typed_days(tab: BrowserTab) -> List<Text> {
  tab.texts(css("label:has(input[inputmode='numeric'])")).map(label => tab.value(label))
}

const changed_meanwhile = "This changed while you were editing"

test "an untouched form follows all of an owner's days, and saves a phone at the first press"
    with test_tabs {
  play(() => {
    (team, id, tab) = open_church()
    owner_makes(team, id, church([4, 6, 8, 5]))
    expect typed_days(tab) == ["4", "6", "8", "5"] and tab.is_visible("23 days in all")
    earlier = team.ann.send(Server.history.of_quote(id))
    tab.type("Phone", "555 0100")
    tab.click("Save quote")
    expect tab.address() == "/quotes/{id}" and tab.is_visible("555 0100")
    expect booked_by_week(team, [1, 8, 15, 22]) == [4, 6, 8, 5]
    lines = team.ann.send(Server.history.of_quote(id))
    expect lines[0].author == "ann" and lines[0].what is :details_edited and lines[1..] == earlier
  })
}

test "a phone that's typed before an owner changes the days saves at the first press"
    with test_tabs {
  play(() => {
    (team, id, tab) = open_church()
    tab.type("Phone", "555 0100")
    owner_makes(team, id, church([4, 6, 1]))
    is_undone = each(false, true)
    if is_undone { owner_makes(team, id, church([4, 5, 3])) }
    tab.click("Save quote")
    expect tab.address() == "/quotes/{id}" and tab.is_visible("555 0100")
    expect booked_by_week(team, [1, 8, 15]) == if is_undone { [4, 5, 3] } else { [4, 6, 1] }
  })
}

test "a phone is saved if an owner's days get to the server just ahead of it" with test_tabs {
  play(() => {
    (team, id, tab) = open_church()
    tab.type("Phone", "555 0100")
    tab.set_network(:late_request(4s))
    tab.click("Save quote")
    owner_makes(team, id, church([4, 6, 8, 5]))
    wait(1m)
    expect tab.address() == "/quotes/{id}" and tab.is_visible("555 0100")
    expect booked_by_week(team, [1, 8, 15, 22]) == [4, 6, 8, 5]
  })
}

test "an estimator is asked if she and an owner have both changed the days" with test_tabs {
  play(() => {
    (team, id, tab) = open_church()
    tab.type("Days, Mar 15", "4")
    owner_makes(team, id, church([4, 6, 8, 5]))
    tab.click("Save quote")
    expect tab.screen().contains(changed_meanwhile)
    expect booked_by_week(team, [1, 8, 15, 22]) == [4, 6, 8, 5]

    // An ended week stays as the owner left it, whichever she chooses.
    (choice, total, booked) =
      each(("Use theirs", 23, [4, 6, 8, 5]), ("Keep mine", 14, [4, 6, 4, 0]))
    tab.click(choice)
    expect tab.is_visible("{total} days in all")
    tab.click("Save quote")
    expect tab.address() == "/quotes/{id}" and booked_by_week(team, [1, 8, 15, 22]) == booked
  })
}

test "an estimator who changed the days is told if an owner's have finished the job"
    with test_tabs {
  play(() => {
    (team, id, tab) = open_church()
    tab.type("Phone", "555 0100")
    tab.type("Days, Mar 15", "4")
    owner_makes(team, id, church([4, 6]))
    tab.click("Save quote")
    expect tab.screen().contains("That wasn't saved, because this has changed")
    tab.click("Save quote")
    expect tab.address() == "/quotes/{id}" and tab.is_visible("555 0100")
    expect booked_by_week(team, [1, 8, 15]) == [4, 6, 0]
  })
}

test "a form is still stopped if it has its own first week or days, or if more than days changed"
    with test_tabs {
  play(() => {
    team = six_week_team()
    id = book(team.ann, church([4, 5, 3]))
    tab = team.ann.open_tab("/quotes/{id}/edit")
    (field, typed, job, phone) = each(
      ("Days, Mar 1", "2", "Painting", ""),
      ("Week wanted", "2027-03-08", "Painting", ""),
      ("Phone", "555 0100", "Nave", ""),
      ("Phone", "555 0100", "Painting", "555 0199"),
    )
    tab.type(field, typed)
    owners = Entry { terms: Terms { ..church([4, 6, 1]), job }, details: Details { phone } }
    _ = team.owner.send(editing(team.owner, id, entry => { entry = owners }))
    wait(each(0s, 5s))
    tab.click("Save quote")
    expect tab.screen().contains(changed_meanwhile)
    saved = team.ann.send(Server.quote_list.one(id))
    expect saved.terms == owners.terms and saved.details == owners.details
  })
}

test "what an owner changed before the typing began doesn't stop a form that follows their days"
    with test_tabs {
  play(() => {
    (team, id, tab) = open_church()
    owner_makes(team, id, Terms { ..church([4, 6]), job: "Nave" })
    tab.type("Phone", "555 0100")
    lengthened = Terms { ..church([4, 6, 1]), job: "Nave" }
    owner_makes(team, id, lengthened)
    tab.click("Save quote")
    saved = team.ann.send(Server.quote_list.one(id))
    expect saved.terms == lengthened and saved.details == Details { phone: "555 0100" }
  })
}

type FewDays = Int where 0 <= it <= 9
type FewWeeks = Int where 0 <= it <= 3

// What can happen while Ann's form is open, without her touching its days.
type Meanwhile =
  | resize(first: FewDays, middle: List<FewDays>, last: FewDays)
  | shift(FewWeeks)
  | let_pass
  | type_notes

fn let_happen(event: Meanwhile, team: Team, id: Str, tab: BrowserTab) {
  was = team.owner.send(Server.quote_list.one(id)).terms
  var terms = copy was
  match event {
    :resize(first, middle, last) => {
      var days: List<Int> = [first + 1]
      for between in middle[..min(3, middle.size)] { days.push(between) }
      if last > 0 or days.last() == 0 { days.push(last + 1) }
      terms = Terms { ..church(days), week: was.week }
    }
    :shift(count) => terms.week = march(1 + 7 * count)
    :let_pass => wait(1m)
    :type_notes => tab.type("Notes", "{tab.value("Notes")}More. ")
  }

  // The owner is refused days in an unplanned week, or in an ended one where the job has none.
  expect team.owner.post_call(changing(team.owner, id, terms)).status() is 200 | 400
  wait(5s)
}

test "a form whose days weren't touched shows the job's, and saves at once without changing them" (
  weeks_over: FewWeeks,
  events: List<Meanwhile>,
) with test_tabs {
  set_time_limit(5m)
  play(() => {
    team = six_week_team()
    id = book(team.ann, church([4, 5, 3]))
    wait_until_start_of(8 + 7 * weeks_over, less: 1m)  // Another is about to end.
    tab = team.ann.open_tab("/quotes/{id}/edit")
    for event in events[..min(4, events.size)] {
      let_happen(event, team, id, tab)
      saved = team.ann.send(Server.quote_list.one(id))
      if saved.is_locked { continue }
      expect tab.value("Week wanted") == "{saved.terms.week}"
      expect typed_days(tab) == List.filled_by(saved.terms.span(), i => "{saved.terms.days_at(i)}")
    }

    (terms, notes) = (quotes_seen_by(team.ann)[0].terms, tab.value("Notes"))
    tab.type("Phone", "555 0100")
    tab.click("Save quote")
    saved = team.ann.send(Server.quote_list.one(id))
    expect saved.terms == terms and saved.details == Details { phone: "555 0100", notes }
  })
}
