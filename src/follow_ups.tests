import test_tabs { BrowserTab, css }
import server/scenarios { TestClient, becomes_true, wait }
import ../share/company { Settings }
import ../share/details { Details }
import ../share/terms { spread }
import ../share/weeks { march }
import ./main { play }
import ./people { id_of }
import ./quotes
import ./team {
  Team, answering, book, busy_team, changing, new_team, record, seen_now, set_crew_days,
  set_settings, six_week_team, wait_until_start_of,
}

with scenarios

pub fn chased(tab: BrowserTab) -> List<Text> { tab.texts(css(".to-chase h3")) }
pub fn warned(tab: BrowserTab) -> List<Text> { tab.texts(css(".to-warn h3")) }

test "a job that fits a thin week is chased, and one that doesn't fit is warned" with test_tabs {
  play(() => {
    tab = busy_team().owner.open_tab("/calls")
    expect warned(tab) == ["Costa"] and chased(tab) == ["Baker"]
    expect tab.texts(css(".need")) == [
      "Needs 5 days, and the week of Mar 15 has 4 free.",
      "Needs 4 days, and the week of Mar 15 has 4 free.",
    ]
    expect tab.texts(css(".advice")) == ["Offer the week of Apr 5, which has 5 free."]
    expect tab.texts(css(".terms")) == ["Expires Mar 12", "Expires tonight"]
  })
}

test "an estimator starts with their own calls, and can't see a colleague's numbers"
    with test_tabs {
  play(() => {
    team = busy_team()
    expect team.ann.open_tab("/calls").is_visible("555 0100")
    tab = team.bo.open_tab("/calls")
    expect warned(tab) == ["Costa"] and tab.is_visible("There's nobody to chase.")
    tab.click("Everyone's")
    expect chased(tab) == ["Baker"] and not tab.is_visible("555 0100")
  })
}

test "a colleague's yes turns a chase into a warning, and more crew turns it back" with test_tabs {
  play(() => {
    team = new_team()
    _ = record(team.ann, spread("Abbot", [5]))
    baker = record(team.bo, spread("Baker", [6], expires: 5))
    team.bo.send(answering(team.bo, record(team.bo, spread("Nolan", [9])), :declined))
    tab = team.owner.open_tab("/calls")
    expect chased(tab) == ["Baker", "Abbot"]
    expect tab.texts(css(".advice"))
      == ["A yes would leave no room for Abbot.", "A yes would leave no room for Baker."]

    team.bo.send(answering(team.bo, baker, :accepted))
    expect becomes_true(10s, () => warned(tab) == ["Abbot"] and chased(tab).is_empty())
    set_crew_days(team.owner, 15, 11)
    expect becomes_true(10s, () => chased(tab) == ["Abbot"] and warned(tab).is_empty())
  })
}

test "a chase names the five biggest jobs that it would squeeze out, and counts the rest"
    with test_tabs {
  play(() => {
    ann = new_team().ann
    for days in [1, 3, 5, 6, 7, 8, 9, 10, 11] { _ = record(ann, spread("J{days}", [days])) }
    ann.send(answering(ann, record(ann, spread("Nolan", [10])), :declined))
    expect ann.open_tab("/calls").texts(css(".to-chase .advice"))
      == [
        "J10",
        "J10, J9, or J8",
        "J10, J9, J8, J7, or J6",
        "J10, J9, J8, J7, or J5",
        "J10, J9, J8, J6, or J5",
        "J10, J9, J7, J6, J5, or 1 other",
        "J10, J8, J7, J6, J5, or 1 other",
        "J9, J8, J7, J6, J5, or 2 others",
      ].map(names => "A yes would leave no room for {names}.")
  })
}

test "the outlook counts every chase and lists the first five, and Calls has them all"
    with test_tabs {
  play(() => {
    ann = six_week_team().ann
    for i in 1..=7 { _ = record(ann, spread("C{i}", [1], expires: 9 - i)) }
    tab = ann.open_tab("/")
    (to_warn, to_chase) = (".calls-due:first-child", ".calls-due:last-child")
    expect tab.texts(css("{to_chase} h2, {to_chase} .badge")) == ["To chase", "7"]
    expect tab.texts(css("{to_chase} li a")) == ["C7", "C6", "C5", "C4", "C3"]
    expect tab.texts(css("{to_warn} h2, {to_warn} p"))
      == ["To warn", "Nobody is waiting to be warned."]
    tab.click("See all")
    expect chased(tab) == ["C7", "C6", "C5", "C4", "C3", "C2", "C1"]
    expect tab.texts(css(".terms"))[..2] == ["Expires tomorrow", "Expires Mar 3"]
  })
}

test "nobody is chased or warned about an expired quote" {
  play(() => {
    owner = busy_team().owner
    wait(12 * 24h)
    expect owner.send(Server.follow_ups.list()) == FollowUps {}
  })
}

// This is how a live quote can be beyond the year ahead, which the claims on `list` leave out.
test "if a new time zone turns the date back, the furthest week's calls wait for Monday" {
  play(() => {
    (owner, last_week) = (new_team().owner, 1 + 51 * 7)
    set_crew_days(owner, last_week, 0)
    _ = record(owner, spread("Abbot", [1], week: last_week))
    set_settings(owner, Settings { time_zone: "Pacific/Honolulu" })
    expect owner.send(Server.follow_ups.list()).to_warn.is_empty()
    wait(1h)
    expect owner.send(Server.follow_ups.list()).to_warn.size == 1
  })
}

test "a job that ends in that week isn't chased until Monday, but is warned of its other weeks" {
  play(() => {
    (owner, last_week) = (new_team().owner, 1 + 51 * 7)
    for week in [last_week - 7, last_week] { set_crew_days(owner, week, 5) }
    _ = record(owner, spread("Abbot", [5, 5], week: last_week - 7))
    _ = record(owner, spread("Baker", [6, 6], week: last_week - 7))
    set_settings(owner, Settings { time_zone: "Pacific/Honolulu" })
    sundays = owner.send(Server.follow_ups.list())
    expect sundays.to_chase.is_empty() and sundays.to_warn.map(call => call.needs.size) == [1]
    wait(1h)
    mondays = owner.send(Server.follow_ups.list())
    expect mondays.to_chase.size == 1 and mondays.to_warn.map(call => call.needs.size) == [2]
  })
}

// ## Jobs of several weeks

test "a job is chased once if any of its weeks is thin, and all of them fit" with test_tabs {
  play(() => {
    Team { owner, ann, .. } = six_week_team()
    _ = book(ann, spread("Abbot", [7, 7], week: 8))
    set_crew_days(owner, 22, 0)
    _ = record(ann, spread("Villa", [3, 0, 4]))
    _ = record(ann, spread("Lodge", [1, 1], week: 8))
    tab = ann.open_tab("/calls")
    expect chased(tab) == ["Villa"] and warned(tab) == []
    expect tab.texts(css(".pattern, .need")) == [
      "7 days: 3 (Mar 15) + 0 (Mar 22) + 4 (Mar 29)",
      "Needs 3 days, and the week of Mar 15 has 3 free.",
      "Needs 4 days, and the week of Mar 29 has 10 free.",
    ]
  })
}

test "the outlook sums up a long job to chase, and Calls names each of its weeks" with test_tabs {
  play(() => {
    ann = six_week_team().ann
    _ = record(ann, spread("Mill", [2, 2, 6, 2, 1], week: 8), Details { price: 130_000.00 })
    tab = ann.open_tab("/")
    expect tab.texts(css(".calls-due small")) == ["13 days from Mar 8 · ann"]
    tab.visit("/calls")
    expect tab.texts(css(".need a"))
      == ["Mar 8", "Mar 15", "Mar 22", "Mar 29", "Apr 5"].map(day => "the week of {day}")
  })
}

test "a warning names each planned week that lacks room, and no other" with test_tabs {
  play(() => {
    ann = six_week_team().ann
    tower = record(ann, spread("Tower", [5, 5], week: 36))
    expect ann.send(Server.follow_ups.list()) == FollowUps {}
    _ = ann.send(changing(ann, tower, spread("Tower", [11, 5], week: 36)))
    _ = record(ann, spread("Inn", [2, 12, 10, 13]))
    tab = ann.open_tab("/calls")
    expect warned(tab) == ["Inn", "Tower"] and chased(tab) == []
    expect tab.texts(css(".need")) == [
      "Needs 12 days, and the week of Mar 22 has 10 free.",
      "Needs 13 days, and the week of Apr 5 has 10 free.",
      "Needs 11 days, and the week of Apr 5 has 10 free.",
    ]
    tab.visit("/")
    expect tab.texts(css(".calls-due small"))[0]
      == "Mar 22 · needs 12, 10 free; Apr 5 · needs 13, 10 free · ann"

    // Its share of this week would fit.
    tab.visit("/weeks/2027-03-15")
    expect tab.texts(css(".waiting a, .waiting .badge")) == ["Inn", "Doesn't fit"]
  })
}

test "a yes squeezes out each job once, in whichever weeks they meet" with test_tabs {
  play(() => {
    ann = six_week_team().ann
    _ = book(ann, spread("Abbot", [7]))
    for terms in [
      spread("Mill", [3, 4]),
      spread("Barn", [1, 7]),
      spread("Dock", [7, 3], week: 22),
      spread("Inn", [7, 11], week: 22),
      spread("Cafe", [6], week: 22),
    ] {
      _ = record(ann, terms)
    }

    tab = ann.open_tab("/calls")
    expect chased(tab) == ["Mill", "Barn", "Dock", "Cafe"] and warned(tab) == ["Inn"]
    expect tab.texts(css(".to-chase .advice"))
      == ["Dock or Barn", "Dock, Mill, or Cafe", "Barn, Mill, or Cafe", "Dock or Barn"].map(
        names => "A yes would leave no room for {names}."
      )
    expect tab.texts(css(".to-warn .need, .to-warn .advice")) == [
      "Needs 11 days, and the week of Mar 29 has 10 free.",
      "No other run of planned weeks has room either.",
    ]
  })
}

// ## Making the calls

test "a chase that's logged goes to the end of the list, and is due again in three days"
    with test_tabs {
  play(() => {
    ann = new_team().ann
    (abbot, _) = (record(ann, spread("Abbot", [2])), record(ann, spread("Baker", [2])))
    tab = ann.open_tab("/calls")
    tab.click("Log call to Abbot")
    tab.type("What did they say?", "Deciding on Friday")
    tab.click("Save call")
    expect chased(tab) == ["Baker", "Abbot"] and tab.is_visible("Chased today")
    tab.visit("/quotes/{abbot}")
    tab.type("New note", "Sent color charts")
    tab.click("Add note")
    expect tab.texts(css(".history .note")) == ["Sent color charts", "Deciding on Friday"]
    tab.close()

    wait(48h)
    expect ann.send(Server.follow_ups.list()).to_chase.count(call => call.is_done) == 1
    wait(24h)
    expect ann.send(Server.follow_ups.list()).to_chase.count(call => call.is_done) == 0
  })
}

fn begin_call(estimator: TestClient) -> BrowserTab {
  tab = estimator.open_tab("/calls")
  tab.click("Log call to Abbot")
  tab.type("What did they say?", "Deciding on Friday")
  tab
}

test "a call is still logged if a colleague's yes fills its week meanwhile" with test_tabs {
  play(() => {
    team = new_team()
    (abbot, baker) = (record(team.ann, spread("Abbot", [2])), record(team.bo, spread("Baker", [7])))
    tab = begin_call(team.ann)
    team.bo.send(answering(team.bo, baker, :accepted))
    wait(5s)
    tab.click("Save call")
    expect team.ann.send(Server.history.of_quote(abbot))[0].note == "Deciding on Friday"
  })
}

// With 7 days booked, Abbot's 2 don't fit in 8 crew days, need no call in 10, and are chased in 20.
test "a call is logged as it was begun, whichever list its quote moves to" with test_tabs {
  play(() => {
    Team { owner, ann, bo } = new_team()
    abbot = record(ann, spread("Abbot", [2]))
    _ = book(bo, spread("Baker", [7]))
    (crew_days, purpose) = each((8, Purpose.warn), (20, Purpose.chase))
    set_crew_days(owner, 15, crew_days)
    tab = begin_call(ann)
    set_crew_days(owner, 15, each(8, 10, 20))
    wait(5s)
    tab.click("Save call")
    line = copy ann.send(Server.history.of_quote(abbot))[0]
    expect line.what == :called(purpose) and line.note == "Deciding on Friday"
    expect not tab.is_visible("Save call")
  })
}

type Interruption = edited | declined | handed_over | expired

test "a call whose quote changes meanwhile is stopped, and keeps its note" with test_tabs {
  play(() => {
    Team { owner, ann, .. } = new_team()
    abbot = record(ann, spread("Abbot", [2], expires: 1))
    wait_until_start_of(2, less: 30s)
    tab = begin_call(ann)
    interruption = each(Interruption.all)
    match interruption {
      :edited => _ = owner.send(changing(owner, abbot, spread("Abbot", [11])))
      :declined => owner.send(answering(owner, abbot, :declined))
      :handed_over => owner.send(Server.quotes.hand_over(abbot, id_of(owner, "bo")))
      :expired => wait(30s)
    }

    wait(5s)
    tab.click("Save call")
    expect tab.value("What did they say?") == "Deciding on Friday"
    expect ann.send(Server.quote_list.one(abbot)).reminder is none

    // Once they've been told of the change, a quote that's still theirs and live takes the call.
    wait(5s)
    tab.click("Save call")
    expect (ann.send(Server.quote_list.one(abbot)).reminder is not none)
      == (interruption is :edited)
  })
}

test "a tap beside a call's dialog doesn't throw its note away" with test_tabs {
  play(() => {
    ann = new_team().ann
    _ = record(ann, spread("Abbot", [2]))
    tab = begin_call(ann)
    tab.point_at(css("dialog"), -20.0, -20.0)
    tab.pointer_down()
    tab.pointer_up()
    expect tab.value("What did they say?") == "Deciding on Friday"
  })
}

test "the outlook lists a warning until it's given, and again if the job changes" with test_tabs {
  play(() => {
    bo = busy_team().bo
    (tab, due) = (bo.open_tab("/"), css(".calls-due li a"))
    expect tab.texts(due) == ["Costa", "Baker"]
    expect tab.texts(css(".calls-due small"))
      == ["Mar 15 · needs 5, 4 free · bo", "Mar 15 · needs 4, 4 free · ann"]
    costa = copy bo.send(Server.follow_ups.list()).to_warn[0].quote.id
    bo.send(Server.follow_ups.log_call(seen_now(bo, costa), :chase, ""))
    expect not bo.send(Server.follow_ups.list()).to_warn[0].is_done
    bo.send(Server.follow_ups.log_call(seen_now(bo, costa), :warn, ""))
    expect becomes_true(10s, () => tab.texts(due) == ["Baker"])
    _ = record(bo, spread("Hill", [9], week: 22, expires: 12))
    expect becomes_true(10s, () => tab.texts(due) == ["Hill", "Baker"])
    expect tab.texts(css(".calls-due .badge")) == ["1", "1"]
    _ = bo.send(changing(bo, costa, spread("Costa", [5], week: 22, expires: 12)))
    expect becomes_true(10s, () => tab.texts(due) == ["Costa", "Hill", "Baker"])
  })
}

fn is_warned_after(ann: TestClient, id: Str, terms: Terms) -> Bool {
  _ = ann.send(changing(ann, id, terms))
  ann.send(Server.follow_ups.list()).to_warn[0].is_done
}

test "a warning is due again for a renewal or a new customer, but not for other edits" {
  play(() => {
    ann = new_team().ann
    id = record(ann, spread("Library", [12], expires: 2))
    ann.send(Server.follow_ups.log_call(seen_now(ann, id), :warn, ""))
    expect is_warned_after(ann, id, spread("Library", [12], expires: 3))
    wait(3 * 24h)
    expect not is_warned_after(ann, id, spread("Library", [12], expires: 12))
    ann.send(Server.follow_ups.log_call(seen_now(ann, id), :warn, ""))
    shelves = Terms { ..spread("Library", [12], expires: 12), job: "Shelves" }
    expect is_warned_after(ann, id, shelves)
    expect not is_warned_after(ann, id, Terms { ..shelves, customer: "Bakery" })
  })
}

test "a chase is due again as soon as its expired quote is renewed" {
  play(() => {
    ann = new_team().ann
    id = record(ann, spread("Baker", [4], expires: 1))
    ann.send(Server.follow_ups.log_call(seen_now(ann, id), :chase, ""))
    wait(24h)
    _ = ann.send(changing(ann, id, spread("Baker", [4], expires: 12)))
    expect not ann.send(Server.follow_ups.list()).to_chase[0].is_done
  })
}

test "a warning stays done if its week frees up and fills again" {
  play(() => {
    Team { owner, ann, .. } = new_team()
    id = record(ann, spread("Library", [12]))
    ann.send(Server.follow_ups.log_call(seen_now(ann, id), :warn, ""))
    for crew_days in [12, 10] { set_crew_days(owner, 15, crew_days) }
    expect ann.send(Server.follow_ups.list()).to_warn[0].is_done
  })
}

test "a call or a move is refused if the quote has been edited since it was shown" {
  play(() => {
    team = new_team()
    id = record(team.ann, spread("Abbot", [2]))
    seen = seen_now(team.ann, id)
    _ = team.owner.send(changing(team.owner, id, spread("Abbot", [9])))
    call = each(Server.follow_ups.log_call(seen, :chase, ""), Server.quotes.move(seen, march(22)))
    expect team.ann.send(call) fails e and e.code == "changed_elsewhere"
  })
}

test "nobody logs a call or a note on a colleague's quote, or moves it" {
  play(() => {
    team = new_team()
    id = record(team.ann, spread("Abbot", [2]))
    seen = seen_now(team.bo, id)
    call = each(
      Server.follow_ups.log_call(seen, :chase, ""),
      Server.history.add_note(id, "Hello"),
      Server.quotes.move(seen, march(22)),
    )
    expect team.bo.send(call) fails e and e.kind is :forbidden
  })
}
