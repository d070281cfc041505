// What happens to a job while its edit form is open, and to the save that follows.
import test_tabs { BrowserTab, css }
import server/scenarios { wait }
import ../share/details { Details, Phone }
import ../share/terms { Terms }
import ../share/weeks { march }
import ./history
import ./main { play }
import ./quote_list
import ./quotes { Entry }
import ./team {
  Team, book, book_this_week, booked_by_week, changing, church, editing, new_team, quotes_seen_by,
  six_week_team, wait_until_start_of,
}

with scenarios

// ## A week that ends

test "a form from Sunday is refused its new price on Monday, and can then save the rest"
    with test_tabs {
  play(() => {
    team = new_team()
    id = book_this_week(team)
    wait_until_start_of(8, less: 1m)
    tab = team.ann.open_tab("/quotes/{id}/edit")
    tab.type("Crew days needed", "3")
    tab.type("Price (USD)", "90")
    tab.type("Phone", "555 0100")
    wait_until_start_of(8, less: 2s)
    tab.set_network(:late_request(4s))
    tab.click("Save quote")
    wait(1m)
    expect tab.screen().contains("so only an owner can change its terms, price or answer")
    expect quotes_seen_by(team.ann)[0].details == Details { price: 900.00 }

    tab.set_network(:ok)
    tab.click("Save quote")
    expect quotes_seen_by(team.ann)[0].details == Details { phone: "555 0100", price: 900.00 }
  })
}

test "a week that ends while its estimator's form is open is put back and locked" with test_tabs {
  play(() => {
    team = six_week_team()
    id = book(team.ann, church([4, 5, 3]))
    wait_until_start_of(15, less: 1m)
    tab = team.ann.open_tab("/quotes/{id}/edit")
    expect tab.screen().contains("This job is under way.")
    expect tab.is_disabled("Week wanted") and tab.is_disabled("Days, Mar 1")
    tab.type("Days, Mar 8", "6")
    tab.type("Days, Mar 15", "1")
    wait(2m)
    expect tab.is_disabled("Days, Mar 8") and tab.value("Days, Mar 8") == "5"
    tab.click("Add a week")
    tab.type("Days, Mar 22", "2")
    tab.click("Save quote")
    expect booked_by_week(team, [1, 8, 15, 22]) == [4, 5, 1, 2]
  })
}

// ## An owner's change

// Church is booked for 4+5+3 from March 1, and Ann opens its form on March 15.
fn open_church() -> (Team, Text, BrowserTab) {
  team = six_week_team()
  id = book(team.ann, church([4, 5, 3]))
  wait(14 * 24h)
  tab = team.ann.open_tab("/quotes/{id}/edit")
  (team, id, tab)
}

// Returns once an open form has heard of it.
fn owner_makes(team: Team, id: Str, terms: Terms) {
  _ = team.owner.send(changing(team.owner, id, terms))
  wait(5s)
}

fn typed_days(tab: BrowserTab) -> List<Text> {
  tab.texts(css("label:has(input[inputmode='numeric'])")).map(label => tab.value(label))
}

const changed_meanwhile = "This changed while you were editing"

test "an untouched form follows all of an owner's days, and saves a phone at the first press"
    with test_tabs {
  play(() => {
    (team, id, tab) = open_church()
    owner_makes(team, id, church([4, 6, 8, 5]))
    expect typed_days(tab) == ["4", "6", "8", "5"] and tab.is_visible("23 days in all")
    earlier = team.ann.send(Server.history.of_quote(id))
    tab.type("Phone", "555 0100")
    tab.click("Save quote")
    expect tab.address() == "/quotes/{id}" and tab.is_visible("555 0100")
    expect booked_by_week(team, [1, 8, 15, 22]) == [4, 6, 8, 5]
    lines = team.ann.send(Server.history.of_quote(id))
    expect lines[0].author == "ann" and lines[0].what is :details_edited and lines[1..] == earlier
  })
}

test "a phone that's typed before an owner changes the days saves at the first press"
    with test_tabs {
  play(() => {
    (team, id, tab) = open_church()
    tab.type("Phone", "555 0100")
    owner_makes(team, id, church([4, 6, 1]))
    is_undone = each(false, true)
    if is_undone { owner_makes(team, id, church([4, 5, 3])) }
    tab.click("Save quote")
    expect tab.address() == "/quotes/{id}" and tab.is_visible("555 0100")
    expect booked_by_week(team, [1, 8, 15]) == if is_undone { [4, 5, 3] } else { [4, 6, 1] }
  })
}

test "a phone is saved if an owner's days get to the server just ahead of it" with test_tabs {
  play(() => {
    (team, id, tab) = open_church()
    tab.type("Phone", "555 0100")
    tab.set_network(:late_request(4s))
    tab.click("Save quote")
    owner_makes(team, id, church([4, 6, 8, 5]))
    wait(1m)
    expect tab.address() == "/quotes/{id}" and tab.is_visible("555 0100")
    expect booked_by_week(team, [1, 8, 15, 22]) == [4, 6, 8, 5]
  })
}

fn type_phone_and_put_days_back(tab: BrowserTab) {
  tab.type("Phone", "555 0100")
  for days in ["4", "3"] { tab.type("Days, Mar 15", days) }
}

test "days that were edited and put back don't stop a save that an owner's just beat"
    with test_tabs {
  play(() => {
    (team, id, tab) = open_church()
    type_phone_and_put_days_back(tab)
    tab.set_network(:late_request(4s))
    tab.click("Save quote")
    owner_makes(team, id, church([4, 5, 8]))
    wait(1m)
    expect tab.address() == "/quotes/{id}" and tab.is_visible("555 0100")
    expect booked_by_week(team, [1, 8, 15]) == [4, 5, 8]
  })
}

test "a form whose days were edited and put back is stopped once if it then hears of an owner's"
    with test_tabs {
  play(() => {
    (team, id, tab) = open_church()
    type_phone_and_put_days_back(tab)
    owner_makes(team, id, church([4, 5, 8]))
    tab.click("Save quote")
    expect tab.address() == "/quotes/{id}/edit"
    tab.click("Save quote")
    expect tab.address() == "/quotes/{id}" and tab.is_visible("555 0100")
    expect booked_by_week(team, [1, 8, 15]) == [4, 5, 8]
  })
}

test "a mistake in a form that has followed an owner's days costs no further press" with test_tabs {
  play(() => {
    (team, id, tab) = open_church()
    tab.type("Customer", " ")
    owner_makes(team, id, church([4, 5, 8]))
    tab.click("Save quote")
    expect tab.is_visible("Enter a name of up to 80 characters.")
    tab.type("Customer", "Chapel")
    tab.click("Save quote")
    expect quotes_seen_by(team.ann)[0].terms == Terms { ..church([4, 5, 8]), customer: "Chapel" }
  })
}

test "an owner's new price doesn't bring back an ended pause that was dropped" with test_tabs {
  play(() => {
    team = six_week_team()
    id = book(team.ann, church([4, 0, 3]))
    wait(14 * 24h)
    tab = team.ann.open_tab("/quotes/{id}/edit")
    for _ in 0..2 { tab.click("Drop the last week") }
    _ = team.owner.send(editing(team.owner, id, entry => { entry.details.price = 950.00 }))
    wait(5s)
    expect typed_days(tab) == ["4"]
  })
}

test "an estimator is asked if she and an owner have both changed the days" with test_tabs {
  play(() => {
    (team, id, tab) = open_church()
    tab.type("Days, Mar 15", "4")
    owner_makes(team, id, church([4, 6, 8, 5]))
    tab.click("Save quote")
    expect tab.screen().contains(changed_meanwhile)
    expect booked_by_week(team, [1, 8, 15, 22]) == [4, 6, 8, 5]

    // An ended week stays as the owner left it, whichever she chooses.
    (choice, total, booked) =
      each(("Use theirs", 23, [4, 6, 8, 5]), ("Keep mine", 14, [4, 6, 4, 0]))
    tab.click(choice)
    expect tab.is_visible("{total} days in all")
    tab.click("Save quote")
    expect tab.address() == "/quotes/{id}" and booked_by_week(team, [1, 8, 15, 22]) == booked
  })
}

test "an estimator who changed the days is told if an owner's have finished the job"
    with test_tabs {
  play(() => {
    (team, id, tab) = open_church()
    tab.type("Phone", "555 0100")
    tab.type("Days, Mar 15", "4")
    owner_makes(team, id, church([4, 6]))
    tab.click("Save quote")
    expect tab.screen().contains("That wasn't saved, because this has changed")
    tab.click("Save quote")
    expect tab.address() == "/quotes/{id}" and tab.is_visible("555 0100")
    expect booked_by_week(team, [1, 8, 15]) == [4, 6, 0]
  })
}

test "a form is still stopped if it has its own first week or days, or if more than days changed"
    with test_tabs {
  play(() => {
    team = six_week_team()
    id = book(team.ann, church([4, 5, 3]))
    tab = team.ann.open_tab("/quotes/{id}/edit")
    (field, typed, job, phone) = each(
      ("Days, Mar 1", "2", "Painting", ""),
      ("Week wanted", "2027-03-08", "Painting", ""),
      ("Phone", "555 0100", "Nave", ""),
      ("Phone", "555 0100", "Painting", "555 0199"),
    )
    tab.type(field, typed)
    owners = Entry { terms: Terms { ..church([4, 6, 1]), job }, details: Details { phone } }
    _ = team.owner.send(editing(team.owner, id, entry => { entry = owners }))
    wait(each(0s, 5s))
    tab.click("Save quote")
    expect tab.screen().contains(changed_meanwhile)
    saved = team.ann.send(Server.quote_list.one(id))
    expect saved.terms == owners.terms and saved.details == owners.details
  })
}

test "what an owner changed before the typing began doesn't stop a form that follows their days"
    with test_tabs {
  play(() => {
    (team, id, tab) = open_church()
    owner_makes(team, id, Terms { ..church([4, 6]), job: "Nave" })
    tab.type("Phone", "555 0100")
    lengthened = Terms { ..church([4, 6, 1]), job: "Nave" }
    owner_makes(team, id, lengthened)
    tab.click("Save quote")
    saved = team.ann.send(Server.quote_list.one(id))
    expect saved.terms == lengthened and saved.details == Details { phone: "555 0100" }
  })
}

test "an estimator's correction doesn't undo an owner's new price for a finished job"
    with test_tabs {
  play(() => {
    team = new_team()
    id = book_this_week(team)
    wait(7 * 24h)
    tab = team.ann.open_tab("/quotes/{id}/edit")
    _ = team.owner.send(editing(team.owner, id, entry => { entry.details.price = 950.00 }))
    wait(5s)
    tab.type("Phone", "555 0100")
    tab.click("Save quote")
    expect quotes_seen_by(team.ann)[0].details == Details { phone: "555 0100", price: 950.00 }
  })
}

type FewDays = Int where 0 <= it <= 9
type FewWeeks = Int where 0 <= it <= 3

// What can happen while Ann's form is open, without her touching its days.
type Meanwhile =
  | resize(first: FewDays, middle: List<FewDays>, last: FewDays)
  | shift(FewWeeks)
  | let_pass
  | type_notes

fn let_happen(event: Meanwhile, team: Team, id: Str, tab: BrowserTab) {
  was = team.owner.send(Server.quote_list.one(id)).terms
  var terms = copy was
  match event {
    :resize(first, middle, last) => {
      var days: List<Int> = [first + 1]
      for between in middle[..min(3, middle.size)] { days.push(between) }
      if last > 0 or days.last() == 0 { days.push(last + 1) }
      terms = Terms { ..church(days), week: was.week }
    }
    :shift(count) => terms.week = march(1 + 7 * count)
    :let_pass => wait(1m)
    :type_notes => tab.type("Notes", "{tab.value("Notes")}More. ")
  }

  // The owner is refused days in an unplanned week, or in an ended one where the job has none.
  expect team.owner.post_call(changing(team.owner, id, terms)).status() is 200 | 400
  wait(5s)
}

test "a form whose days weren't touched shows the job's, and saves at once without changing them" (
  weeks_over: FewWeeks,
  events: List<Meanwhile>,
) with test_tabs {
  set_time_limit(5m)
  play(() => {
    team = six_week_team()
    id = book(team.ann, church([4, 5, 3]))
    wait_until_start_of(8 + 7 * weeks_over, less: 1m)  // Another is about to end.
    tab = team.ann.open_tab("/quotes/{id}/edit")
    for event in events[..min(4, events.size)] {
      let_happen(event, team, id, tab)
      saved = team.ann.send(Server.quote_list.one(id))
      if saved.lock is :finished { continue }
      expect tab.value("Week wanted") == "{saved.terms.week}"
      expect typed_days(tab) == List.filled_by(saved.terms.span(), i => "{saved.terms.days_at(i)}")
    }

    (terms, notes) = (quotes_seen_by(team.ann)[0].terms, tab.value("Notes"))
    tab.type("Phone", "555 0100")
    tab.click("Save quote")
    saved = team.ann.send(Server.quote_list.one(id))
    expect saved.terms == terms and saved.details == Details { phone: "555 0100", notes }
  })
}
