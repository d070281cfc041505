import tasks
import test_tabs { css }
import server/scenarios { TestClient }
import ../share/company { Settings }
import ../share/details { Details }
import ../share/terms { spread }
import ../share/weeks { march }
import ./follow_ups
import ./main { play }
import ./people { id_of }
import ./quotes
import ./team {
  Team, book, changing, editing, moving, new_team, record, seen_now, set_settings, six_week_team,
}
import ./quote_list

with scenarios

fn changes_seen_by(user: TestClient, id: Str) -> List<Text> {
  user.open_tab("/quotes/{id}").texts(css(".history .change"))
}

test "an edit's old and new values are shown to its estimator and the owners" with test_tabs {
  play(() => {
    Team { owner, ann, bo } = new_team()
    id = book(ann, spread("Hall", [8]), Details { price: 4000.00 })
    _ = ann.send(editing(ann, id, entry => {
      entry.terms = spread("Town Hall", [7])
      entry.details.price = 400.00
    }))

    var changes: List<Text> = [
      "Customer: Hall to Town Hall",
      "Crew days: 8 to 7",
      "Price: $4,000.00 to $400.00",
    ]
    for user in [copy ann, copy owner] {
      tab = user.open_tab("/quotes/{id}")
      expect tab.texts(css(".history li:first-child .change")) == changes
      expect tab.texts(css(".history small"))[0].starts_with("ann · ")
    }

    _ = ann.send(editing(ann, id, entry => { entry.details.price = none }))
    changes.insert(0, "Price: $400.00 to no price")
    expect changes_seen_by(ann, id) == changes

    bos = bo.open_tab("/quotes/{id}")
    expect bos.is_visible("Town Hall") and not bos.is_visible("History")
    expect not bos.screen().contains("$")
    owner.send(Server.quotes.hand_over(id, id_of(owner, "bo")))
    expect changes_seen_by(bo, id) == changes and changes_seen_by(ann, id) == []
  })
}

// Both expiry dates are after the week's end, and differ only in their year.
test "a new job, a new expiry date and a move are shown too" with test_tabs {
  play(() => {
    ann = new_team().ann
    id = record(ann, spread("Hall", [8], expires: 31), Details { price: 4000.00 })
    _ = ann.send(editing(ann, id, entry => {
      entry.terms.job = "Railings"
      entry.terms.expires = march(31 + 366)
    }))

    ann.send(moving(ann, id, 22))
    expect changes_seen_by(ann, id) == [
      "Week: Mar 15, 2027 to Mar 22, 2027",
      "Job: Painting to Railings",
      "Good through: Mar 31, 2027 to Mar 31, 2028",
    ]
  })
}

test "a long job's move is shown week by week, and a blank note or an idle hand-over adds no line"
    with test_tabs {
  play(() => {
    Team { owner, ann, .. } = six_week_team()
    id = record(ann, spread("School", [8, 0, 6], week: 8))
    tab = ann.open_tab("/quotes/{id}/edit")
    tab.type("Week wanted", "2027-03-15")
    tab.click("Save quote")
    expect tab.texts(css(".history .change")) == [
      "First week: Mar 8, 2027 to Mar 15, 2027",
      "Crew days: 8 (Mar 8) + 0 (Mar 15) + 6 (Mar 22) to 8 (Mar 15) + 0 (Mar 22) + 6 (Mar 29)",
    ]

    lines = ann.send(Server.history.of_quote(id))
    tab.type("New note", "  ")
    tab.click("Add note")
    expect tab.is_visible("Write a note first.")
    owner.send(Server.quotes.hand_over(id, id_of(owner, "ann")))
    expect ann.send(Server.history.of_quote(id)) == lines
  })
}

test "new days in any week make a chase due again, and both patterns are shown" with test_tabs {
  play(() => {
    ann = six_week_team().ann
    id = record(ann, spread("Shop", [4, 2], week: 1))
    ann.send(Server.follow_ups.log_call(seen_now(ann, id), :chase, ""))
    expect ann.send(Server.follow_ups.list()).to_chase[0].is_done
    (terms, shown) = each(
      (spread("Shop", [3, 3], week: 1), "3 (Mar 1) + 3 (Mar 8)"),
      (spread("Shop", [4, 0, 2], week: 1), "4 (Mar 1) + 0 (Mar 8) + 2 (Mar 15)"),
      (spread("Shop", [4], week: 1), "4 (Mar 1)"),
    )
    _ = ann.send(changing(ann, id, terms))
    expect not ann.send(Server.follow_ups.list()).to_chase[0].is_done
    expect ann.open_tab("/quotes/{id}").texts(css(".history p")) == [
      "Edited",
      "Crew days: 4 (Mar 1) + 2 (Mar 8) to {shown}",
      "Chased",
      "Quoted 6 days: 4 (Mar 1) + 2 (Mar 8), good through Mar 7",
    ]
  })
}

test "a price in the history isn't rounded, and zero isn't no price" with test_tabs {
  play(() => {
    Team { owner, ann, .. } = new_team()
    set_settings(owner, Settings { currency: "JPY" })
    id = record(ann, spread("Hall", [8]))
    _ = ann.send(editing(ann, id, entry => { entry.details.price = 0.00 }))
    _ = ann.send(editing(ann, id, entry => { entry.details.price = 0.25 }))
    expect changes_seen_by(ann, id) == ["Price: ¥0 to ¥0.25", "Price: no price to ¥0"]
  })
}

test "of two new prices that come at once, one is saved, under its own author's name" {
  play(() => {
    Team { owner, ann, .. } = new_team()
    id = record(ann, spread("Hall", [8]), Details { price: 4000.00 })
    rivals = [
      (copy ann, editing(ann, id, entry => { entry.details.price = 400.00 })),
      (copy owner, editing(owner, id, entry => { entry.details.price = 4500.00 })),
    ]
    replies = simulate(only: [], () => tasks.map(rivals, ((user, call)) => user.post_call(call)))
    expect replies.count(reply => reply.status() == 200) == 1
    expect replies.count(reply => reply.contains("changed_elsewhere")) == 1
    lines = ann.send(Server.history.of_quote(id))
    expect lines.size == 2
    expect lines[0].author == if replies[0].status() == 200 { "ann" } else { "Owner" }
    price = ann.send(Server.quote_list.one(id)).details?.price
    expect lines[0].what is :edited(was, now) and was.price == 4000.00 and now.price == price
  })
}
