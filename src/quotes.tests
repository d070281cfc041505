// The server's rules for recording, editing and handing over a quote. stages.tests has those for a
// job that has begun, and quote_form.tests has the form.
import email { Email }
import test_tabs
import server/scenarios
import ../share/happenings { Happening }
import ../share/terms { spread }
import ./main { play }
import ./people { id_of }
import ./team {
  answering, book, booked_in, changing, editing, moving, new_team, quotes_seen_by, record, seen_now,
}

with scenarios

// ## Recording

test "a quote can't be for a week that's over, or more than a year away" {
  play(() => {
    expect record(new_team().ann, spread("Abbot", [3], week: each(-6, 365))) fails e
      and e.message == "Choose this week, or one in the year ahead."
  })
}

test "a job has up to six weeks, with days in its first and its last" {
  play(() => {
    ann = new_team().ann
    patterns: List<(Int, Text, Int)> = [
      (0, "4", 400),
      (4, "0", 400),
      (4, "1000", 400),
      (4, "-1,2", 400),
      (1, "1,1,1,1,1,1", 400),
      (999, "0,0,0,0,999", 200),
    ]
    for (days, later, status) in patterns {
      body = `{"entry":{"details":{},"terms":{"customer":"Inn","job":"Bar","week":"2027-03-15",`
        + `"expires":"2027-03-31","days":FIRST,"later_days":[LATER]}}}`
      sent = body.replace("FIRST", "{days}").replace("LATER", later)
      expect ann.post("/_calls/quotes/add", sent).status() == status
    }
  })
}

test "a job can't be recorded, lengthened or moved past the year ahead" {
  play(() => {
    (ann, last) = (new_team().ann, 1 + 51 * 7)  // That's February 21, 2028.
    too_far =
      "The week of February 28 is beyond the year ahead, so the job can't be given days in it."
    expect record(ann, spread("Inn", [2, 2], week: last)) fails e and e.message == too_far
    id = record(ann, spread("Inn", [2, 2], week: last - 7))
    expect ann.send(changing(ann, id, spread("Inn", [2, 2, 2], week: last - 7))) fails e
      and e.message == too_far
    expect ann.send(moving(ann, id, last)) fails e and e.message == too_far

    end_of_calendar = Date { year: 9999, month: 12, day: 27 }
    expect ann.send(Server.quotes.move(seen_now(ann, id), end_of_calendar)) fails e
      and e.message == "Choose this week, or one in the year ahead."
  })
}

// ## Editing

test "a booked job that doesn't fit elsewhere keeps the days that it had" {
  play(() => {
    team = new_team()
    ann = team.ann
    abbot = book(ann, spread("Abbot", [6]))
    _ = book(ann, spread("Baker", [5], week: 22))
    too_big = each(spread("Abbot", [6], week: 22), spread("Abbot", [11]))
    expect ann.send(changing(ann, abbot, too_big)) fails e
      and e.message.starts_with("This job needs")
    expect booked_in(team, 15) == 6 and booked_in(team, 22) == 5
    _ = ann.send(changing(ann, abbot, spread("Abbot", [5], week: 22)))
    expect booked_in(team, 15) == 0 and booked_in(team, 22) == 10
  })
}

test "moving a booked job to its own week succeeds, and changes nothing" {
  play(() => {
    team = new_team()
    (ann, id) = (team.ann, book(team.ann, spread("Hall", [8])))
    (quotes, lines) = (quotes_seen_by(ann), ann.send(Server.history.of_quote(id)))
    ann.send(moving(ann, id, 15))
    expect booked_in(team, 15) == 8
    expect quotes_seen_by(ann) == quotes and ann.send(Server.history.of_quote(id)) == lines
  })
}

test "a yes or an edit is refused if the quote has been edited since it was shown" {
  play(() => {
    team = new_team()
    (ann, id) = (team.ann, record(team.ann, spread("Abbot", [2])))
    (yes, rename) = (answering(ann, id, :accepted), changing(ann, id, spread("Abbott", [2])))
    _ = team.owner.send(changing(team.owner, id, spread("Abbot", [9])))
    expect ann.send(yes) fails e and e.code == "changed_elsewhere"
    expect ann.send(rename) fails e and e.code == "changed_elsewhere"
  })
}

test "a yes is refused if the price has changed since it was shown" {
  play(() => {
    team = new_team()
    id = record(team.ann, spread("Abbot", [2]), Details { price: 900.00 })
    yes = answering(team.ann, id, :accepted)
    _ = team.owner.send(editing(team.owner, id, entry => { entry.details.price = 1200.00 }))
    expect team.ann.send(yes) fails e and e.code == "changed_elsewhere"
  })
}

test "edited details are saved, and the history says who edited them" {
  play(() => {
    team = new_team()
    was = Entry {
      terms: spread("Abbot", [2]),
      details: Details { email: Email.read("abbot@example.org") },
    }

    id = record(team.ann, was.terms, was.details)
    details = each(
      Details { email: Email.read("abbott@example.org") },
      Details { phone: "555 0100", price: 900.00, notes: "Prefers the phone" },
    )
    _ = team.owner.send(editing(team.owner, id, entry => { entry.details = details }))
    expect quotes_seen_by(team.ann)[0].details == details
    var lines: List<(Text, Happening)> = [("Owner", :details_edited), ("ann", :recorded(was.terms))]
    if details.price is not none {
      unpriced = Deal { terms: was.terms, price: none }
      lines.insert(0, ("Owner", :edited(unpriced, Deal { ..unpriced, price: 900.00 })))
    }

    expect team.ann.send(Server.history.of_quote(id))
        .map(line => (copy line.author, copy line.what))
      == lines
  })
}

// ## Handing over

test "a quote that's handed over takes its details and the right to edit it along" with test_tabs {
  play(() => {
    team = new_team()
    id = record(team.ann, spread("Abbot", [2]), Details { phone: "555 0100" })
    rename = changing(team.ann, id, spread("Abbott", [2]))
    expect team.bo.send(rename) fails e and e.kind is :forbidden

    tab = team.owner.open_tab("/quotes/{id}")
    tab.click("Hand to")
    tab.click("bo")
    expect tab.is_visible("Handed to bo")
    expect quotes_seen_by(team.bo)[0].details?.phone == "555 0100"
      and quotes_seen_by(team.ann)[0].details is none
    expect team.ann.send(rename) fails e and e.kind is :forbidden
    _ = team.bo.send(rename)
  })
}

test "only an owner hands a quote over, and only to someone who can sign in" {
  play(() => {
    team = new_team()
    bo_id = id_of(team.owner, "bo")
    to_bo = Server.quotes.hand_over(record(team.ann, spread("Abbot", [2])), bo_id)
    expect team.ann.send(to_bo) fails e and e.kind is :forbidden
    _ = team.owner.send(Server.people.set_disabled(bo_id, true))
    expect team.owner.send(to_bo) fails e and e.message == "Choose someone who can sign in."
  })
}
