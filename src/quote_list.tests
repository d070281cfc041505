import test_tabs { css, role }
import server/scenarios { wait }
import ../share/terms { spread }
import ./main { play }
import ./team { Team, new_team, record, six_week_team }

with scenarios

fn three_quotes() -> Team {
  team = new_team()
  _ = record(team.ann, spread("Abbot", [9], expires: 1), Details { price: 900.00 })
  _ = record(team.bo, spread("Costa", [10]), Details { price: 250.00 })
  _ = record(team.ann, spread("Baker", [2]))
  team
}

test "quotes come newest first, and can be sorted, searched and filtered" with test_tabs {
  play(() => {
    ann = three_quotes().ann
    wait(24h)
    (tab, customers) = (ann.open_tab("/quotes"), css("tbody .row-link"))
    expect tab.texts(customers) == ["Baker", "Costa", "Abbot"]
    tab.click(role(:button, "Days"))
    expect tab.texts(customers) == ["Baker", "Abbot", "Costa"]
    for sort in ["-days", "-customer", "-estimator"] {
      tab.visit("/quotes?sort={sort}")
      expect tab.texts(customers)[0] == "Costa"
    }

    tab.visit("/quotes?search=COST")
    expect tab.texts(customers) == ["Costa"]
    tab.visit("/quotes?filter={Query {}.with_filter_value("standing", "expired").filter}")
    expect tab.texts(customers) == ["Abbot"]
  })
}

test "an estimator sees only their own prices, and the owner sees them all" with test_tabs {
  play(() => {
    team = three_quotes()
    (anns, owners) = (team.ann.open_tab("/quotes"), team.owner.open_tab("/quotes"))
    expect anns.is_visible("$900.00") and not anns.is_visible("$250.00")
    expect owners.is_visible("$900.00") and owners.is_visible("$250.00")
  })
}

test "a price that's missing or private sorts before any other, even 0" with test_tabs {
  play(() => {
    Team { owner, ann, bo } = six_week_team()
    _ = record(ann, spread("Abbot", [1]), Details { price: 900.00 })
    _ = record(bo, spread("Baker", [1]), Details { price: 5_000.00 })
    _ = record(ann, spread("Costa", [1]), Details { price: 0.00 })
    _ = record(ann, spread("Diaz", [1]))
    (owners, anns) = (owner.open_tab("/quotes?sort=price"), ann.open_tab("/quotes?sort=price"))
    expect owners.texts(css("tbody .row-link")) == ["Diaz", "Costa", "Abbot", "Baker"]
    expect anns.texts(css("tbody .row-link")) == ["Diaz", "Baker", "Costa", "Abbot"]
    expect anns.texts(css("tbody td:nth-child(5)")) == ["–", "–", "$0.00", "$900.00"]
  })
}

test "a job of several weeks has one row, and sorts by its first week and its total"
    with test_tabs {
  play(() => {
    ann = new_team().ann
    for terms in [spread("School", [8, 0, 6]), spread("Hall", [9], week: 22)] {
      _ = record(ann, terms)
    }

    (tab, customers) = (ann.open_tab("/quotes?sort=week"), css("tbody .row-link"))
    expect tab.texts(customers) == ["School", "Hall"]
    expect tab.texts(css("tbody td:nth-child(3)"))
      == ["Mar 15, 2027 to Mar 29, 2027", "Mar 22, 2027"]
    expect tab.texts(css("tbody td:nth-child(4)")) == ["14", "9"]
    tab.visit("/quotes?sort=days")
    expect tab.texts(customers) == ["Hall", "School"]
  })
}
