import test_tabs { BrowserTab, css }
import server/scenarios { becomes_true, wait }
import ../share/terms { offer }
import ./main { play }
import ./team { answering, busy_team, new_team, record, set_crew_days }

with scenarios

fn chased(tab: BrowserTab) -> List<Text> { tab.texts(css(".to-chase h3")) }
fn warned(tab: BrowserTab) -> List<Text> { tab.texts(css(".to-warn h3")) }

test "a job that fits a thin week is chased, and one that doesn't fit is warned" with test_tabs {
  play(() => {
    tab = busy_team().owner.open_tab("/calls")
    expect warned(tab) == ["Costa"] and chased(tab) == ["Baker"]
    expect tab.texts(css(".need")) == [
      "Needs 5 days, and the week of Mar 15 has 4 free.",
      "Needs 4 days, and the week of Mar 15 has 4 free.",
    ]
    expect tab.texts(css(".advice")) == ["Offer the week of Apr 5, which has 5 free."]
    expect tab.texts(css(".terms")) == ["Expires Mar 12", "Expires tonight"]
  })
}

test "an estimator starts with their own calls, and can't see a colleague's numbers"
    with test_tabs {
  play(() => {
    team = busy_team()
    expect team.ann.open_tab("/calls").is_visible("555 0100")
    tab = team.bo.open_tab("/calls")
    expect warned(tab) == ["Costa"] and tab.is_visible("There's nobody to chase.")
    tab.click("Everyone's")
    expect chased(tab) == ["Baker"] and not tab.is_visible("555 0100")
  })
}

test "a colleague's yes turns a chase into a warning, and more crew turns it back" with test_tabs {
  play(() => {
    team = new_team()
    _ = record(team.ann, offer("Abbot", 5))
    baker = record(team.bo, offer("Baker", 6, expires: 5))
    team.bo.send(answering(team.bo, record(team.bo, offer("Nolan", 9)), :declined))
    tab = team.owner.open_tab("/calls")
    expect chased(tab) == ["Baker", "Abbot"]
    expect tab.texts(css(".advice"))
      == ["A yes would leave no room for Abbot.", "A yes would leave no room for Baker."]

    team.bo.send(answering(team.bo, baker, :accepted))
    expect becomes_true(10s, () => warned(tab) == ["Abbot"] and chased(tab).is_empty())
    set_crew_days(team.owner, 15, 11)
    expect becomes_true(10s, () => chased(tab) == ["Abbot"] and warned(tab).is_empty())
  })
}

test "nobody is chased or warned about an expired quote" {
  play(() => {
    owner = busy_team().owner
    wait(12 * 24h)
    expect owner.send(Server.follow_ups.list()) == FollowUps {}
  })
}
