// What a warning offers in place of the weeks that a customer wants.
import test_tabs { BrowserTab, css }
import server/scenarios { becomes_true, wait }
import ../share/terms { spread }
import ../share/weeks { march }
import ./account { signed_in }
import ./crew
import ./follow_ups
import ./follow_ups { chased, warned }
import ./main { play }
import ./quote_list
import ./team { Team, book, busy_team, moving, record, set_crew_days, six_week_team }

with scenarios

test "a warning and the quote's page offer a first week where the whole pattern is safe"
    with test_tabs {
  play(() => {
    Team { ann, bo, .. } = six_week_team()
    school = record(ann, spread("School", [8, 6]))
    _ = book(bo, spread("Hall", [5], week: 22))
    (tab, own_page) = (ann.open_tab("/calls"), ann.open_tab("/quotes/{school}"))
    expect warned(tab) == ["School"] and chased(tab) == []
    expect tab.texts(css(".need")) == ["Needs 6 days, and the week of Mar 22 has 5 free."]
    expect own_page.texts(css(".fit .alert")) == [
      "Mar 15: It fits, even if everyone says yes.",
      "Mar 22: It doesn't fit. It needs 6 days, and 5 days are free.",
    ]
    expect not own_page.is_visible("They said yes")
    earlier = "Offer to start in the week of Mar 8, where the whole job fits."
    expect tab.is_visible(earlier) and own_page.is_visible(earlier)

    _ = record(bo, spread("Porch", [3], week: 8))
    later = earlier.replace("Mar 8", "Mar 29")
    expect becomes_true(10s, () => tab.is_visible(later) and own_page.is_visible(later))
    tab.click("Move to Mar 29")
    tab.click("Move quote")
    moved = ann.send(Server.quote_list.one(school))
    expect moved.terms == spread("School", [8, 6], week: 29) and moved.standing is :live
  })
}

const fits_this_week = "The whole job would fit if it started this week."

// What a live quote's own page advises, which its card on Calls has to say too.
fn advice_for(tab: BrowserTab, id: Str) -> List<Text> {
  tab.visit("/calls")
  on_calls = tab.texts(css(".warn:has(a[href='/quotes/{id}']) .advice"))
  tab.visit("/quotes/{id}")
  expect tab.texts(css(".advice")) == on_calls
  on_calls
}

fn move_buttons(tab: BrowserTab) -> List<Text> {
  tab.visit("/calls")
  tab.texts(css("main button")).filter(label => label.starts_with("Move"))
}

test "a warning with no week to offer says if the whole job fits from this one" with test_tabs {
  play(() => {
    Team { owner, ann, .. } = six_week_team()
    _ = owner.send(Server.crew.fill(march(8), march(36), 4, true))
    hall = record(ann, spread("Hall", [6], week: 8))
    mill = record(ann, spread("Mill", [6, 2], week: 8))
    inn = record(ann, spread("Inn", [6, 6], week: 8))
    tab = ann.open_tab("/")
    expect advice_for(tab, hall) == [fits_this_week] and advice_for(tab, mill) == [fits_this_week]
    expect advice_for(tab, inn) == ["No other run of planned weeks has room either."]
    expect move_buttons(tab) == []

    set_crew_days(owner, 1, 5)
    expect advice_for(tab, hall) == ["No other planned week has room either."]
    for week in [1, 22] { set_crew_days(owner, week, 10) }
    expect advice_for(tab, hall) == ["Offer the week of Mar 22, which has 10 free."]
    expect move_buttons(tab) == ["Move to Mar 22", "Move to Mar 22"]  // The second is Mill's.
  })
}

type FewDays = Int where 0 <= it <= 3
type Weekday = Int where 0 <= it <= 6

// The server says where there's room, by taking or refusing a move to each week.
test "a warning denies that there's room only if the job can't be moved to any week" (
  crew: [FewDays; 4],
  later_days: [FewDays; 2],
  weekday: Weekday,
) with test_tabs {
  set_time_limit(5m)
  play(() => {
    (owner, mondays) = (signed_in("owner"), [1, 8, 15, 22, 29])
    for i, monday in [1, 8, 22, 29] { set_crew_days(owner, monday, crew[i]) }
    set_crew_days(owner, 15, 1)
    var days: List<Int> = [2, later_days[0], later_days[1]]
    while days.last() == 0 { _ = days.pop() }
    id = record(owner, spread("Hall", days, week: 15))
    wait(weekday * 24h)

    [advice] = advice_for(owner.open_tab("/"), id) else panic("March 15 is always short")
    starts = mondays.filter(monday => owner.post_call(moving(owner, id, monday)).status() == 200)
    expect advice.starts_with("No other") == starts.is_empty()
    expect (advice == fits_this_week) == (starts == [1])
  })
}

// ## Taking the offer

test "a job is moved to the suggested week, where it's then worth chasing" with test_tabs {
  play(() => {
    tab = busy_team().bo.open_tab("/calls")
    tab.click("Move to Apr 5")
    tab.click("Move quote")
    expect warned(tab).is_empty() and chased(tab) == ["Costa"]
    expect tab.is_visible("Moved Costa to the week of Apr 5.")
  })
}

test "a job isn't moved to a week that has filled since it was suggested" {
  play(() => {
    team = busy_team()
    costa = copy team.bo.send(Server.follow_ups.list()).to_warn[0].quote.id
    set_crew_days(team.owner, 36, 4)
    expect team.bo.send(moving(team.bo, costa, 36)) fails e and e.message.contains("has 4 free")
  })
}
