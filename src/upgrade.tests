// Opens data that an earlier release saved.
import test_tabs { css }
import server/scenarios
import ../share/terms { spread }
import ./account { signed_in }
import ./main { play_on }
import ./people { link_works }
import ./team { changing, quotes_seen_by }

// The last release whose jobs had one week wrote these in a scene, with the scenes' accounts. Hall
// was booked, and then its days and price were edited. Library has been warned.
const one_week_release = embed "../fixtures/one_week_release/"

// Up to the edit, each text is as that release showed it.
test "one-week data opens as it was, and its booked job can be given a second week"
    with scenarios, test_tabs {
  play_on(one_week_release, () => {
    ann = signed_in("ann")
    (tab, hall) = (ann.open_tab("/"), copy quotes_seen_by(ann)[1].id)
    expect tab.texts(css(".figures"))[1..4]
      == ["0 of 10 booked", "7 of 10 booked, 5 quoted", "0 of 10 booked"]
    expect tab.texts(css(".week-row .worth")) == ["$3,500.00 booked"]
    tab.visit("/calls")
    expect tab.texts(css(".call.done h3, .call p")) == [
      "Library",
      "Needs 5 days, and the week of Mar 15 has 3 free.",
      "Offer the week of Mar 22, which has 10 free.",
      "Warned today",
    ]
    tab.visit("/quotes/{hall}")
    expect tab.texts(css(".history p")) == [
      "Edited",
      "Crew days: 8 to 7",
      "Price: $4,000.00 to $3,500.00",
      "They said yes",
      "Quoted 8 days in the week of Mar 15, good through Mar 21",
    ]

    // Each scene numbers its calls from the start, and the data remembers those that wrote it.
    _ = ann.with_header("idempotency-key", "after-the-upgrade")
      .send(changing(ann, hall, spread("Hall", [7, 2])))
    tab.visit("/")
    expect tab.texts(css(".figures"))[2..4] == ["7 of 10 booked, 5 quoted", "2 of 10 booked"]
  })
}

// The last release that didn't save who sent an invitation wrote these in a scene. Bea is a second
// owner, and has invited Cy and Di.
const no_senders_release = embed "../fixtures/no_senders_release/"
const cys_code = "e21d14f298811f907c5f6dcef0fd164n"

test "an invitation whose sender isn't known outlasts them" with scenarios, test_tabs {
  play_on(no_senders_release, () => {
    office = signed_in("owner").open_tab("/people")
    office.click("Manage bea")
    office.click("Disable")
    expect office.texts(css(".list .warning, .list .danger")) == ["Disabled", "Invited", "Invited"]
    expect link_works(cys_code)
  })
}
