// Scenes run the real main on a simulated network, disk and clock.
import test_tabs { css, open_tab }
import server/scenarios { TestClient }
import ../share/details { Details, Money }
import ../share/terms { spread }
import ./account { sign_in_by_form, signed_in }
import ./team { busy_team, quotes_seen_by, record }

// Starts the server and runs a scene. Put any settings that the server needs here, as in "LIMIT=5".
pub fn play(scene: fn()) { play_on([], scene) }

// The same, with a data folder that starts with these files.
pub fn play_on(saved: [(Str, [u8])], scene: fn()) {
  settings: [Str] = [
    "ADMIN_EMAIL=owner@example.com",
    "ADMIN_PASSWORD=a-password",
    "SMTP={scenarios.mail_relay_address("smtp")}",
    "MAIL_FROM=app@example.com",
    "SITE_URL=https://app.example",
  ]

  paths = saved.map(((name, _)) => "data/{name}")
  files = List.filled_by(saved.size, i => (paths[i][..], saved[i].1))
  scenarios.run(main, settings: settings, files: files, scene)
}

test "the example in README.md runs as it's shown" with scenarios, test_tabs {
  play(() => {
    tab = open_tab("/")
    sign_in_by_form(tab, "owner", "a-password")
    tab.click(css("nav a", text: "Crew days"))
    tab.type("Crew days a week", "10")
    tab.click("Fill weeks")
    for (customer, job, days) in [("Abbot", "Porch", "6"), ("Baker", "Hall", "7")] {
      tab.click(css("nav a", text: "Quotes"))
      tab.click("New quote")
      tab.type("Customer", customer)
      tab.type("Job", job)
      tab.type("Week wanted", "2027-03-08")
      tab.type("Crew days needed", days)
      tab.click("Record quote")
    }

    tab.click(css("nav a", text: "Outlook"))
    expect tab.texts(css(".figures"))[1] == "0 of 10 booked, 13 quoted"
    expect tab.texts(css(".week-row:nth-child(2) .badge")) == ["Thin", "Dangerous"]
    tab.click("Abbot")
    tab.click("They said yes")
    tab.click(css("nav a", text: "Calls"))
    expect tab.texts(css(".to-warn h3, .to-warn .need, .to-warn .advice")) == [
      "Baker",
      "Needs 7 days, and the week of Mar 8 has 4 free.",
      "Offer the week of Mar 15, which has 10 free.",
    ]
  })
}

// The address of each screen that an owner can open.
fn screens(owner: TestClient) -> List<Text> {
  quote = "/quotes/{quotes_seen_by(owner)[0].id}"
  [
    "/",
    "/calls",
    "/quotes",
    "/quotes/new",
    copy quote,
    "{quote}/edit",
    "/weeks/2027-03-15",
    "/crew",
    "/people",
    "/settings",
    "/account",
  ]
}

test "every screen fits a phone" with scenarios, test_tabs {
  set_time_limit(2m)
  play(() => {
    owner = busy_team().owner
    _ = record(owner, spread("Palace", [1]), Details { price: Money.units(Int.max_value()) })
    _ = record(owner, spread("School", [999; 6]))
    tab = owner.open_tab("/")
    tab.resize(360, 740)
    for address in screens(owner) {
      tab.visit(address)
      expect not tab.overflows_horizontally(css("html"))
    }
  })
}

// A link whose address can't be built is drawn with none, and only panics when it's pressed.
test "every link on every screen has an address" with scenarios, test_tabs {
  play(() => {
    owner = busy_team().owner
    tab = owner.open_tab("/")
    for address in screens(owner) {
      tab.visit(address)
      expect tab.texts(css("a:not([href])")) == []
    }
  })
}

test "the header's links open their screens, and mark the one that's open"
    with scenarios, test_tabs {
  play(() => {
    tab = signed_in("owner").open_tab("/account")
    for name in ["Outlook", "Calls", "Quotes", "Crew days"] {
      tab.click(css("nav a", text: name))
      expect tab.texts(css("h1")) == [name]
      expect tab.texts(css("header nav [aria-current]")) == [name]
    }
  })
}

test "every tooltip can be reached by keyboard, or is written out on the outlook"
    with scenarios, test_tabs {
  play(() => {
    owner = busy_team().owner
    tab = owner.open_tab("/")
    unless_written = tab.texts(css("dd")).map(text => ":not([data-tip='{text}'])").join("")
    for address in screens(owner) {
      tab.visit(address)
      expect tab.texts(css("[data-tip]:not(a):not(button){unless_written}")) == []
    }
  })
}
