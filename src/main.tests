// Scenes run the real main on a simulated network, disk and clock.
import test_tabs { css }
import server/scenarios
import ./account { signed_in }
import ./team { busy_team, quotes_seen_by }

// Starts the server and runs a scene. Put any settings that the server needs here, as in "LIMIT=5".
pub fn play(scene: fn()) {
  settings: [Str] = [
    "ADMIN_EMAIL=owner@example.com",
    "ADMIN_PASSWORD=a-password",
    "SMTP={scenarios.mail_relay_address("smtp")}",
    "MAIL_FROM=app@example.com",
    "SITE_URL=https://app.example",
  ]

  scenarios.run(main, settings: settings, scene)
}

test "every screen fits a phone" with scenarios, test_tabs {
  set_time_limit(2m)
  play(() => {
    owner = busy_team().owner
    quote = "/quotes/{quotes_seen_by(owner)[0].id}"
    tab = owner.open_tab("/")
    tab.resize(360, 740)
    addresses: [Str] = [
      "/",
      "/calls",
      "/quotes",
      quote,
      "{quote}/edit",
      "/weeks/2027-03-15",
      "/crew",
      "/people",
      "/settings",
      "/account",
    ]
    for address in addresses {
      tab.visit(address)
      expect not tab.overflows_horizontally(css("html"))
    }
  })
}

test "the header's links open their screens, and mark the one that's open"
    with scenarios, test_tabs {
  play(() => {
    tab = signed_in("owner").open_tab("/account")
    for name in ["Outlook", "Calls", "Quotes", "Crew days"] {
      tab.click(css("nav a", text: name))
      expect tab.texts(css("h1")) == [name]
      expect tab.texts(css("header nav [aria-current]")) == [name]
    }
  })
}
