import test_tabs { role }
import server/scenarios
import ../share/weeks { march }
import ./account { signed_in }
import ./main { play }

test "the owner picks a time zone, and the date follows it" with scenarios, test_tabs {
  play(() => {
    owner = signed_in("owner")
    expect owner.send(Server.office.current()).today == march(1)
    tab = owner.open_tab("/settings")
    tab.type("Time zone", "honolulu")
    tab.click(role(:option, "Pacific/Honolulu"))
    tab.click("Save settings")
    expect tab.is_visible("The settings have been saved.")

    // At 09:00 UTC it's still the evening before in Hawaii.
    expect owner.send(Server.office.current()).today == march(0)
  })
}

test "settings that make no sense are explained" with scenarios, test_tabs {
  play(() => {
    (field, typed, message) = each(
      ("Time zone", "Mars", "Choose a time zone from the list, such as America/Chicago."),
      ("A week is thin below (%)", "101", "Enter a percentage from 1 to 100."),
      ("A week is dangerous above (%)", "99", "Enter a percentage from 100 to 500."),
      ("Currency", "$", "Enter three capitals, such as USD or EUR."),
    )
    tab = signed_in("owner").open_tab("/settings")
    tab.type(field, typed)
    tab.click("Save settings")
    expect tab.is_visible(message)
  })
}
