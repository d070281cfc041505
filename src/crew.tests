import test_tabs
import server/scenarios
import ../share/weeks { march }
import ./account { signed_in }
import ./main { play }

test "a week's crew days are entered and kept" with scenarios, test_tabs {
  play(() => {
    tab = signed_in("owner").open_tab("/crew")
    tab.type("Crew days for Mar 8", "12")
    tab.click("Save Mar 8")
    tab.reload()
    expect tab.value("Crew days for Mar 8") == "12" and tab.value("Crew days for Mar 15") == ""
  })
}

test "a week that's over, or more than a year away, can't be planned" with scenarios {
  play(() => {
    week = weeks.after(march(1), each(-1, 52))
    expect signed_in("owner").send(Server.crew.set(week, Edit.of(none, 5))) fails e
      and e.message == "Choose this week, or one in the year ahead."
  })
}
