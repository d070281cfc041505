import test_tabs { BrowserTab, css }
import server/scenarios { wait }
import ../share/terms { offer }
import ./main { play }
import ./team { all_quotes, new_team, record }

with scenarios

fn fill_in(tab: BrowserTab) {
  tab.type("Customer", "Abbot")
  tab.type("Job", "Porch")
  tab.type("Week wanted", "2027-03-22")
  tab.type("Crew days needed", "4")
  tab.type("Price (USD)", "1850.50")
}

test "a quote is recorded once, whatever the network does" with test_tabs {
  play(() => {
    tab = new_team().ann.open_tab("/quotes")
    expect tab.is_visible("No quotes have been recorded yet.")
    tab.click("New quote")
    fill_in(tab)
    tab.set_network(each(:ok, :lost_request(1), :lost_reply(1)))
    tab.click("Record quote")
    wait(45s)
    tab.visit("/quotes")
    expect tab.texts(css("tbody .row-link")) == ["Abbot"]
    for cell in ["Porch", "Live", "Mar 22, 2027", "4", "$1,850.50", "Mar 15, 2027"] {
      expect tab.is_visible(cell)
    }
  })
}

test "a mistake is explained, and what was typed stays" with test_tabs {
  play(() => {
    (field, typed, message) = each(
      ("Crew days needed", "0", "Enter a whole number of days, from 1 to 999."),
      ("Good through", "2027-02-28", "That date has already passed."),
      ("Price (USD)", "-5", "A price can't be negative."),
    )
    ann = new_team().ann
    tab = ann.open_tab("/quotes/new")
    fill_in(tab)
    tab.type(field, typed)
    tab.click("Record quote")
    expect tab.is_visible(message) and tab.value("Customer") == "Abbot"
    expect all_quotes(ann).is_empty()
  })
}

test "a quote can't be for a week that's over, or more than a year away" {
  play(() => {
    expect record(new_team().ann, offer("Abbot", 3, week: each(-6, 365))) fails e
      and e.message == "Choose this week, or one in the year ahead."
  })
}
