import test_tabs { BrowserTab, css }
import server/scenarios { TestClient, becomes_true, wait }
import ../share/company { Settings }
import ../share/details { Details, Money, Price }
import ../share/terms { spread }
import ../share/weeks { march }
import ./main { play }
import ./people { id_of }
import ./quotes
import ./team {
  Team, answering, book, changing, editing, moving, record, set_settings, six_week_team,
  wait_until_start_of,
}

with scenarios

fn set_price(user: TestClient, id: Str, price: Price) {
  _ = user.send(editing(user, id, entry => { entry.details.price = price }))
}

// The money in the outlook's row for each of these weeks, or "" where there's none.
fn rows(tab: BrowserTab, mondays: [Int]) -> List<Text> {
  mondays.map(day => tab.texts(css(".week-row[href='/weeks/{march(day)}'] .worth")).join(""))
}

// The money under "Booked" and "If everyone says yes".
fn totals(tab: BrowserTab) -> List<Text> {
  [1, 3].map(place => tab.texts(css(".stats > :nth-child({place}) .worth")).join(""))
}

// The money in the header of a week's own page.
fn page_figures(tab: BrowserTab, monday: Int) -> Text {
  tab.visit("/weeks/{march(monday)}")
  tab.texts(css("hgroup .worth")).join("")
}

// A week's row and its page both have these figures.
fn expect_week(reader: TestClient, monday: Int, figures: Str) {
  tab = reader.open_tab("/")
  expect rows(tab, [monday]) == [figures] and page_figures(tab, monday) == figures
  tab.close()
}

// ## The outlook

test "a week's worth follows its answers" with test_tabs {
  play(() => {
    Team { owner, ann, bo } = six_week_team()
    abbot = book(ann, spread("Abbot", [4]), Details { price: 2_000.00 })
    baker = record(ann, spread("Baker", [3]), Details { price: 1_500.50 })
    costa = record(bo, spread("Costa", [2]), Details { price: 900.00 })
    expect_week(owner, 15, "$2,000.00 booked, $2,400.50 quoted")
    ann.send(answering(ann, baker, :accepted))
    expect_week(owner, 15, "$3,500.50 booked, $900.00 quoted")
    bo.send(answering(bo, costa, :declined))
    expect_week(owner, 15, "$3,500.50 booked")
    ann.send(answering(ann, abbot, :canceled))
    expect_week(owner, 15, "$1,500.50 booked")
  })
}

test "an open outlook follows a job's price, its answer and its weeks" with test_tabs {
  play(() => {
    Team { owner, ann, .. } = six_week_team()
    school = record(ann, spread("School", [8, 6]), Details { price: 9_000.00 })
    tab = owner.open_tab("/")
    expect rows(tab, [15, 22]) == ["$5,142.85 quoted", "$3,857.15 quoted"]
    expect rows(ann.open_tab("/"), [15, 22]) == ["$5,142.85 quoted", "$3,857.15 quoted"]
    set_price(ann, school, 7_000.00)
    expect becomes_true(10s, () => rows(tab, [15, 22]) == ["$4,000.00 quoted", "$3,000.00 quoted"])
    ann.send(answering(ann, school, :accepted))
    ann.send(moving(ann, school, 22))
    moved: List<Text> = ["", "$4,000.00 booked", "$3,000.00 booked"]
    expect becomes_true(10s, () => rows(tab, [15, 22, 29]) == moved)
  })
}

test "a pause has no figure, and a part that rounds down to nothing has one" with test_tabs {
  play(() => {
    Team { owner, ann, .. } = six_week_team()
    villa = record(ann, spread("Villa", [1, 0, 1, 1], week: 8), Details { price: 100.00 })
    expect rows(owner.open_tab("/"), [8, 15, 22, 29])
      == ["$33.33 quoted", "", "$33.33 quoted", "$33.34 quoted"]
    set_price(ann, villa, 0.02)
    expect rows(owner.open_tab("/"), [8, 15, 22, 29])
      == ["$0.00 quoted", "", "$0.00 quoted", "$0.02 quoted"]
  })
}

test "the outlook's totals are for the 13 weeks on show, planned or not" with test_tabs {
  play(() => {
    Team { owner, ann, .. } = six_week_team()
    _ = book(ann, spread("Abbot", [4]), Details { price: 2_000.00 })
    _ = record(ann, spread("Tower", [2, 2], week: 85), Details { price: 1_000.00 })
    tab = owner.open_tab("/")
    expect totals(tab) == ["Worth $2,000.00", "Worth $2,500.00"]
    tab.click("Later weeks")
    expect totals(tab) == ["", "Worth $500.00"] and rows(tab, [92]) == ["$500.00 quoted"]
    tab.click("Later weeks")
    expect totals(tab) == ["", ""]
  })
}

test "a quote's worth leaves an open outlook at midnight" with test_tabs {
  play(() => {
    Team { owner, ann, .. } = six_week_team()
    _ = record(ann, spread("Baker", [3], expires: 1), Details { price: 900.00 })
    wait_until_start_of(2, less: 30s)
    tab = owner.open_tab("/")
    expect rows(tab, [15]) == ["$900.00 quoted"]
    wait(1m)
    expect rows(tab, [15]) == [""] and totals(tab) == ["", ""]
  })
}

test "worth is written as a price is, in the company's currency" with test_tabs {
  play(() => {
    Team { owner, ann, .. } = six_week_team()
    cases: List<(Text, Price, Text)> = [
      ("EUR", 1_500.05, "€1,500.05"),
      ("JPY", 1_500.05, "¥1,500"),
      ("JPY", 1_500.50, "¥1,501"),
      ("KWD", 1_500.50, "KWD 1,500.500"),
    ]
    (currency, price, written) = each(cases)
    set_settings(owner, Settings { currency })
    id = record(ann, spread("Baker", [3]), Details { price })
    expect owner.open_tab("/quotes/{id}").texts(css(".facts dd")).last() == written
    expect_week(owner, 15, "{written} quoted")
  })
}

test "worth keeps its cents wherever a price does" with test_tabs {
  play(() => {
    Team { owner, ann, .. } = six_week_team()
    (currency, sign) = each(("HUF", "HUF "), ("COP", "COP "), ("USD", "$"))
    set_settings(owner, Settings { currency })
    baker = record(ann, spread("Baker", [3], week: 1), Details { price: 1_500.50 })
    _ = record(ann, spread("Villa", [1, 0, 1, 1], week: 8), Details { price: 100.00 })
    expect owner.open_tab("/quotes/{baker}").texts(css(".facts dd")).last() == "{sign}1,500.50"
    for (monday, digits) in [(1, "1,500.50"), (8, "33.33"), (22, "33.33"), (29, "33.34")] {
      expect_week(owner, monday, "{sign}{digits} quoted")
    }

    expect totals(owner.open_tab("/")) == ["", "Worth {sign}1,600.50"]
    expect owner.open_tab("/weeks/2027-03-29").texts(css(".card .worth"))
      == ["The week is then worth {sign}33.34."]
  })
}

test "the largest prices add up to the cent" with test_tabs {
  play(() => {
    Team { owner, ann, .. } = six_week_team()
    largest = Money.units(Int.max_value())
    _ = book(ann, spread("Abbot", [4]), Details { price: largest })
    for name in ["Baker", "Costa"] {
      _ = record(ann, spread(name, [999]), Details { price: largest })
    }

    expect_week(owner, 15, "$92,233,720,368,547,758.07 booked, $184,467,440,737,095,516.14 quoted")
    expect totals(owner.open_tab("/"))[1] == "Worth $276,701,161,105,643,274.21"
    expect owner.open_tab("/weeks/2027-03-15")
      .is_visible("The week is then worth $276,701,161,105,643,274.21.")
  })
}

test "an estimator's outlook counts only their own jobs, and says so" with test_tabs {
  play(() => {
    Team { owner, ann, bo } = six_week_team()
    _ = book(ann, spread("Abbot", [4, 4]), Details { price: 2_000.00 })
    costa = record(bo, spread("Costa", [2, 0, 1]), Details { price: 900.00 })
    tab = ann.open_tab("/")
    expect rows(tab, [15, 22, 29]) == ["Yours: $1,000.00 booked", "$1,000.00 booked", ""]
    expect totals(tab) == ["Worth $2,000.00", "Yours: $2,000.00"]
    expect tab.screen().contains("counts only your own jobs")
    expect not owner.open_tab("/").screen().contains("your own jobs")
    expect totals(bo.open_tab("/")) == ["", "Yours: $900.00"]

    // A job's worth goes with it when it's handed over.
    owner.send(Server.quotes.hand_over(costa, id_of(owner, "ann")))
    expect becomes_true(10s, () => totals(tab) == ["Worth $2,000.00", "Worth $2,900.00"])
    expect not tab.screen().contains("your own jobs")
    expect not bo.open_tab("/").screen().contains("$")
  })
}

test "a week's money fits a phone" with test_tabs {
  play(() => {
    Team { owner, ann, .. } = six_week_team()
    _ = record(ann, spread("Mill", [2, 2, 6, 2, 1], week: 8), Details { price: 130_000.00 })
    _ = book(ann, spread("Abbot", [4], week: 22), Details { price: 125_000.50 })
    tab = owner.open_tab("/")
    tab.resize(390, 800)
    expect rows(tab, [22]) == ["$125,000.50 booked, $60,000.00 quoted"]
    for part in ["html", ".week-row:nth-child(4)", ".week-row:nth-child(4) .worth", ".stats"] {
      expect not tab.overflows_horizontally(css(part))
    }

    expect page_figures(tab, 22) == "$125,000.50 booked, $60,000.00 quoted"
    expect not tab.overflows_horizontally(css("html"))
  })
}

// ## A week's page

test "a week's page counts the jobs with no price, and 0 is a price" with test_tabs {
  play(() => {
    Team { owner, ann, .. } = six_week_team()
    hall = record(ann, spread("Hall", [2], week: 22))
    _ = record(ann, spread("Inn", [2], week: 22), Details { price: 0.00 })
    expect_week(owner, 22, "$0.00 quoted")
    _ = record(ann, spread("Mill", [2], week: 22), Details { price: 1_200.00 })
    expect_week(owner, 22, "$1,200.00 quoted")
    tab = owner.open_tab("/weeks/2027-03-22")
    expect tab.texts(css(".unpriced")) == ["1 job has no price."]
    set_price(ann, hall, 800.00)
    expect becomes_true(10s, () => tab.is_visible("$2,000.00 quoted"))
    expect not tab.screen().contains("no price")
  })
}

test "jobs with no price make no figure, and only those that count are remarked on" with test_tabs {
  play(() => {
    Team { owner, ann, .. } = six_week_team()
    _ = book(ann, spread("Abbot", [2]))
    _ = record(ann, spread("Baker", [2]))
    _ = record(ann, spread("Villa", [1, 0, 1], week: 8))
    ann.send(answering(ann, record(ann, spread("Costa", [2])), :declined))
    expect not owner.open_tab("/").screen().contains("$")
    tab = owner.open_tab("/weeks/2027-03-15")
    expect tab.texts(css(".unpriced, .worth")) == ["2 jobs have no price."]
  })
}

// In March 22, Ann's Abbot is booked, and her School and Bo's Hall are live.
fn contested_week() -> Team {
  team = six_week_team()
  _ = record(team.ann, spread("School", [8, 6]), Details { price: 9_000.00 })
  _ = record(team.bo, spread("Hall", [5], week: 22), Details { price: 2_500.00 })
  _ = book(team.ann, spread("Abbot", [2], week: 22), Details { price: 1_000.00 })
  team
}

test "a week's worth follows the ticks, which change no other figure" with test_tabs {
  play(() => {
    tab = contested_week().owner.open_tab("/weeks/2027-03-22")
    figures = "$1,000.00 booked, $6,357.15 quoted"
    expect tab.texts(css(".worth")) == [figures, "The week is then worth $7,357.15."]
    tab.click("School says yes")
    expect tab.texts(css(".worth")) == [figures, "The week is then worth $3,500.00."]
    tab.click("Hall says yes")
    expect tab.texts(css(".worth")) == [figures, "The week is then worth $1,000.00."]
    tab.click(css("nav a", text: "Outlook"))
    expect rows(tab, [22]) == [figures]
    tab.visit("/weeks/2027-03-15")
    tab.click("School says yes")
    expect tab.texts(css(".worth")) == ["$5,142.85 quoted", "The week is then worth $0.00."]
  })
}

test "ticking a colleague's customer tells an estimator nothing of the price" with test_tabs {
  play(() => {
    Team { ann, bo, .. } = contested_week()
    _ = record(bo, spread("Inn", [1], week: 22))
    tab = ann.open_tab("/weeks/2027-03-22")
    hers: List<Text> = [
      "Yours: $1,000.00 booked, $3,857.15 quoted",
      "Your jobs in it are then worth $4,857.15.",
    ]
    expect tab.texts(css(".worth, .unpriced")) == hers
    expect tab.screen().contains("counts only your own jobs")
    tab.click("Hall says yes")
    expect tab.texts(css(".worth, .unpriced")) == hers
    expect bo.open_tab("/weeks/2027-03-22").texts(css(".worth, .unpriced")) == [
      "Yours: $2,500.00 quoted",
      "1 job of yours has no price.",
      "Your jobs in it are then worth $2,500.00.",
    ]
  })
}

test "an expired quote adds nothing, and an ended week goes by a job's present days"
    with test_tabs {
  play(() => {
    Team { owner, ann, .. } = six_week_team()
    church = book(ann, spread("Church", [4, 5, 3], week: 1), Details { price: 1_200.00 })
    _ = record(ann, spread("Shop", [4, 2], week: 1), Details { price: 600.00 })
    expect_week(owner, 8, "$500.00 booked, $200.00 quoted")
    wait(7 * 24h)
    expect_week(owner, 8, "$500.00 booked")
    _ = ann.send(changing(ann, church, spread("Church", [4, 6, 3, 2], week: 1)))
    tab = owner.open_tab("/")
    expect [1, 8, 15, 22].map(monday => page_figures(tab, monday))
      == ["$320.00 booked", "$480.00 booked", "$240.00 booked", "$160.00 booked"]
  })
}
