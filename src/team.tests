// The company that the scenes play in. Weeks and dates are given as days of March 2027.
import calls { Edit, ExportCall, Seen }
import extra/data_table { Query }
import server/scenarios { TestClient, wait }
import ../share/company { Settings }
import ../share/details { Details }
import ../share/terms { Status, Terms, spread }
import ../share/weeks { march }
import ./account { signed_in }
import ./answers
import ./crew
import ./office
import ./outlook
import ./people { invited }
import ./quote_list { ListedQuote }
import ./quotes { AsShown, Entry }
import ./versions { Version }

// Ann and Bo are estimators.
pub data Team { owner: TestClient, ann: TestClient, bo: TestClient }

// The weeks of March 15 and 22 have ten crew days each, and no other is planned.
pub fn new_team() -> Team {
  owner = signed_in("owner")
  for week in [15, 22] { set_crew_days(owner, week, 10) }
  Team { owner, ann: invited("ann").0, bo: invited("bo").0 }
}

// - March 15 has 6 of its 10 days booked. Baker's 4 fit, and expire tonight. Costa's 5 don't fit.
// - March 22 has 8 of its 10 booked, so it isn't thin. Evans's 2 and Fox's 1 each fit.
// - March 29 hasn't been planned, and Gray wants 3 days in it.
// - April 5 has 5 days, all free.
// - The live quotes other than Baker's expire on March 12.
pub fn busy_team() -> Team {
  team = new_team()
  Team { owner, ann, bo } = team
  set_crew_days(owner, 36, 5)
  _ = book(ann, spread("Abbot", [6]))
  _ = record(ann, spread("Baker", [4], expires: 1), Details { phone: "555 0100" })
  _ = record(bo, spread("Costa", [5], expires: 12))
  bo.send(answering(bo, record(bo, spread("Nolan", [1])), :declined))
  _ = book(bo, spread("Diaz", [8], week: 22))
  _ = record(ann, spread("Evans", [2], week: 22, expires: 12))
  _ = record(ann, spread("Fox", [1], week: 22, expires: 12))
  _ = record(bo, spread("Gray", [3], week: 29, expires: 12))
  team
}

// The six weeks from March 1 to April 5 have ten crew days each, and no other is planned.
pub fn six_week_team() -> Team {
  team = new_team()
  _ = team.owner.send(Server.crew.fill(march(1), march(36), 10, false))
  team
}

// Records a quote and its yes, and returns its id.
pub fn book(estimator: TestClient, terms: Terms, details: Details = Details {}) -> Text {
  id = record(estimator, terms, details)
  estimator.send(answering(estimator, id, :accepted))
  id
}

// A job that starts in the scenes' first week, so that it's soon under way once it's booked.
pub fn church(days: [Int]) -> Terms { spread("Church", days, week: 1) }

// Books Ann's job for Abbot, of 2 days at 900, in the week of March 1. Returns its id.
pub fn book_this_week(team: Team) -> Text {
  set_crew_days(team.owner, 1, 10)
  book(team.ann, spread("Abbot", [2], week: 1), Details { price: 900.00 })
}

pub fn set_crew_days(owner: TestClient, week: Int, crew_days: Int) {
  was = owner.send(Server.outlook.loads()).first_where(it => it.week == march(week))?.crew_days
  _ = owner.send(Server.crew.set(march(week), Edit.of(was, crew_days)))
}

pub fn set_settings(owner: TestClient, settings: Settings) {
  _ = owner.send(changing_settings(owner, settings))
}

// The call that would save these settings, from a form that's up to date now.
pub fn changing_settings(user: TestClient, settings: Settings) -> ExportCall<Settings> {
  was = user.send(Server.office.current()).settings
  Server.office.change_settings(Edit.of(was, settings))
}

// Waits for the midnight at which a day begins in UTC, or stops short of it.
pub fn wait_until_start_of(day: Int, less: Duration = 0s) {
  wait(march(day).start_of_day() - Clock.now() - less)
}

// Records a quote, and returns its id.
pub fn record(estimator: TestClient, terms: Terms, details: Details = Details {}) -> Text {
  estimator.send(Server.quotes.add(Entry { terms, details }))
}

pub fn quotes_seen_by(user: TestClient) -> List<ListedQuote> {
  user.send(Server.quote_list.page(Query {})).rows
}

// The call that would log this answer, from a screen that's up to date now.
pub fn answering(user: TestClient, id: Str, status: Status) -> ExportCall<()> {
  Server.answers.log(seen_now(user, id), status)
}

pub fn seen_now(user: TestClient, id: Str) -> Seen<Version> {
  Seen.of(user.send(Server.quote_list.one(id)).version)
}

// The days that are booked in a week, which may have ended.
pub fn booked_in(team: Team, week: Int) -> Int {
  team.owner.send(Server.outlook.plan(march(week))).load.booked
}

pub fn booked_by_week(team: Team, mondays: [Int]) -> List<Int> {
  mondays.map(week => booked_in(team, week))
}

// The call that would move a quote to this first week.
pub fn moving(user: TestClient, id: Str, week: Int) -> ExportCall<()> {
  Server.quotes.move(seen_now(user, id), march(week))
}

// The call that would give a quote these terms.
pub fn changing(user: TestClient, id: Str, terms: Terms) -> ExportCall<Entry> {
  editing(user, id, entry => { entry.terms = terms })
}

// The call that would make this edit, from a form that's up to date now.
pub fn editing(user: TestClient, id: Str, make_edit: fn(edit Entry)) -> ExportCall<Entry> {
  saved = user.send(Server.quote_list.one(id))
  was = Entry { terms: saved.terms, details: saved.details else Details {} }
  var entry = copy was
  make_edit(edit entry)
  shown = AsShown { weeks_over: saved.version.stage.weeks_over(), untouched_days: none }
  Server.quotes.change(id, Edit.of(was, entry), shown)
}
