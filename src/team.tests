// The company that the scenes play in. Weeks and dates are given as days of March 2027.
import calls { Edit, ExportCall, Seen }
import extra/data_table { Query }
import server/scenarios { TestClient }
import ../share/details { Details }
import ../share/terms { Status, Terms }
import ../share/weeks { march }
import ./account { signed_in }
import ./answers { Version }
import ./crew
import ./people { invited }
import ./quote_list { ListedQuote }
import ./quotes { Entry }

// Ann and Bo are estimators.
pub data Team { owner: TestClient, ann: TestClient, bo: TestClient }

// The weeks of March 15 and 22 have ten crew days each, and no other is planned.
pub fn new_team() -> Team {
  owner = signed_in("owner")
  for week in [15, 22] { set_crew_days(owner, week, 10) }
  Team { owner, ann: invited("ann").0, bo: invited("bo").0 }
}

pub fn set_crew_days(owner: TestClient, week: Int, crew_days: Int) {
  was = owner.send(Server.crew.list()).first_where(it => it.week == march(week))?.crew_days
  _ = owner.send(Server.crew.set(march(week), Edit.of(was, crew_days)))
}

// Records a quote, and returns its id.
pub fn record(estimator: TestClient, terms: Terms, details: Details = Details {}) -> Text {
  estimator.send(Server.quotes.add(Entry { terms, details }))
}

pub fn all_quotes(user: TestClient) -> List<ListedQuote> {
  user.send(Server.quote_list.page(Query {})).rows
}

// The call that would log this answer, from a screen that's up to date now.
pub fn answering(user: TestClient, id: Str, status: Status) -> ExportCall<()> {
  Server.answers.log(seen_now(user, id), status)
}

pub fn seen_now(user: TestClient, id: Str) -> Seen<Version> {
  Seen.of(Version { id, revision: user.send(Server.quote_list.one(id)).revision })
}

pub fn booked_in(team: Team, week: Int) -> Int? {
  team.owner.send(Server.crew.list()).first_where(it => it.week == march(week))?.booked
}

// The call that would give a quote these terms.
pub fn changing(user: TestClient, id: Str, terms: Terms) -> ExportCall<Entry> {
  saved = user.send(Server.quote_list.one(id))
  details = saved.details else Details {}
  Server.quotes.change(id, Edit.of(Entry { terms: saved.terms, details }, Entry { terms, details }))
}
