// Plays random steps on the real server and on a plain model of the brief, and compares the two.
import calls { Edit }
import server/scenarios { TestClient, kill, start, wait }
import ../share/company { Settings }
import ../share/deals { Deal }
import ../share/details { Details, Money, Price }
import ../share/happenings { Happening }
import ../share/load { Load, Pressure }
import ../share/needs { Need }
import ../share/offers { Offer }
import ../share/reminders { Purpose }
import ../share/rivals { Rivals }
import ../share/terms { Status, Terms, spread }
import ../share/weeks { march }
import ./account { signed_in }
import ./crew
import ./follow_ups { FollowUp }
import ./history
import ./main { play }
import ./office
import ./outlook
import ./people { id_of, invited }
import ./quote_list
import ./quotes
import ./team { answering, changing, changing_settings, editing, moving, record, seen_now }
import ./worth { Tally, Worth }

// ## The steps

// The numbers are small, so that steps often compete for the same days.
type Pick = Int where 0 <= it <= 5
type WeekIndex = Int where 0 <= it <= 3
type Days = Int where 1 <= it <= 5
type Lifetime = Int where 0 <= it <= 16
type Crew = Int where 0 <= it <= 8

type Person = owner | ann | bo

// Steps are taken just after 09:00 UTC, when it's still the day before in Honolulu.
table Policy | thin_below: Int | danger_above: Int | time_zone: Str     | days_behind: Int {
  usual      | 70              | 125               | "UTC"              | 0
  anxious    | 100             | 100               | "UTC"              | 0
  relaxed    | 50              | 150               | "Pacific/Honolulu" | 1
}

// The days after a job's first week.
type Sequel = nothing_more | one_more(Days) | two_more(Days, Days) | pause_then(Days)

// What a customer asks for.
data Request { week: WeekIndex, days: Days, good_for: Lifetime, sequel: Sequel = :nothing_more }

fn Request.pattern(self) -> List<Int> {
  match @sequel {
    :nothing_more => [@days]
    :one_more(second) => [@days, second]
    :two_more(second, third) => [@days, second, third]
    :pause_then(third) => [@days, 0, third]
  }
}

// An edit of the customer, the price and the phone number, which leaves alone those that are none.
data Amendment { customer: Pick? = none, price: Pick? = none, phone: Pick? = none }

// A step's Pick counts back from the newest quote. For `take_offer`, it picks one of the warnings.
type Step =
  | quote(Request)
  | revise(Pick, Request)
  | amend(Pick, Amendment)
  | say_yes(Pick)
  | answer(Pick, Status)
  | log_call(Pick, Purpose)
  | take_offer(Pick)
  | move(Pick, WeekIndex)
  | hand_over(Pick, Person)
  | rename(Person, Pick)
  | set_crew(WeekIndex, Crew)
  | fill(first: WeekIndex, last: WeekIndex, crew: Crew, replaces: Bool)
  | adopt(Policy)
  | let_pass(days: Pick)
  | restart

// ## The model

// Dates are days of March, so week 0 is the 1st to the 7th.
data Job {
  id: Text = "",
  customer: Text,
  estimator: Person,
  week: Int,
  days: List<Int>,  // in each week from `week` on
  expires: Int,
  price: Price? = none,
  phone: Text = "",
  status: Status = :unanswered,
  last_call: (Purpose, Int)? = none,
  history_size: Int = 1,
  edits: List<(Person, Happening)> = [],  // newest first
}

data Model {
  today: Int = 1,
  policy: Policy = :usual,
  names: List<Text> = ["Owner", "ann", "bo"],
  crew: [Int?; 6] = [none; 6],
  jobs: List<Job> = [],
}

data Call { customer: Text, needs: List<Need>, is_done: Bool, squeezes_out: Rivals, offer: Offer }

// A job can run on into the last two, which are never planned.
const all_weeks: List<Int> = [0, 1, 2, 3, 4, 5]

fn monday(week: Int) -> Int { 7 * week + 1 }
fn sunday(week: Int) -> Int { 7 * week + 7 }

fn Job.share(self, week: Int) -> Int { @days.get(week - @week) else 0 }
fn Job.weeks(self) -> List<Int> { all_weeks.filter(week => @share(week) > 0) }
fn Job.deadline(self) -> Int { min(@expires, sunday(@week)) }
fn Job.is_open_to(self, person: Person) -> Bool { person is :owner or person == @estimator }

// The cents of its price that fall in a week.
fn Job.part(self, week: Int) -> Int {
  cents = @price?.units else 0
  if week != @weeks().last() { return cents * @share(week) / @days.sum() }
  cents - @weeks().filter(other => other < week).sum(other => @part(other))
}

fn Job.terms(self) -> Terms {
  spread(@customer, @days, week: monday(@week), expires: @expires)
}

fn Job.deal(self) -> Deal { Deal { terms: @terms(), price: @price } }

fn Job.note_edit(edit self, was: Job, author: Person) {
  if @phone != was.phone { @history_size += 1 }
  if @deal() == was.deal() { return }
  @history_size += 1
  @edits.insert(0, (author, :edited(was.deal(), @deal())))
}

fn Model.is_over(self, week: Int) -> Bool { @today > sunday(week) }

fn Model.is_live(self, job: Job) -> Bool {
  job.status is :unanswered and job.expires >= @today and not @is_over(job.week)
}

fn Model.has_begun(self, job: Job) -> Bool { job.status is :accepted and @is_over(job.week) }

fn Model.is_finished(self, job: Job) -> Bool {
  job.status is :accepted and job.weeks().all(week => @is_over(week))
}

fn Model.may_change(self, person: Person, was: Job, now: Job) -> Bool {
  changes_past = all_weeks.any(week => @is_over(week) and now.share(week) != was.share(week))
  takes_owner = (@is_finished(was) and now.deal() != was.deal())
    or (@has_begun(was) and (now.week != was.week or now.status != was.status or changes_past))
  if takes_owner { person is :owner } else { was.is_open_to(person) }
}

fn Model.live_in(self, week: Int) -> List<Job> {
  @jobs.filter(job => job.share(week) > 0 and @is_live(job))
}

fn Model.booked(self, week: Int) -> Int {
  @jobs.filter(job => job.status is :accepted).sum(job => job.share(week))
}

fn Model.quoted(self, week: Int) -> Int { @live_in(week).sum(job => job.share(week)) }

fn Model.has_room(self, week: Int, days: Int) -> Bool {
  @booked(week) + days <= (@crew[week] else 0)
}

fn Model.fits(self, job: Job) -> Bool { job.weeks().all(week => @has_room(week, job.share(week))) }

fn Model.short_weeks(self, job: Job) -> List<Int> {
  job.weeks().filter(week => @crew[week] is not none and not @has_room(week, job.share(week)))
}

fn Model.is_overbooked(self) -> Bool { all_weeks.any(week => not @has_room(week, 0)) }

fn Model.load(self, week: Int) -> Load {
  Load {
    week: march(monday(week)),
    crew_days: @crew[week],
    booked: @booked(week),
    quoted: @quoted(week),
  }
}

fn tally(jobs: [Job], week: Int, reader: Person) -> Tally {
  theirs = jobs.filter(job => job.is_open_to(reader))
  Tally {
    cents: theirs.sum(job => job.part(week)),
    priced: theirs.count(job => job.price is not none),
    unpriced: theirs.count(job => job.price is none),
    hidden: jobs.size - theirs.size,
  }
}

fn Model.worth(self, week: Int, reader: Person) -> Worth {
  booked = @jobs.filter(job => job.status is :accepted and job.share(week) > 0)
  Worth {
    week: march(monday(week)),
    booked: tally(booked, week, reader),
    quoted: tally(@live_in(week), week, reader),
  }
}

fn Model.pressure(self, week: Int) -> Pressure {
  crew = @crew[week] else return :unplanned
  if 100 * (@booked(week) + @quoted(week)) > @policy.danger_above * crew { return :dangerous }
  if @has_room(week, @quoted(week)) { :safe } else { :overpromised }
}

fn Model.reason_to_call(self, job: Job) -> Purpose? {
  if not @is_live(job) { return none }
  if not @short_weeks(job).is_empty() { return :warn }
  is_thin = job.weeks().any(week => 100 * @booked(week) < @policy.thin_below * (@crew[week] else 0))
  if @fits(job) and is_thin { :chase } else { none }
}

fn Model.week_to_offer(self, job: Job) -> Int? {
  roomy = [1, -1, 2, -2, 3, -3]
    .map(gap => Job { ..job, week: job.week + gap })
    .filter(moved => 0 <= moved.week <= 3 and monday(moved.week) > @today and @fits(moved))
  others = Model { ..self, jobs: @jobs.filter(other => other.id != job.id) }
  safe = roomy.filter(moved => {
    moved.weeks().all(week => @has_room(week, others.quoted(week) + moved.share(week)))
  })

  (safe.first() else try roomy.first()).week
}

fn Model.fits_this_week(self, job: Job) -> Bool {
  all_weeks.any(week => monday(week) <= @today <= sunday(week) and @fits(Job { ..job, week }))
}

fn Model.offer_for(self, job: Job) -> Offer {
  match (@week_to_offer(job), @fits_this_week(job)) {
    (some(week), _) => :other_week(@load(week))
    (none, true) => :this_week
    (none, false) => :nothing
  }
}

fn Model.squeezed_out_by(self, job: Job) -> Rivals {
  after_yes = Model { ..self, jobs: @jobs + [Job { ..job, status: :accepted }] }
  names = @jobs
    .filter(other => other.id != job.id and @is_live(other))
    .filter(other => @fits(other) and not after_yes.fits(other))
    .sorted_by(other => (-other.days.sum(), other.week, other.deadline()))
    .map(other => copy other.customer)
  Rivals { count: names.size, names: names[..min(5, names.size)] }
}

fn Model.is_done(self, job: Job, purpose: Purpose) -> Bool {
  job.last_call is some((told, day)) and told == purpose and (purpose is :warn or @today < day + 3)
}

fn Model.to_call(self, purpose: Purpose) -> List<Job> {
  @jobs
    .filter(job => @reason_to_call(job) == purpose)
    .sorted_by(job => (@is_done(job, purpose), job.week, job.deadline()))
}

fn Model.call_list(self, purpose: Purpose) -> List<Call> {
  @to_call(purpose).map(job => Call {
    customer: job.customer,
    needs: (if purpose is :chase { job.weeks() } else { @short_weeks(job) }).map(week => Need {
      days: job.share(week),
      load: @load(week),
    }),
    is_done: @is_done(job, purpose),
    squeezes_out: if purpose is :chase { @squeezed_out_by(job) } else { Rivals {} },
    offer: if purpose is :warn { @offer_for(job) } else { :nothing },
  })
}

// ## Taking a step in both

data Actor { person: Person, id: Text, client: TestClient }

// Each step is taken in the model whatever it breaks, and returns whether the server took it too.
// `is_allowed` says whether it should have, leaving aside whether a week is then overbooked.
data Outcome { is_allowed: Bool, was_taken: Bool }

// A panic or a broken store rule gets 500, which mustn't pass for a refusal.
fn Actor.attempt<T: Owned>(self, call: calls.ExportCall<T>) -> Bool {
  status = @client.post_call(call).status()
  expect status is 200 | 400 | 403
  status == 200
}

// New quotes take these in turn.
const first_prices: List<Price?> = [1_000.01, none, 777.77, 0.00, 90.50]

fn Model.quote(edit self, actor: Actor, wanted: Request) -> Outcome {
  var job = Job {
    customer: "Customer {@jobs.size}",
    estimator: actor.person,
    week: wanted.week,
    days: wanted.pattern(),
    expires: @today + wanted.good_for,
    price: first_prices[@jobs.size % first_prices.size],
  }

  job.id = record(actor.client, job.terms(), Details { price: job.price }) catch refusal {
    expect refusal.kind is :invalid
    ""
  }

  @jobs.push(job)
  Outcome { is_allowed: not @is_over(job.week), was_taken: job.id != "" }
}

// Returns whether it's theirs to do, and the job's dates allow it.
fn Model.set_terms(
  edit self,
  actor: Actor,
  at: Int,
  week: Int,
  days: List<Int>,
  expires: Int,
) -> Bool {
  was = copy @jobs[at]
  @jobs[at] = Job { ..was, week, days, expires }
  @jobs[at].note_edit(was, actor.person)
  if week != was.week or days != was.days { @jobs[at].last_call = none }
  if not @is_live(was) and @is_live(@jobs[at]) { @jobs[at].last_call = none }
  if not @may_change(actor.person, was, @jobs[at]) { return false }
  if @jobs[at].weeks().any(it => @is_over(it) and was.share(it) == 0) { return false }
  if was.status is :accepted or (week == was.week and expires == was.expires) { return true }
  not @is_over(week) and (expires >= @today or was.status is not :unanswered)
}

fn Model.revise(edit self, actor: Actor, at: Int, wanted: Request) -> Outcome {
  is_allowed = @set_terms(actor, at, wanted.week, wanted.pattern(), @today + wanted.good_for)
  job = @jobs[at]
  Outcome { is_allowed, was_taken: actor.attempt(changing(actor.client, job.id, job.terms())) }
}

fn Model.amend(edit self, actor: Actor, at: Int, wanted: Amendment) -> Outcome {
  was = copy @jobs[at]
  var job = copy was
  if wanted.customer is some(pick) { job.customer = "Customer {pick}" }
  if wanted.price is some(pick) {
    job.price = if pick == 0 { none } else { Money.units(pick) }
  }

  if wanted.phone is some(pick) { job.phone = "555 010{pick}" }
  if job.customer != was.customer { job.last_call = none }
  job.note_edit(was, actor.person)
  @jobs[at] = job
  call = editing(actor.client, job.id, entry => {
    entry.terms = job.terms()
    entry.details = Details { price: job.price, phone: job.phone }
  })

  Outcome { is_allowed: @may_change(actor.person, was, job), was_taken: actor.attempt(call) }
}

fn Model.move(edit self, actor: Actor, at: Int, week: Int) -> Outcome {
  was = copy @jobs[at]
  others = Model { ..self, jobs: @jobs.filter(job => job.id != was.id) }
  had_room = others.fits(Job { ..was, week })
  may_move = @set_terms(actor, at, week, was.days, was.expires)
  Outcome {
    is_allowed: may_move and had_room,
    was_taken: actor.attempt(moving(actor.client, was.id, monday(week))),
  }
}

fn Model.take_offer(edit self, actor: Actor, pick: Pick) -> Outcome {
  offers = @to_call(:warn).filter_map(job => some((try @jobs.find(job), try @week_to_offer(job))))
  if offers.is_empty() { return Outcome { is_allowed: false, was_taken: false } }
  (at, week) = offers[pick % offers.size]

  // A week that's on offer is never refused to someone who works on the quote.
  was_taken = @move(actor, at, week).was_taken
  Outcome { is_allowed: @jobs[at].is_open_to(actor.person), was_taken }
}

fn Model.answer(edit self, actor: Actor, at: Int, status: Status) -> Outcome {
  was = copy @jobs[at]
  @jobs[at] = Job { ..was, status, last_call: none, history_size: was.history_size + 1 }
  follows = match status {
    :accepted => @is_live(was)
    :declined => was.status is :unanswered
    :canceled => was.status is :unanswered | :accepted
    :unanswered => was.status is not :unanswered
  }

  Outcome {
    is_allowed: @may_change(actor.person, was, @jobs[at]) and follows,
    was_taken: actor.attempt(answering(actor.client, was.id, status)),
  }
}

fn Model.log_call(edit self, actor: Actor, at: Int, purpose: Purpose) -> Outcome {
  was = copy @jobs[at]
  @jobs[at] = Job { ..was, last_call: (purpose, @today), history_size: was.history_size + 1 }
  Outcome {
    is_allowed: was.is_open_to(actor.person) and @is_live(was),
    was_taken: actor.attempt(
      Server.follow_ups.log_call(seen_now(actor.client, was.id), purpose, "")
    ),
  }
}

fn Model.hand_over(edit self, actor: Actor, at: Int, to: Actor) -> Outcome {
  edit job = @jobs[at]
  if job.estimator != to.person { job.history_size += 1 }
  job.estimator = to.person
  Outcome {
    is_allowed: actor.person is :owner,
    was_taken: actor.attempt(Server.quotes.hand_over(job.id, to.id)),
  }
}

fn Model.rename(edit self, actor: Actor, whom: Actor, name: Str) -> Outcome {
  call = Server.people.rename(whom.id, Edit.of(@names[Int(whom.person)], name))
  @names[Int(whom.person)] = name
  Outcome { is_allowed: actor.person is :owner, was_taken: actor.attempt(call) }
}

fn Model.set_crew(edit self, actor: Actor, week: Int, crew: Crew) -> Outcome {
  call = Server.crew.set(march(monday(week)), Edit.of(@load(week).crew_days, crew))
  @crew[week] = crew
  Outcome {
    is_allowed: actor.person is :owner and not @is_over(week),
    was_taken: actor.attempt(call),
  }
}

fn Model.fill(
  edit self,
  actor: Actor,
  first: Int,
  last: Int,
  crew: Crew,
  replaces: Bool,
) -> Outcome {
  for week in all_weeks {
    if first <= week <= last and (replaces or @crew[week] is none) { @crew[week] = crew }
  }

  call = Server.crew.fill(march(monday(first)), march(monday(last)), crew, replaces)
  Outcome {
    is_allowed: actor.person is :owner and first <= last and not @is_over(first),
    was_taken: actor.attempt(call),
  }
}

fn Policy.settings(self) -> Settings {
  Settings { thin_below: @thin_below, danger_above: @danger_above, time_zone: @time_zone }
}

fn Model.adopt(edit self, actor: Actor, policy: Policy) -> Outcome {
  call = changing_settings(actor.client, policy.settings())
  @today += @policy.days_behind - policy.days_behind
  @policy = policy
  Outcome { is_allowed: actor.person is :owner, was_taken: actor.attempt(call) }
}

fn Model.take_step(edit self, actors: [Actor], person: Person, step: Step) -> Outcome {
  actor = actors[Int(person)]
  newest = @jobs.size - 1
  match step {
    :quote(wanted) => return @quote(actor, wanted)
    :revise(pick, wanted) => return @revise(actor, newest - pick, wanted)
    :amend(pick, wanted) => return @amend(actor, newest - pick, wanted)
    :say_yes(pick) => return @answer(actor, newest - pick, :accepted)
    :answer(pick, status) => return @answer(actor, newest - pick, status)
    :log_call(pick, purpose) => return @log_call(actor, newest - pick, purpose)
    :take_offer(pick) => return @take_offer(actor, pick)
    :move(pick, week) => return @move(actor, newest - pick, week)
    :hand_over(pick, to) => return @hand_over(actor, newest - pick, actors[Int(to)])
    :rename(whom, pick) => return @rename(actor, actors[Int(whom)], "Name {pick}")
    :set_crew(week, crew) => return @set_crew(actor, week, crew)
    :fill(first, last, crew, replaces) => return @fill(actor, first, last, crew, replaces)
    :adopt(policy) => return @adopt(actor, policy)
    :let_pass(days) => if @today + days <= 29 {
      @today += days
      wait(days * 24h)
    }
    :restart => {
      kill()
      start([])
    }
  }

  Outcome { is_allowed: true, was_taken: true }
}

// ## Comparing them

fn as_call(found: FollowUp) -> Call {
  FollowUp { quote, needs, is_done, squeezes_out, offer } = found
  Call { customer: quote.terms.customer, needs, is_done, squeezes_out, offer }
}

fn Model.compare_outlook(self, client: TestClient) {
  current = client.send(Server.office.current())
  expect current.today == march(@today) and current.settings == @policy.settings()
  loads = client.send(Server.outlook.loads())
  for week in all_weeks.filter(it => not @is_over(it)) {
    shown = loads.first_where(it => it.week == march(monday(week)))
    expect shown == @load(week) and shown?.pressure(current.settings) == @pressure(week)
  }

  found = client.send(Server.follow_ups.list())
  expect found.to_chase.map(as_call) == @call_list(:chase)
  expect found.to_warn.map(as_call) == @call_list(:warn)
}

fn Model.compare_worth(self, actor: Actor) {
  worths = actor.client.send(Server.worth.upcoming())
  for week in all_weeks.filter(it => not @is_over(it)) {
    expect worths.first_where(it => it.week == march(monday(week))) == @worth(week, actor.person)
  }
}

// This includes the weeks that have ended.
fn Model.compare_weeks(self, actor: Actor) {
  for week in all_weeks {
    plan = actor.client.send(Server.outlook.plan(march(monday(week))))
    expect plan.load == @load(week) and plan.worth == @worth(week, actor.person)
    expect plan.quotes.map(quote => copy quote.id).sorted()
      == @jobs.filter(job => job.share(week) > 0).map(job => copy job.id).sorted()
  }
}

fn Model.compare_quotes(self, actor: Actor) {
  for job in @jobs {
    shown = actor.client.send(Server.quote_list.one(job.id))
    lines = actor.client.send(Server.history.of_quote(job.id))
    expect shown.terms == job.terms() and shown.is_mine == (job.estimator == actor.person)
    expect shown.estimator == @names[Int(job.estimator)]
    expect (shown.details is not none) == job.is_open_to(actor.person)
    expect lines.size == if job.is_open_to(actor.person) { job.history_size } else { 0 }
    if not job.is_open_to(actor.person) { continue }
    expect shown.details == Details { price: job.price, phone: job.phone }
    edits = lines.filter(line => line.what is :edited(_, _))
    expect edits.map(line => (copy line.author, copy line.what))
      == job.edits.map(((author, what)) => (copy @names[Int(author)], copy what))
  }
}

// Returns whether the server took the step.
fn Model.check_step(edit self, actors: [Actor], person: Person, step: Step) -> Bool {
  var next = copy self
  outcome = next.take_step(actors, person, step)
  expect outcome.was_taken == (outcome.is_allowed and not next.is_overbooked())
  if outcome.was_taken { self = next }
  @compare_outlook(actors[Int(person)].client)
  @compare_worth(actors[Int(person)])
  outcome.was_taken
}

// Week 3 is left unplanned. This gives both lists some calls, and the warning a week to offer.
const opening: List<(Person, Step)> = [
  (:owner, :fill(0, 2, 6, false)),
  (:ann, :quote(Request { week: 0, days: 2, good_for: 0 })),
  (:bo, :quote(Request { week: 0, days: 5, good_for: 9 })),
  (:ann, :quote(Request { week: 3, days: 2, good_for: 16 })),
  (:ann, :quote(Request { week: 1, days: 3, good_for: 1 })),
  (:bo, :quote(Request { week: 1, days: 3, good_for: 9 })),
  (:ann, :quote(Request { week: 1, days: 4, good_for: 16 })),
  (:ann, :say_yes(2)),
]

// Returns whether the server took each step.
fn play_in_both(steps: [(Person, Step)]) -> List<Bool> {
  (owner, (ann, ann_id), (bo, bo_id)) = (signed_in("owner"), invited("ann"), invited("bo"))
  actors = [
    Actor { person: :owner, id: id_of(owner, "owner"), client: owner },
    Actor { person: :ann, id: ann_id, client: ann },
    Actor { person: :bo, id: bo_id, client: bo },
  ]

  var model = Model {}, taken = List<Bool>()
  for (person, step) in opening { expect model.take_step(actors, person, step).was_taken }
  for (person, step) in steps { taken.push(model.check_step(actors, person, step)) }

  // Every run ends by letting the days go by, so that its live quotes expire.
  while model.jobs.any(job => model.is_live(job)) {
    _ = model.check_step(actors, :owner, :let_pass(1))
  }

  for actor in actors {
    model.compare_weeks(actor)
    model.compare_quotes(actor)
  }

  taken
}

// Estimators are often refused, so in some runs the owner takes every step.
test "the server agrees with a plain model" (steps: List<(Person, Step)>, is_owner_alone: Bool)
    with scenarios {
  set_time_limit(5m)
  chosen = steps.map(((person, step)) => (if is_owner_alone { Person.owner } else { person }, step))
  play(() => { _ = play_in_both(chosen) })
}

// Picks 0 to 2 are Ann's. Pick 2 is booked from week 0, and is under way once the days have passed.
const long_jobs: List<(Person, Step)> = [
  (:owner, :fill(0, 3, 8, true)),
  (:ann, :quote(Request { week: 0, days: 2, good_for: 9, sequel: :two_more(1, 4) })),
  (:ann, :say_yes(0)),
  (:ann, :quote(Request { week: 1, days: 2, good_for: 16, sequel: :one_more(5) })),
  (:ann, :quote(Request { week: 1, days: 3, good_for: 16, sequel: :pause_then(4) })),
  (:ann, :let_pass(5)),
  (:ann, :let_pass(2)),
]

test "the server agrees with the model once a long job is under way" (steps: List<(Bool, Step)>)
    with scenarios {
  set_time_limit(5m)
  chosen = steps.map(((is_owner, step)) => (if is_owner { Person.owner } else { Person.ann }, step))
  play(() => {
    expect play_in_both(long_jobs + chosen)[..long_jobs.size].all(taken => taken)
  })
}

test "each change to an ended week is refused to its estimator, and taken by the owner"
    with scenarios {
  step = each(
    Step.revise(2, Request { week: 0, days: 1, good_for: 0, sequel: :two_more(1, 4) }),
    Step.move(2, 1),
    Step.answer(2, :canceled),
    Step.answer(2, :unanswered),
  )
  play(() => {
    taken = play_in_both(long_jobs + [(Person.ann, step), (:owner, step)])
    expect taken[long_jobs.size..] == [false, true]
  })
}

// Random steps could all be refused, and still agree with the model.
test "each kind of step is refused to one person, and taken by another" with scenarios {
  owners_steps: List<Step> = [
    :adopt(:relaxed), :adopt(:anxious), :fill(1, 3, 5, false), :set_crew(2, 4), :rename(:ann, 1),
  ]
  anns_steps: List<Step> = [
    :log_call(0, :warn),
    :take_offer(0),
    :log_call(0, :chase),
    :move(0, 3),
    :revise(0, Request { week: 3, days: 5, good_for: 2 }),
    :amend(0, Amendment { customer: 1, price: 4, phone: 2 }),
    :say_yes(0),
    :answer(0, :canceled),
  ]
  steps = owners_steps.flat_map(step => [(Person.ann, step), (Person.owner, step)])
    + anns_steps.flat_map(step => [(Person.bo, step), (Person.ann, step)])
    + [(Person.ann, Step.hand_over(0, :bo)), (:owner, :hand_over(0, :bo))]
    + [(Person.ann, Step.answer(0, :unanswered)), (:bo, :answer(0, :unanswered))]
  play(() => {
    expect play_in_both(steps) == List.filled_by(steps.size, i => i % 2 == 1)
  })
}

// Random steps seldom ask for the week that a job is already in.
test "a job only needs the room that other jobs leave, however it's sent to a week" with scenarios {
  wanted = Request { week: 2, days: each(2, 3, 4), good_for: 9 }
  var steps: List<Step> = [:quote(wanted)]
  if each(true, false) { steps.push(:say_yes(0)) }
  for week in 0..4 {
    again = Step.revise(0, Request { ..wanted, week, good_for: 10 + week })
    steps.append([:move(0, week), :move(0, week), again])
  }

  play(() => { _ = play_in_both(steps.map(step => (Person.ann, step))) })
}

// Random steps seldom get as far as a finished job. Pick 2 is Ann's, and is booked in week 1.
test "each change to a finished job is refused to its estimator, and taken by the owner"
    with scenarios {
  step = each(
    Step.revise(2, Request { week: 1, days: 4, good_for: 0 }),
    Step.amend(2, Amendment { customer: 1 }),
    Step.amend(2, Amendment { price: 1, phone: 1 }),
    Step.move(2, 2),
    Step.answer(2, :canceled),
    Step.answer(2, :unanswered),
  )
  harmless: List<Step> = [
    :let_pass(5),
    :let_pass(5),
    :let_pass(4),
    :move(2, 1),
    :amend(2, Amendment { phone: 2 }),
  ]
  steps = harmless.map(first => (Person.ann, first)) + [(Person.ann, step), (:owner, step)]
  play(() => {
    expect play_in_both(steps) == harmless.map(_ => true) + [false, true]
  })
}
