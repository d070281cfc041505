// Plays random steps on the real server and on a plain model of the brief, and compares the two.
import server/scenarios { TestClient, kill, start, wait }
import ../share/terms { Status, offer }
import ./account { signed_in }
import ./follow_ups
import ./main { play }
import ./outlook
import ./team { answering, changing, record, set_crew_days }

// The numbers are small, so that steps often compete for the same days.
type Pick = Int where 0 <= it <= 3
type WeekIndex = Int where 0 <= it <= 1
type Days = Int where 1 <= it <= 5

data Offer { week: WeekIndex, days: Days, good_for: Pick }

type Step =
  | quote(Offer)
  | revise(Pick, Offer)
  | say_yes(Pick)
  | answer(Pick, Status)
  | set_crew(WeekIndex, Days)
  | let_pass(Pick)
  | restart

// Dates are days of March, so week 0 is the 1st to the 7th.
data Job { id: Text, week: Int, days: Int, expires: Int, status: Status = :unanswered }
data Model { today: Int = 1, crew: [Int; 2] = [6, 6], jobs: List<Job> = [] }

fn Model.is_over(self, week: Int) -> Bool { @today > 7 * week + 7 }

fn Model.is_live(self, job: Job) -> Bool {
  job.status is :unanswered and job.expires >= @today and not @is_over(job.week)
}

fn Model.booked(self, week: Int) -> Int {
  @jobs.filter(job => job.week == week and job.status is :accepted).sum(job => job.days)
}

fn Model.is_overbooked(self) -> Bool { [0, 1].any(week => @booked(week) > @crew[week]) }
fn Model.fits(self, job: Job) -> Bool { @booked(job.week) + job.days <= @crew[job.week] }

// Each step is taken in the model whatever it breaks, and returns whether the server took it too.
// `is_allowed` says whether it should have, leaving aside whether there's room.
data Outcome { is_allowed: Bool, was_taken: Bool }

fn Model.quote(edit self, owner: TestClient, wanted: Offer) -> Outcome {
  expires = @today + wanted.good_for
  terms = offer("Abbot", wanted.days, week: 1 + 7 * wanted.week, expires: expires)
  id = record(owner, terms) catch _ { "" }
  @jobs.push(Job { id, week: wanted.week, days: wanted.days, expires })
  Outcome { is_allowed: not @is_over(wanted.week), was_taken: id != "" }
}

fn Model.revise(edit self, owner: TestClient, at: Int, wanted: Offer) -> Outcome {
  was = copy @jobs[at]
  expires = @today + wanted.good_for
  terms = offer("Abbot", wanted.days, week: 1 + 7 * wanted.week, expires: expires)
  @jobs[at] = Job { ..was, week: wanted.week, days: wanted.days, expires }
  Outcome {
    is_allowed: not @is_over(wanted.week) or (was.week == wanted.week and was.expires == expires),
    was_taken: owner.post_call(changing(owner, was.id, terms)).status() == 200,
  }
}

fn Model.answer(edit self, owner: TestClient, at: Int, status: Status) -> Outcome {
  was = copy @jobs[at]
  @jobs[at].status = status
  is_allowed = match status {
    :accepted => @is_live(was)
    :declined => was.status is :unanswered
    :canceled => was.status is :unanswered | :accepted
    :unanswered => was.status is not :unanswered
  }

  Outcome {
    is_allowed,
    was_taken: owner.post_call(answering(owner, was.id, status)).status() == 200,
  }
}

fn Model.take_step(edit self, owner: TestClient, step: Step) -> Outcome {
  newest = @jobs.size - 1
  match step {
    :quote(wanted) => return @quote(owner, wanted)
    :revise(pick, wanted) => return @revise(owner, newest - pick, wanted)
    :say_yes(pick) => return @answer(owner, newest - pick, :accepted)
    :answer(pick, status) => return @answer(owner, newest - pick, status)
    :set_crew(week, days) => {
      @crew[week] = 2 * (days - 1)
      was_refused = set_crew_days(owner, 1 + 7 * week, @crew[week]) fails _
      return Outcome { is_allowed: not @is_over(week), was_taken: not was_refused }
    }
    :let_pass(days) => if @today + days <= 14 {
      @today += days
      wait(days * 24h)
    }
    :restart => {
      kill()
      start([])
    }
  }

  Outcome { is_allowed: true, was_taken: true }
}

fn Model.compare(self, owner: TestClient) {
  live = @jobs.filter(job => @is_live(job))
  loads = owner.send(Server.outlook.loads())
  for i, week in [0, 1].filter(it => not @is_over(it)) {
    expect loads[i].crew_days == @crew[week] and loads[i].booked == @booked(week)
    expect loads[i].quoted == live.filter(job => job.week == week).sum(job => job.days)
  }

  calls = owner.send(Server.follow_ups.list())
  to_chase = live.filter(job => @fits(job) and 10 * @booked(job.week) < 7 * @crew[job.week])
  to_warn = live.filter(job => not @fits(job))
  expect calls.to_chase.map(call => call.quote.id).sorted() == to_chase.map(job => job.id)
  expect calls.to_warn.map(call => call.quote.id).sorted() == to_warn.map(job => job.id)
}

test "the server agrees with a plain model" (steps: List<Step>) with scenarios {
  set_time_limit(5m)
  play(() => {
    owner = signed_in("owner")
    var model = Model {}
    for week in [1, 8] { set_crew_days(owner, week, 6) }
    for days in 2..=5 {
      _ = model.quote(owner, Offer { week: days % 2, days, good_for: days - 2 })
    }

    // Every run ends by letting the days go by, so that its live quotes expire.
    for step in steps + List.filled(13, Step.let_pass(1)) {
      var next = copy model
      outcome = next.take_step(owner, step)
      expect outcome.was_taken == (outcome.is_allowed and not next.is_overbooked())
      if outcome.was_taken { model = next }
      model.compare(owner)
    }
  })
}
