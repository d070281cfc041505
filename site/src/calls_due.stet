// The first few calls that are still to be made, for the outlook's side.
import ../../share/needs { Need }
import ../../share/reminders { Purpose }
import ../../src/follow_ups { FollowUp, FollowUps }
import ./words

const most_shown = 5

pub view CallsDue(found: FollowUps) {
  <aside class="stack">
    <CallList
      title="To warn"
      tone="danger"
      purpose={:warn}
      calls={found.to_warn}
      empty="Nobody is waiting to be warned."
    />
    <CallList
      title="To chase"
      tone="primary"
      purpose={:chase}
      calls={found.to_chase}
      empty="Nobody needs chasing today."
    />
  </aside>
}

view CallList(title: Str, tone: Literal, purpose: Purpose, calls: [FollowUp], empty: Str) {
  live due = calls.filter(call => not call.is_done)

  <div class="card stack calls-due">
    <div class="row">
      <h2>{title}</h2>
      if not @due.is_empty() { <span class="badge {tone}">"{@due.size}"</span> }
      if not calls.is_empty() { <a class="end" href="/calls?whose=everyone">"See all"</a> }
    </div>
    if @due.is_empty() {
      <p class="muted">{empty}</p>
    } else {
      <ul class="list">
        for call in @due[..min(most_shown, @due.size)] key call.quote.id {
          <li>
            <div>
              <a href="/quotes/{call.quote.id}">{call.quote.terms.customer}</a>
              <small>"{summary(call, purpose)} · {call.quote.estimator}"</small>
            </div>
          </li>
        }
      </ul>
    }
  </div>
}

fn summary(call: FollowUp, purpose: Purpose) -> Text {
  terms = call.quote.terms
  if purpose is :chase and terms.span() > 1 {
    return "{words.days(terms.total())} from {words.day(terms.week)}"
  }

  call.needs.map(in_brief).join("; ")
}

fn in_brief(need: Need) -> Text {
  "{words.day(need.load.week)} · needs {need.days}, {need.load.free()} free"
}
