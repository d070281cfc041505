// A card for each call, with what to say and how to reach the customer.
import icons { Icon }
import locale
import ../../share/details { Details }
import ../../share/reminders { Purpose }
import ../../share/rivals { Rivals }
import ../../src/follow_ups { FollowUp }
import ../../src/office { Office }
import ./call_buttons { CallButtons }
import ./phone_link { PhoneLink }
import ./words

pub view WarningCard(call: FollowUp, current: Office, on.log) {
  <CallCard call={call} current={current} purpose={:warn} on.log={on.log()}>
    <p class="advice">{words.offer(call.quote.terms, call.offer)}</p>
  </CallCard>
}

pub view ChaseCard(call: FollowUp, current: Office, on.log) {
  <CallCard call={call} current={current} purpose={:chase} on.log={on.log()}>
    if call.squeezes_out.count > 0 {
      <p class="advice">"A yes would leave no room for {in_words(call.squeezes_out)}."</p>
    }
  </CallCard>
}

fn in_words(rivals: Rivals) -> Text {
  var parts: List<Text> = copy rivals.names
  unnamed = rivals.count - parts.size
  if unnamed > 0 { parts.push(unnamed.with_noun("other", "others")) }
  locale.list(parts, :disjunction)
}

view CallCard(call: FollowUp, current: Office, purpose: Purpose, children: view(), on.log) {
  live terms = call.quote.terms

  <div class="card call {purpose.name}" class.done={call.is_done}>
    <div class="heading">
      <div>
        <h3><a href="/quotes/{call.quote.id}">{@terms.customer}</a></h3>
        <small class="muted">"{@terms.job} · {call.quote.estimator}"</small>
      </div>
      <div class="terms">
        if words.price(call.quote, current.settings.currency) is some(price) {
          <strong>{price}</strong>
        }
        <small class="muted subline">{words.expiry(@terms, current.today)}</small>
      </div>
    </div>
    <div>
      if @terms.span() > 1 { <p class="muted pattern">{words.work(@terms)}</p> }
      for need in call.needs key need.load.week {
        <p class="need">
          "Needs {words.days(need.days)}, and "
          <a href="/weeks/{need.load.week}">"the week of {words.day(need.load.week)}"</a>
          " has {need.load.free()} free."
        </p>
      }
      children()
    </div>
    if call.quote.reminder is some(reminder) {
      <p class="status" class.success={call.is_done}>
        "{reminder.purpose.done} {locale.relative_date(reminder.day, current.today)}"
      </p>
    }
    if call.quote.details is some(details) {
      <ContactLinks details={details}/>
      <CallButtons quote={call.quote} offer={call.offer} on.log={on.log()}/>
    }
  </div>
}

view ContactLinks(details: Details) {
  if details.phone.is_blank() and details.email is none { return }
  <div class="row contact">
    if not details.phone.is_blank() {
      <PhoneLink phone={details.phone}><Icon name={icons.phone}/>{details.phone}</PhoneLink>
    }
    if details.email is some(address) {
      <a href="mailto:{address}"><Icon name={icons.mail}/>"{address}"</a>
    }
  </div>
}
