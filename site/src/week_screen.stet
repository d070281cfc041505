// One week, with a tick for each live quote to try out who might say yes.
import icons { Icon }
import locale
import ../../share/load { Load }
import ../../share/needs { advice }
import ../../share/parts
import ../../share/weeks
import ../../share/weeks { Week }
import ../../src/office { Office }
import ../../src/outlook
import ../../src/quote_list { ListedQuote }
import ../../src/worth { Worth }
import ./badges { AdviceBadge, StandingBadge, WeekBadges }
import ./layout { Shell }
import ./load_bar
import ./load_bar { Legend, LoadBar }
import ./words
import ./worth_figures

view WeekScreen(week: Week) at "/weeks/{week}" in Shell {
  live current = await Server.office.current()
  live plan = await Server.outlook.plan(week)
  live loads = await Server.outlook.loads()
  var left_out = Set<Text>()
  live waiting = @plan.quotes.filter(quote => quote.standing is :live)
  live ticked = @waiting.filter(quote => not @left_out.has(quote.id))
  live imagined = Load { ..@plan.load, quoted: @ticked.sum(quote => quote.terms.days_in(week)) }

  <title>"Week of {words.day(week)}"</title>
  <WeekHeader load={@plan.load} worth={@plan.worth} current={@current}/>
  <div class="card stack">
    <h2 class="outcome">"{premise(@ticked.size, @waiting.size)} {outcome(@imagined)}"</h2>
    <ImaginedWorth worth={@plan.worth} ticked={@ticked} currency={@current.settings.currency}/>
    <LoadBar load={@imagined} scale={load_bar.length(@plan.load)}/>
    <Legend/>
  </div>
  <div class="columns">
    <div class="card stack wide waiting">
      <hgroup>
        <h2>"Waiting for an answer"</h2>
        <p>
          if @waiting.is_empty() {
            "There are no live quotes."
          } else {
            "Untick a customer to see the week without them. Nothing is saved."
          }
        </p>
      </hgroup>
      <ul class="list">
        for quote in @waiting {
          <li>
            <input
              type="checkbox"
              aria-label="{quote.terms.customer} says yes"
              checked={not @left_out.has(quote.id)}
              on.change={
                if checked { @left_out.swap_remove(quote.id) } else { @left_out.add(quote.id) }
              }
            />
            <QuoteLine quote={quote} week={week}>
              <AdviceBadge
                advice={advice(
                  needs.of_job(@loads, quote.terms),
                  quote.standing,
                  @current.settings,
                )}
              />
              <small class="muted wide-only">{words.expiry(quote.terms, @current.today)}</small>
            </QuoteLine>
          </li>
        }
      </ul>
    </div>
    <SettledQuotes quotes={@plan.quotes} week={week}/>
  </div>
}

fn premise(ticked: Int, waiting: Int) -> Text {
  if waiting == 0 { return "As things stand," }
  if ticked == waiting { return "If everyone says yes," }
  match ticked {
    0 => "If nobody says yes,"
    1 => "If just this one says yes,"
    else => "If these {ticked} say yes,"
  }
}

fn outcome(load: Load) -> Text {
  need = "the week needs {words.days(load.possible())}"
  crew_days = load.crew_days else return "{need}."
  if load.excess() > 0 { return "{need}. That's {load.excess()} too many." }
  "{need}, with {crew_days - load.possible()} to spare."
}

// This stays when the ticks leave nothing, so that the boxes below it don't move.
view ImaginedWorth(worth: Worth, ticked: [ListedQuote], currency: Str) {
  live ticked_parts = ticked.filter_map(quote => {
    i128(parts.in_week(quote.terms, try quote.details?.price, worth.week))
  })

  live total = worth_figures.amount(worth.booked.cents + @ticked_parts.sum(), currency)

  if worth.booked.priced + worth.quoted.priced > 0 {
    <p class="worth">
      if worth_figures.leaves_out_colleagues(worth) { "Your jobs in it are" } else { "The week is" }
      " then worth {@total}."
    </p>
  }
}

view WeekHeader(load: Load, worth: Worth, current: Office) {
  live is_upcoming = weeks.is_upcoming(load.week, current.today)

  <header>
    <hgroup>
      <div class="row">
        <h1>"Week of {locale.date(load.week)}"</h1>
        if @is_upcoming { <WeekBadges load={load} settings={current.settings}/> }
      </div>
      <p>{words.figures(load)}</p>
      if worth_figures.week_figures(worth, current.settings.currency) is some(figures) {
        <p class="worth">{figures}</p>
      }
      if worth_figures.unpriced_remark(worth) is some(remark) { <p class="unpriced">{remark}</p> }
      if worth_figures.leaves_out_colleagues(worth) { <p>{worth_figures.only_yours}</p> }
    </hgroup>
    <div class="row">
      if load.week.plus_days(-7) is some(earlier) {
        <a class="button ghost icon" aria-label="Previous week" href="/weeks/{earlier}">
          <Icon name={icons.chevron_left}/>
        </a>
      }
      if load.week.plus_days(7) is some(later) {
        <a class="button ghost icon" aria-label="Next week" href="/weeks/{later}">
          <Icon name={icons.chevron_right}/>
        </a>
      }
    </div>
    if @is_upcoming {
      <a class="button primary" href="/quotes/new?week={load.week}">
        <Icon name={icons.plus}/>"New quote"
      </a>
    }
  </header>
}

view SettledQuotes(quotes: [ListedQuote], week: Week) {
  live booked = quotes.filter(quote => quote.standing is :booked)
  live lost = quotes.filter(quote => quote.standing is :expired | :declined | :canceled)

  <div class="stack">
    <div class="card stack jobs">
      <h2>"Booked"</h2>
      if @booked.is_empty() {
        <p class="muted">"Nothing is booked."</p>
      } else {
        <ul class="list">
          for quote in @booked { <li><QuoteLine quote={quote} week={week}/></li> }
        </ul>
      }
    </div>
    if not @lost.is_empty() {
      <div class="card stack lost">
        <h2>"Not counted"</h2>
        <ul class="list">
          for quote in @lost {
            <li>
              <QuoteLine quote={quote} week={week}>
                <StandingBadge standing={quote.standing}/>
              </QuoteLine>
            </li>
          }
        </ul>
      </div>
    }
  </div>
}

view QuoteLine(quote: ListedQuote, week: Week, children: view()) {
  <div>
    <a href="/quotes/{quote.id}">{quote.terms.customer}</a>
    <small>"{quote.terms.job} · {quote.estimator}"</small>
  </div>
  children()
  <strong class="day-count">
    if quote.terms.span() > 1 { "{quote.terms.days_in(week)} of " }
    {words.days(quote.terms.total())}
  </strong>
}
