// The first screen, which shows how full the coming weeks are and could become.
import icons { Icon }
import locale
import ../../share/load { Load }
import ../../share/weeks
import ../../src/account
import ../../src/follow_ups
import ../../src/office { Office }
import ../../src/outlook
import ../../src/worth { Tally, Worth }
import ./badges { BadgeKey, WeekBadges }
import ./calls_due { CallsDue }
import ./layout { Shell }
import ./load_bar
import ./load_bar { Legend, LoadBar }
import ./words
import ./worth_figures

const weeks_shown = 13

// The year ahead is shown a quarter at a time.
view OutlookScreen(edit quarter: Int = 1) at "/" in Shell {
  live me = await Server.account.me()
  live current = await Server.office.current()
  live loads = await Server.outlook.loads()
  live worths = await Server.worth.upcoming()
  live calls = await Server.follow_ups.list()
  live page = @quarter.clamp(1, weeks.horizon / weeks_shown)
  live shown: List<Load> = @loads[(@page - 1) * weeks_shown..@page * weeks_shown]
  live shown_worths = @worths.filter(worth => @shown.any(load => load.week == worth.week))
  live scale = load_bar.scale_for(@shown)

  <title>"Outlook"</title>
  <header>
    <hgroup><h1>"Outlook"</h1><p>{locale.date(@current.today, :full)}</p></hgroup>
    <a class="button primary" href="/quotes/new"><Icon name={icons.plus}/>"New quote"</a>
  </header>
  if @loads.all(load => load.crew_days is none) { <FirstSteps is_owner={@me.is_owner}/> }
  <Totals loads={@shown} worths={@shown_worths} current={@current}/>
  if @shown_worths.any(worth_figures.leaves_out_colleagues) {
    <p class="muted">{worth_figures.only_yours}</p>
  }
  <div class="outlook">
    <div class="card stack">
      <div class="row">
        <h2>
          "{words.day(@shown[0].week)} to {words.day(weeks.last_day(@shown[weeks_shown - 1].week))}"
        </h2>
        <button
          class="ghost icon end"
          aria-label="Earlier weeks"
          disabled={@page == 1}
          on.click={@quarter = @page - 1}
        >
          <Icon name={icons.chevron_left}/>
        </button>
        <button
          class="ghost icon"
          aria-label="Later weeks"
          disabled={@page * weeks_shown == weeks.horizon}
          on.click={@quarter = @page + 1}
        >
          <Icon name={icons.chevron_right}/>
        </button>
      </div>
      <Legend/>
      <div>
        for load in @shown {
          <WeekRow
            load={load}
            worth={@shown_worths.first_where(worth => worth.week == load.week)}
            scale={@scale}
            current={@current}
          />
        }
      </div>
      <BadgeKey settings={@current.settings}/>
    </div>
    <CallsDue found={@calls}/>
  </div>
}

view FirstSteps(is_owner: Bool) {
  <div class="alert primary">
    if is_owner {
      <p>
        "To get started, "
        <a href="/settings">"choose your time zone"</a> ", "
        <a href="/crew">"enter your crew days"</a>
        " and "
        <a href="/people">"invite your estimators"</a> "."
      </p>
    } else {
      <p>"You can record quotes, but none can be booked until the owner enters the crew days."</p>
    }
  </div>
}

view Totals(loads: [Load], worths: [Worth], current: Office) {
  live overpromised = loads.count(load => load.excess() > 0)
  live dangerous = loads.count(load => load.pressure(current.settings) is :dangerous)
  live thin = loads.count(load => load.is_thin(current.settings))
  live booked = worths.map(worth => worth.booked)
  live possible = @booked + worths.map(worth => worth.quoted)

  <dl class="stats">
    <div>
      <dt>"Booked"</dt>
      <dd>{words.days(loads.sum(load => load.booked))}</dd>
      <dd>"of {loads.sum(load => load.crew_days else 0)} in these {loads.size} weeks"</dd>
      <TotalWorth tallies={@booked} currency={current.settings.currency}/>
    </div>
    <div>
      <dt>"Still free"</dt>
      <dd>{words.days(loads.sum(load => load.free()))}</dd>
      <dd>{@thin.with_noun("week is thin", "weeks are thin")}</dd>
    </div>
    <div>
      <dt>"If everyone says yes"</dt>
      <dd>{words.days(loads.sum(load => load.possible()))}</dd>
      <dd>"{loads.sum(load => load.quoted)} of them in live quotes"</dd>
      <TotalWorth tallies={@possible} currency={current.settings.currency}/>
    </div>
    <div>
      <dt>"Overpromised"</dt>
      <dd>{@overpromised.with_noun("week", "weeks")}</dd>
      <dd class.danger={@dangerous > 0}>"{@dangerous} dangerously"</dd>
    </div>
  </dl>
}

view TotalWorth(tallies: [Tally], currency: Str) {
  if worth_figures.total(tallies, currency) is some(total) { <dd class="worth">{total}</dd> }
}

view WeekRow(load: Load, worth: Worth?, scale: Int, current: Office) {
  <a class="week-row" href="/weeks/{load.week}">
    <strong>
      if load.week <= current.today { "This week" } else { "{words.day(load.week)}" }
    </strong>
    <small class="muted figures">{words.figures(load)}</small>
    if worth is some(known)
        and worth_figures.week_figures(known, current.settings.currency) is some(figures) {
      <small class="worth">{figures}</small>
    }
    <div class="drawing"><LoadBar load={load} scale={scale}/></div>
    <span class="verdict"><WeekBadges load={load} settings={current.settings}/></span>
  </a>
}
