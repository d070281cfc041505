// One quote, with its answer and its history.
import icons { Icon }
import locale
import widgets/menus
import ../../share/details { Details }
import ../../src/account
import ../../src/history
import ../../src/office
import ../../src/outlook
import ../../src/people
import ../../src/quote_list { ListedQuote }
import ../../src/quotes
import ./answer_panel { AnswerPanel }
import ./badges { StandingBadge }
import ./history_list { HistoryList, NoteForm }
import ./layout { Shell }
import ./phone_link { PhoneLink }
import ./words

view QuoteScreen(id: Text) at "/quotes/{id}" in Shell {
  live me = await Server.account.me()
  live current = await Server.office.current()
  live quote = await Server.quote_list.one(id)
  live loads = await Server.outlook.loads()
  live lines = await Server.history.of_quote(id)

  <title>{@quote.terms.customer}</title>
  <header>
    <hgroup>
      <div class="row">
        <h1>{@quote.terms.customer}</h1><StandingBadge standing={@quote.standing}/>
      </div>
      <p>{@quote.terms.job}</p>
    </hgroup>
    if @me.is_owner { <HandOverMenu id={id}/> }
    if @quote.details is not none {
      <a class="button" href="/quotes/{id}/edit"><Icon name={icons.pencil}/>"Edit"</a>
    }
  </header>
  <div class="columns">
    <div class="stack wide">
      <AnswerPanel quote={@quote} loads={@loads} today={@current.today}/>
      if not @lines.is_empty() {
        <div class="card stack">
          <h2>"History"</h2><NoteForm quote_id={id}/>
          <HistoryList lines={@lines} currency={@current.settings.currency}/>
        </div>
      }
    </div>
    <Facts quote={@quote} currency={@current.settings.currency}/>
  </div>
}

view HandOverMenu(id: Str) {
  <menus.Menu>
    view label() { <Icon name={icons.user_round}/> "Hand to" }
    <HandOverChoices id={id}/>
  </menus.Menu>
}

// This is a view of its own, so that the people are only fetched while the menu is open.
view HandOverChoices(id: Str) {
  live everyone = Server.people.list()

  for person in (@everyone else []) if not person.is_invited and not person.is_disabled {
    <menus.MenuItem on.click={await Server.quotes.hand_over(id, person.id)}>
      {person.name}
    </menus.MenuItem>
  }
}

view Facts(quote: ListedQuote, currency: Str) {
  <dl class="card facts">
    <Fact label={if quote.terms.span() == 1 { "Week" } else { "Weeks" }}>
      for share in quote.terms.shares() {
        <div class="share">
          <a href="/weeks/{share.week}">{words.week_span(share.week)}</a>
          if quote.terms.span() > 1 { ": {words.days(share.days)}" }
        </div>
      }
    </Fact>
    <Fact label="Crew days">"{quote.terms.total()}"</Fact>
    <Fact label="Good through">{locale.date(quote.terms.deadline())}</Fact>
    <Fact label="Estimator">{quote.estimator}</Fact>
    if words.price(quote, currency) is some(price) { <Fact label="Price">{price}</Fact> }
    if quote.details is some(details) { <ContactFacts details={details}/> }
  </dl>
}

view ContactFacts(details: Details) {
  if not details.phone.is_blank() {
    <Fact label="Phone"><PhoneLink phone={details.phone}>{details.phone}</PhoneLink></Fact>
  }
  if details.email is some(address) {
    <Fact label="Email"><a href="mailto:{address}">"{address}"</a></Fact>
  }
  if not details.notes.is_blank() {
    <Fact label="Notes"><p class="note">{details.notes}</p></Fact>
  }
}

view Fact(label: Str, children: view()) { <div><dt>{label}</dt><dd>children()</dd></div> }
