// Where a quote stands, and the buttons that log its answer.
import calls
import icons { Icon }
import locale
import time { Date }
import widgets/dialog
import ../../share/load { Load }
import ../../share/needs
import ../../share/offers
import ../../share/terms { Status }
import ../../src/answers
import ../../src/quote_list { ListedQuote }
import ./ended_weeks
import ./fit_preview { FitPreview }
import ./words

pub view AnswerPanel(quote: ListedQuote, loads: [Load], today: Date) {
  live wanted = needs.of_job(loads, quote.terms)

  <div class="card stack answer">
    <h2>"Their answer"</h2>
    <p class="standing">{summary(quote)}</p>
    if quote.standing is :live {
      <FitPreview
        shares={quote.terms.shares()}
        others={loads.map(week => fit_preview.without(week, quote))}
        today={today}
      />
      if @wanted.any(need => need.is_short()) {
        <strong class="advice">
          {words.offer(quote.terms, offers.best(loads, quote.terms, today))}
        </strong>
      }
    }
    if words.lock_notice(quote) is some(notice) {
      <p class="muted">{notice}</p>
    } else {
      <AnswerButtons quote={quote} fits={@wanted.all(need => need.fits())}/>
    }
  </div>
}

fn summary(quote: ListedQuote) -> Text {
  deadline = locale.date(quote.terms.deadline())
  match quote.standing {
    :live => "No answer yet. They have until the end of {deadline}."
    :expired => "No answer came by {deadline}, so this no longer counts toward its {if quote.terms.span() == 1 { "week" } else { "weeks" }}."
    :booked => "They said yes, which booked {words.days(quote.terms.total())}."
    :declined => "They said no."
    :canceled => "This was canceled, and holds no crew days."
  }
}

view AnswerButtons(quote: ListedQuote, fits: Bool) {
  live decision = calls.deciding_on(quote.version)

  fn answer(status: Status) { await Server.answers.log(@decision.seen, status) }

  fn give_up_booking(status: Status) {
    detail =
      ended_weeks.warning(quote, kept: none) else "Once they're free, another job can take them."
    question = "Free the days booked for {quote.terms.customer}?"
    if await dialog.confirm(
      question,
      detail: detail,
      accept: "Free the days",
      decline: "Keep the booking",
      is_destructive: true,
    ) {
      await answer(status)
    }
  }

  <div class="row">
    match quote.standing {
      :live | :expired => {
        if quote.standing is :live and fits {
          <button class="primary" on.click={await answer(:accepted)}>
            <Icon name={icons.check}/>"They said yes"
          </button>
        } else {
          <a class="button primary" href="/quotes/{quote.id}/edit">
            if quote.standing is :expired { "Renew" } else { "Find another week" }
          </a>
        }
        <button on.click={await answer(:declined)}><Icon name={icons.x}/>"They said no"</button>
        <button class="ghost end" on.click={await answer(:canceled)}>"Cancel quote"</button>
      }
      :booked => {
        <button on.click={await give_up_booking(:unanswered)}>"Reopen"</button>
        <button class="ghost end" on.click={await give_up_booking(:canceled)}>"Cancel job"</button>
      }
      :declined | :canceled => <button on.click={await answer(:unanswered)}>"Reopen"</button>
    }
  </div>
}
