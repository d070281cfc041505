// What the server saves. rules.stet has the rules that every change has to pass.
part rule_checks
part rules
part rules_spec

import time { Date }
import tzdata
import server/members
import server/private_rows { Private }
import server/saved_state
import server/store
import ../share/company { Settings }
import ../share/details { Details, Note, Price }
import ../share/happenings { Happening }
import ../share/load { CrewDays }
import ../share/reminders { Reminder }
import ../share/stages { Stage }
import ../share/terms { Standing, Status, Terms }
import ../share/weeks { Week }
import ./roles { Role }

// A form shows the message that follows each `where`.
pub type UserName = Text
  where not it.is_blank() and it.char_count() <= 100, "Enter a name of up to 100 characters."

// A week's crew days, and how many of them are taken.
pub data Capacity { crew_days: CrewDays, booked: Int } where 0 <= booked <= crew_days

// The part of a quote that the whole team may see. `revision` goes up whenever its terms or its
// status change, so that an answer can't be logged from a screen that's out of date.
pub data Quote {
  estimator_id: Text,
  terms: Terms,
  status: Status = :unanswered,
  revision: Int = 1,
  reminder: Reminder? = none,
} where not estimator_id.is_empty()

pub fn Quote.standing(self, today: Date) -> Standing { @terms.standing(@status, today) }

pub fn Quote.booked_in(self, week: Week) -> Int {
  if @status is :accepted { @terms.days_in(week) } else { 0 }
}

// How many weeks of a booked job's run have ended, counting its pauses.
pub fn Quote.weeks_over(self, today: Date) -> Int {
  claim every offset in 0..@terms.span() {
    (offset < result)
      == (@status is :accepted and time.days_between(@terms.week, today) >= 7 * offset + 7)
  }

  if @status is not :accepted { return 0 }
  (time.days_between(@terms.week, today) / 7).clamp(0, @terms.span())
}

pub fn Quote.is_finished(self, today: Date) -> Bool {
  claim result
    == (@status is :accepted
      and time.days_between(@terms.week, today) >= 7 + 7 * @terms.later_days.size)

  @weeks_over(today) == @terms.span()
}

pub fn Quote.stage(self, today: Date) -> Stage {
  claim result.weeks_over() == @weeks_over(today)
  claim (result is :not_begun) == (@weeks_over(today) == 0)
  claim (result is :finished(_)) == @is_finished(today)

  count = @weeks_over(today)
  if count == 0 { return :not_begun }
  if @is_finished(today) { :finished(count) } else { :under_way(count) }
}

pub data QuoteIndexes { week: store.Index<Week> }

pub QuoteIndexes is store.Indexes<Text, Quote> {
  fn add_keys(edit self, _id: Text, quote: Quote) {
    claim every week: Week {
      @week.has(week) == ((old @week).has(week) or quote.terms.days_in(week) > 0)
    }

    shares = quote.terms.shares()
    for done, share in shares {
      invariant every week: Week {
        @week.has(week) == ((old @week).has(week) or shares[..done].any(it => it.week == week))
      }

      @week.add(share.week)
    }
  }
}

pub data Event { at: Moment, author_id: Text, what: Happening, note: Note }

pub type State {
  // By user id. Show these to others, and not email addresses.
  pub names: store.Table<Text, UserName> = store.Table(),
  pub settings: Settings = Settings {},
  pub capacities: store.Table<Week, Capacity> = store.Table(),
  pub quotes: store.Table<Text, Quote, store.InMemory, QuoteIndexes> = store.Table(),
  pub details: store.Table<Text, Private<Details>> = store.Table(),  // by quote id
  // By the quote's id, and then in the order that they happened.
  pub history: store.Table<(Text, Text), Private<Event>> = store.Table(),
  // Who last sent each invitation that hasn't been accepted, by the id of whom it's for. Those from
  // before senders were saved aren't here.
  pub senders: store.Table<Text, Text> = store.Table(),
}

pub State is store.Tables

// The date where the company is.
pub fn State.today(self, now: Moment) -> Date {
  zone = tzdata.load(@settings.time_zone) else panic("only a known time zone is ever saved")
  zone.to_local(now).date
}

pub const database = saved_state.Database<State>.new()

// Users sign in with an email address that they've shown is theirs. Their session is in a cookie.
pub const store_options: saved_state.Options = saved_state.Options {
  members: members.Options {
    token_transport: :cookie,
    names: :confirmed_emails,
    // So that an owner who leaves can be removed by another.
    top_role: Role.owner.rank(),
  },
}
