// What a job does to its weeks, so that an estimator knows before they promise anything.
import time { Date }
import ../../share/load { Load }
import ../../share/terms { Share }
import ../../src/quote_list { ListedQuote }
import ./load_bar { Legend, LoadBar }
import ./words

// `others` are the outlook's loads without this job.
pub view FitPreview(shares: [Share], others: [Load], today: Date) {
  <div class="stack fit" role="status">
    for share in shares {
      name: Text = if shares.size > 1 { "{words.day(share.week)}: " } else { "" }
      if others.first_where(load => load.week == share.week) is some(load) {
        <div class="stack week-fit"><WeekFit name={name} others={load} days={share.days}/></div>
      } else if share.week < today {
        <p class="alert">"{name}This week has ended."</p>
      } else {
        <p class="alert danger">"{name}This week is beyond the year ahead."</p>
      }
    }
    if shares.any(share => others.any(load => load.week == share.week)) { <Legend/> }
  </div>
}

view WeekFit(name: Str, others: Load, days: Int) {
  live load = Load { ..others, quoted: others.quoted + days }
  live free = others.free().with_noun("day is", "days are")

  if others.crew_days is none {
    <p class="alert">
      "{name}This week has no crew days yet, so the job can't be booked until it does."
    </p>
  } else if days > others.free() {
    <p class="alert danger">
      "{name}It doesn't fit. It needs {words.days(days)}, and {@free} free."
    </p>
  } else if @load.excess() > 0 {
    <p class="alert warning">
      "{name}It fits for now, but if everyone says yes the week is {words.days(@load.excess())} over."
    </p>
  } else {
    <p class="alert success">"{name}It fits, even if everyone says yes."</p>
  }
  <LoadBar load={@load}/>
}

// A week's load as it would be if this quote didn't exist.
pub fn without(load: Load, quote: ListedQuote) -> Load {
  days = quote.terms.days_in(load.week)
  match quote.standing {
    :live => Load { ..load, quoted: load.quoted - days }
    :booked => Load { ..load, booked: load.booked - days }
    else => load
  }
}
