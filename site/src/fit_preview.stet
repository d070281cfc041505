// What a job does to its week, so that an estimator knows before they promise anything.
import ../../share/load { Load }
import ../../src/quote_list { ListedQuote }
import ./load_bar { Legend, LoadBar }
import ./words

// `others` is the week's load without this job.
pub view FitPreview(others: Load, days: Int) {
  live load = Load { ..others, quoted: others.quoted + days }
  live free = others.free().with_noun("day is", "days are")

  <div class="stack fit" role="status">
    if others.crew_days is none {
      <p class="alert">
        "This week has no crew days yet, so the job can't be booked until it does."
      </p>
    } else if days > others.free() {
      <p class="alert danger">"It doesn't fit. It needs {words.days(days)}, and {@free} free."</p>
    } else if @load.excess() > 0 {
      <p class="alert warning">
        "It fits for now, but if everyone says yes the week is {words.days(@load.excess())} over."
      </p>
    } else {
      <p class="alert success">"It fits, even if everyone says yes."</p>
    }
    <LoadBar load={@load}/>
    <Legend/>
  </div>
}

// A week's load as it would be if this quote didn't exist.
pub fn without(load: Load, quote: ListedQuote) -> Load {
  if quote.terms.week != load.week { return load }
  match quote.standing {
    :live => Load { ..load, quoted: load.quoted - quote.terms.days }
    :booked => Load { ..load, booked: load.booked - quote.terms.days }
    else => load
  }
}
