// Whom a customer's yes would leave no room for.
import bitset { BitSet }
import time { Date }
import server/backend { User }
import ../share/load { Load }
import ../share/needs
import ../share/rivals { Rivals, most_names }
import ../share/terms { Share, Terms }
import ../share/weeks { Week }
import ./access
import ./state { Quote, State }

// The live quotes that fit, each known by its rank, biggest total first. Joining sets of ranks
// counts a rival once, and saves comparing every pair of quotes.
pub type Contest {
  customers: List<Text> = [],      // by rank
  ranks: Map<Text, Size> = Map(),  // by quote id
  squeezed_by: Map<Share, BitSet> = Map(),
}

pub fn Contest.new(db: State, user: User, today: Date, loads: [Load]) -> Contest {
  var contest = Contest {}, by_week = Map<Week, List<(Size, Share)>>()
  for rank, (id, quote) in contenders(db, user, today, loads) {
    contest.customers.push(quote.terms.customer)
    contest.ranks[id] = rank
    for share in quote.terms.shares() { by_week.get_or_insert(share.week, []).push((rank, share)) }
  }

  for week, entries in by_week {
    week_load = load.of_week(loads, week)
    for (_, share) in entries {
      if contest.squeezed_by.has(share) { continue }
      edit squeezed = contest.squeezed_by.get_or_insert(share, BitSet())
      for (rank, other) in entries {
        if week_load.squeezes_out(share.days, other.days) { squeezed.add(rank) }
      }
    }
  }

  contest
}

fn contenders(db: State, user: User, today: Date, loads: [Load]) -> List<(Text, Quote)> {
  var found = List<(Text, Quote)>()
  for week_load in loads {
    for (id, quote) in take access.quotes_in(db, user, week_load.week) {
      if quote.terms.week != week_load.week or quote.standing(today) is not :live { continue }
      if needs.of_job(loads, quote.terms).all(need => need.fits()) { found.push((id, quote)) }
    }
  }

  found.sort_by(((_, quote)) => (-quote.terms.total(), quote.terms.week, quote.terms.deadline()))
  found
}

pub fn Contest.rivals_of(self, id: Str, job: Terms) -> Rivals {
  var squeezed = BitSet()
  for share in job.shares() {
    squeezed.add_all(@squeezed_by.get(share) else panic("a quote that's chased is live, and fits"))
  }

  squeezed.remove(@ranks.get(id) else panic("a quote that's chased is live, and fits"))
  var names = List<Text>()
  for rank in squeezed.iter() {
    if names.size >= most_names { break }
    names.push(@customers[rank])
  }

  Rivals { count: squeezed.count(), names }
}
