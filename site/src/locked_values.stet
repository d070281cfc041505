// A week can end while its job's form is open. Locking a field doesn't take back what was typed in
// it, which would then get every save refused, so this puts back the saved values.
import editing { Draft }
import ../../share/stages { Lock }
import ../../share/terms { Terms }
import ../../src/quotes { Entry }

// This draws nothing.
pub view PutBackLocked(edit entry: Draft<Entry>, saved: Entry, lock: Lock) {
  match lock {
    :under_way(weeks_over) => {
      <PutBackEndedWeeks terms={edit @entry.terms} saved={saved.terms} count={weeks_over}/>
    }
    :finished => <PutBackTermsAndPrice entry={edit @entry} saved={saved}/>
    :open | :not_theirs => {}
  }
}

view PutBackEndedWeeks(edit terms: Draft<Terms>, saved: Terms, count: Int) {
  task put_back {
    restart on saved, count

    await let_draft_follow()
    @terms.week.set(saved.week)
    @terms.days.set(saved.days)
    for i, days in saved.later_days[..count - 1] {
      if i == @terms.later_days.size { _ = @terms.later_days.add() }
      @terms.later_days[i].set(days)
    }
  }
}

view PutBackTermsAndPrice(edit entry: Draft<Entry>, saved: Entry) {
  task put_back {
    restart on saved

    await let_draft_follow()
    @entry.terms.set(saved.terms)
    @entry.details.price.set(saved.details.price)
  }
}

// A draft takes in someone else's change just after the draw that shows it. A task that sets part
// of it has to wait for that, or what it sets counts as typed, and stands in place of their change.
fn let_draft_follow() { await sleep(0s) }
