// Whether a job's first week and days have been touched in its edit form.
import editing { Draft }
import ../../src/quotes { Entry }

pub type Days =
  | edited
  | untouched
  | followed  // They're untouched, and someone else has changed them and nothing more.

pub helper watching(draft: Draft<Entry>, saved: Entry) {
  // What was saved when the form last held no edits, or none if its days have been edited since.
  var began_from: Entry? = saved

  live has_saved_days = draft.terms.value()?.has_days_of(saved.terms)

  task note_beginning {
    restart on draft

    if draft.value() == saved { @began_from = saved }
    if @has_saved_days == false { @began_from = none }
  }

  pub live days: Days = if @began_from is some(was) and differs_only_in_days(saved, was) {
    :followed
  } else if @has_saved_days == true {
    :untouched
  } else {
    :edited
  }
}

fn differs_only_in_days(now: Entry, was: Entry) -> Bool {
  not now.terms.has_days_of(was.terms)
    and now.terms.with_days_of(was.terms) == was.terms
    and now.details == was.details
}
