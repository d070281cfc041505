// The part of a quote's form that says when the job is, and how each of its weeks fits.
import editing { Draft }
import icons { Icon }
import time { Date }
import ../../share/load { Load }
import ../../share/terms { JobDays, Share, Terms, most_weeks }
import ../../share/weeks
import ../../share/weeks { Week }
import ../../src/quote_list { ListedQuote }
import ./fit_preview { FitPreview }
import ./layout { Field }
import ./words

// `loads` leaves out `saved`, which is the quote that's being edited.
pub view ScheduleFields(
  edit terms: Draft<Terms>,
  loads: [Load],
  today: Date,
  saved: read ListedQuote?,
) {
  live locked = if saved?.lock is some(:under_way(weeks_over)) { weeks_over } else { 0 }
  live past_choices = saved_starts(saved).filter(week => loads.all(load => load.week != week))

  // The address can suggest any week at all, so this is none unless it's one of the choices.
  live start =
    (@past_choices + loads.map(load => load.week)).first_where(week => week == @terms.week.value())

  <WeekField week={edit @terms.week} past={@past_choices} loads={loads} disabled={@locked > 0}/>
  <div class="field-row">
    <Field
      label={if @terms.later_days.is_empty() { "Crew days needed" } else { label(@start, 0) }}
      inputmode="numeric"
      value={edit @terms.days}
      disabled={@locked > 0}
      required
    />
    for i, _ in @terms.later_days key i {
      <Field
        label={label(@start, i + 1)}
        inputmode="numeric"
        value={edit @terms.later_days[i]}
        disabled={i + 1 < @locked}
        required
      />
    }
    <Field label="Good through" type="date" value={edit @terms.expires} required/>
  </div>
  <WeekButtons terms={edit @terms} saved={saved?.terms} locked={@locked}/>
  if @start is some(week) and @terms.days.value() is not none {
    <FitPreview shares={typed_shares(@terms, week)} others={loads} today={today}/>
  }
}

fn label(start: Week?, offset: Int) -> Text {
  first = start else return "Days, week {offset + 1}"
  "Days, {words.day(weeks.after(first, offset))}"
}

// A week that's still blank, or mistyped, counts as 0 here. The form can't be sent like that.
fn typed_days(terms: Draft<Terms>) -> List<Int> {
  var typed: List<Int> = [Int(terms.days.value() else 0)]
  for days in terms.later_days { typed.push(days.value() else 0) }
  typed
}

fn typed_shares(terms: Draft<Terms>, start: Week) -> List<Share> {
  var shares = List<Share>()
  for offset, typed in typed_days(terms) {
    if JobDays.of(typed) is some(days) {
      shares.push(Share { week: weeks.after(start, offset), days })
    }
  }

  shares
}

// An ended pause can be dropped or put back, though it can't be typed in.
view WeekButtons(edit terms: Draft<Terms>, saved: read Terms?, locked: Int) {
  live span = 1 + @terms.later_days.size

  fn add_week() {
    is_ended_pause = @span < locked
    edit added = @terms.later_days.add()
    if is_ended_pause { added.set(0) }
  }

  if @span > 1 {
    <p>
      <strong class="total">"{words.days(typed_days(@terms).sum())} in all"</strong>
      <small class="muted subline">"Enter 0 for a middle week in which the job pauses."</small>
    </p>
  }
  <div class="field">
    <div class="row" form-part={edit @terms.later_days}>
      <button type="button" class="small" disabled={@span >= most_weeks} on.click={add_week()}>
        <Icon name={icons.plus}/>"Add a week"
      </button>
      if @span > 1 {
        <button
          type="button"
          class="small ghost"
          disabled={@span <= locked and saved?.days_at(@span - 1) != 0}
          on.click={_ = @terms.later_days.pop()}
        >
          "Drop the last week"
        </button>
      }
    </div>
  </div>
}

// An old quote's first week is still offered, so that the rest of it can be corrected. A booked job
// can also start in any other week that it has.
fn saved_starts(saved: read ListedQuote?) -> List<Week> {
  quote = saved else return []
  if quote.standing is :booked {
    quote.terms.shares().map(share => share.week)
  } else {
    [quote.terms.week]
  }
}

view WeekField(edit week: Draft<Week>, past: [Week], loads: [Load], disabled: Bool) {
  <div class="field">
    <label>
      "Week wanted"
      <select value={edit @week} disabled={disabled} required>
        <option value="">"Choose a week"</option>
        for ended in past key ended {
          <option value={ended}>"{words.week_span(ended)} (over)"</option>
        }
        for load in loads {
          <option value={load.week}>"{words.week_span(load.week)} · {room(load)}"</option>
        }
      </select>
    </label>
  </div>
}

fn room(load: Load) -> Text {
  if load.crew_days is none { "not planned" } else { "{load.free()} free" }
}
