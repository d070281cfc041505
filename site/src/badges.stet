// The badges that say where something stands.
import ../../share/company { Settings }
import ../../share/load { Load }
import ../../share/reminders { Purpose }
import ../../share/terms { Standing }

pub view StandingBadge(standing: Standing) {
  <span class="badge" class.warning={standing is :live} class.primary={standing is :booked}>
    {standing.label}
  </span>
}

pub view WeekBadges(load: Load, settings: Settings) {
  if load.is_thin(settings) {
    <span class="badge primary" data-tip={thin_meaning(settings)}>"Thin"</span>
  }
  match load.pressure(settings) {
    :unplanned => <span class="badge">"Not planned"</span>
    :safe if load.crew_days == 0 => <span class="badge">"Week off"</span>
    :safe if load.free() == 0 => <span class="badge success">"Full"</span>
    :safe => {}
    :overpromised => <span class="badge warning" data-tip={overpromised_meaning}>
      "Overpromised"
    </span>
    :dangerous => {
      <span class="badge danger" data-tip={dangerous_meaning(settings)}>"Dangerous"</span>
    }
  }
}

// What the badges' tooltips say, for someone who has no mouse.
pub view BadgeKey(settings: Settings) {
  <dl class="badge-key">
    <dt>"Thin"</dt><dd>{thin_meaning(settings)}</dd>
    <dt>"Overpromised"</dt><dd>{overpromised_meaning}</dd>
    <dt>"Dangerous"</dt><dd>{dangerous_meaning(settings)}</dd>
  </dl>
}

fn thin_meaning(settings: Settings) -> Text {
  "Under {settings.thin_below}% of its crew days are booked"
}

const overpromised_meaning = "Not everyone can say yes"

fn dangerous_meaning(settings: Settings) -> Text {
  "If everyone says yes, it needs over {settings.danger_above}% of its crew days"
}

pub view AdviceBadge(advice: Purpose?) {
  match advice {
    some(:chase) => <span class="badge primary">"Chase"</span>
    some(:warn) => <span class="badge danger">"Doesn't fit"</span>
    none => {}
  }
}
