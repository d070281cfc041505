// A week's load, drawn as paint in a tray that's as long as its crew days.
import ../../share/load { Load }

// `scale` is the number of days that the whole width stands for.
pub view LoadBar(load: Load, scale: Int = 0) {
  live full = max(1, max(scale, length(load)))

  <div class="load-bar" aria-hidden="true">
    if load.crew_days is some(crew_days) {
      <div class="tray" style.width="{share(crew_days, @full)}%"></div>
    }
    <Stroke paint="booked" days={load.booked} full={@full}/>
    <Stroke paint="quoted" days={load.quoted - load.excess()} full={@full}/>
    <Stroke paint="excess" days={load.excess()} full={@full}/>
  </div>
}

view Stroke(paint: Literal, days: Int, full: Int) {
  if days > 0 {
    <div class="stroke {paint}" style.width="{share(days, full)}%"><span>"{days}"</span></div>
  }
}

pub view Legend() {
  <ul class="legend">
    <li><span class="swatch booked"></span>"Booked"</li>
    <li><span class="swatch quoted"></span>"Live quotes"</li>
    <li><span class="swatch excess"></span>"Beyond the crew"</li>
    <li><span class="swatch tray"></span>"Crew days"</li>
  </ul>
}

// The scale at which all of these weeks fit.
pub fn scale_for(loads: [Load]) -> Int { loads.map(length).max() else 0 }

// The days that a week's bar has to span.
pub fn length(load: Load) -> Int { max(load.crew_days else 0, load.possible()) }

fn share(days: Int, full: Int) -> F64 { F64(days) * 100.0 / F64(full) }
