// The company's settings, and what day it is there.
import calls
import calls { Edit }
import time { Date }
import tzdata
import server/backend { Now, Staff, User }
import ../share/company { Settings }
import ./state { State }

pub data Office { today: Date, settings: Settings }

export query current(_: User, db: State, now: Now) -> Office {
  Office { today: db.today(now), settings: db.settings }
}

export query time_zones(_: Staff) -> List<Text> { tzdata.names() }

// allow(mass-assignment): every setting is the owner's to choose.
export mutation change_settings(_: Staff, edit db: State, change: Edit<Settings>) -> Settings {
  settings = change.over(db.settings)
  if tzdata.load(settings.time_zone) is none {
    fail calls.invalid("Choose a time zone from the list, such as America/Chicago.")
  }

  db.settings = settings
  settings
}
