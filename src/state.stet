// What the server saves, and the rules that it follows. Rows are held in memory, and each change is
// synced to a log on disk before the reply is sent.
import time { Date }
import tzdata
import server/members
import server/saved_state
import server/store
import ../share/company { Settings }
import ../share/weeks { Week }
import ./roles { Role }

// A form shows the message that follows each `where`.
pub type UserName = Text
  where not it.is_blank() and it.char_count() <= 100, "Enter a name of up to 100 characters."

pub type CrewDays = Int where 0 <= it <= 999, "Enter a whole number of days, from 0 to 999."

// A week's crew days, and how many of them are taken.
pub data Capacity { crew_days: CrewDays, booked: Int } where 0 <= booked <= crew_days

pub type State {
  // By user id. Show these to others, and not email addresses.
  pub names: store.Table<Text, UserName> = store.Table(),
  pub settings: Settings = Settings {},
  pub capacities: store.Table<Week, Capacity> = store.Table(),
}

pub State is store.Tables

// The date where the company is.
pub fn State.today(self, now: Moment) -> Date {
  zone = tzdata.load(@settings.time_zone) else panic("only a known time zone is ever saved")
  zone.to_local(now).date
}

pub const database = saved_state.Database<State>.new()

// Users sign in with an email address that they've shown is theirs. Their session is in a cookie.
pub const store_options: saved_state.Options = saved_state.Options {
  members: members.Options {
    token_transport: :cookie,
    names: :confirmed_emails,
    // So that an owner who leaves can be removed by another.
    top_role: Role.owner.rank(),
  },
}

pub State is saved_state.Stored {
  keeps_members = true
  keeps_jobs = true
  staff_role = Role.owner.rank()  // The lowest rank for an export that takes `Staff`.

  // This runs after every change, whichever mutation, job or sign-up made it. If a rule is broken,
  // nothing is saved. To add a rule, copy one of these, and test it in state.tests.
  fn rules(before: State, after: State, edit tx: saved_state.Tx) {
    // A new table won't compile until it's listed here. Give it a rule, or write `name: _`.
    State { names, settings, capacities } = after

    only_own_name = names.all_changes(before.names, (member_id, _, _) => member_id == tx.user_id)
    tx.guard_rule(
      "only an owner can set someone else's name",
      only_own_name or tx.role >= Role.owner.rank(),
    )

    same_crew_days = capacities.all_changes(before.capacities, (_, was, now) => {
      was?.crew_days == now?.crew_days
    })

    kept_owners_work = tx.keeps_rule(
      "only an owner can set crew days or change the settings",
      tx.role >= Role.owner.rank() or (same_crew_days and settings == before.settings),
    )
    proved require kept_owners_work
  }
}
