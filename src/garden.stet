// The garden's name, and its time zone, which decides when a day ends for everyone's deadlines.
import calls { Edit }
import text_search
import time { Date }
import tzdata
import server/backend { Staff, Tx, User }
import ./roles
import ./state { GardenName, State }

pub data Settings { name: GardenName, zone: Text? }

// The day never goes back, since that would put recorded dates in the future. After a move to a
// zone that's behind, the garden stays on the day that it had reached until that zone catches up.
pub fn today(db: State, now: Moment) -> Date {
  local = date_in(db.garden.zone, now)
  if db.garden.day_reached is some(reached) and reached > local { reached } else { local }
}

fn date_in(zone_name: Text?, now: Moment) -> Date {
  name = zone_name else return time.date(now)
  zone = tzdata.load(name) else panic("only a known zone is saved")
  zone.to_local(now).date
}

fn settings_in(db: State) -> Settings { Settings { name: db.garden.name, zone: db.garden.zone } }

export query settings(_: User, db: State) -> Settings { settings_in(db) }

export query zones(_: Staff, search: Text) -> List<Text> {
  var found = tzdata.names()
    .filter(name => text_search.contains(name.replace("_", " "), search.replace("_", " ")))
  found.truncate(30)
  found
}

export mutation update(
  staff: Staff,
  edit db: State,
  edit tx: Tx,
  change: Edit<Settings>,
) -> Settings {
  roles.check_at_least(staff.role, :admin)
  Settings { name, zone } = change.over(settings_in(db))
  if zone is some(chosen) and tzdata.load(chosen) is none {
    fail calls.invalid("Choose a time zone from the list.")
  }

  if zone != db.garden.zone and db.sowings.size() > 0 { db.garden.day_reached = today(db, tx.now) }
  db.garden = state.Garden { ..db.garden, name, zone }
  settings_in(db)
}
