// The garden's name, and its time zone, which decides when a day ends for everyone's deadlines.
import calls { Edit }
import text_search
import time { Date }
import tzdata
import server/backend { Staff, Tx, User }
import ./roles
import ./state { GardenName, State }

pub data Settings { name: GardenName, zone: Text? }

pub fn today(db: State, now: Moment) -> Date { db.garden.today(now) }

fn settings_in(db: State) -> Settings { Settings { name: db.garden.name, zone: db.garden.zone } }

export query settings(_: User, db: State) -> Settings { settings_in(db) }

export query zones(_: Staff, search: Text) -> List<Text> {
  wanted = text_search.fold(search.replace("_", " "))
  var found =
    tzdata.names().filter(name => text_search.fold(name.replace("_", " ")).contains(wanted))
  found.truncate(30)
  found
}

export mutation update(
  staff: Staff,
  edit db: State,
  edit tx: Tx,
  change: Edit<Settings>,
) -> Settings {
  roles.check_at_least(staff.role, :admin)
  Settings { name, zone } = change.over(settings_in(db))
  if zone is some(chosen) and tzdata.load(chosen) is none {
    fail calls.invalid("Choose a time zone from the list.")
  }

  if zone != db.garden.zone and db.sowings.size() > 0 {
    db.garden.day_reached = today(db, tx.now)
    db.garden.held_from = tx.now - 1m  // A query's time can be a little older than its data.
  }

  db.garden = state.Garden { ..db.garden, name, zone }
  settings_in(db)
}
