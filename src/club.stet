// The club's settings, which every member may read and a secretary may change.
import calls { Edit }
import time
import server/backend { Now, Staff, User }
import ./club_year
import ./state { State }

pub type Settings = state.Settings

pub data Overview { settings: Settings, year: Text, renews_on: time.Date }

export query overview(_: User, db: State, now: Now) -> Overview {
  year = db.year_at(now)
  Overview {
    settings: db.settings,
    year: db.year_label(year),
    renews_on: club_year.renewal(year, db.settings.first_month),
  }
}

// allow(mass-assignment): a secretary may choose every one of the settings
export mutation change_settings(_: Staff, edit db: State, change: Edit<Settings>) -> Settings {
  db.settings = change.over(db.settings)
  db.settings
}
