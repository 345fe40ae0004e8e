// The club's settings, which every member may read and a secretary may change.
import calls { Edit }
import time
import server/backend { Now, Staff, Tx, User }
import ./club_year
import ./history
import ./state { State }

pub type Settings = state.Settings

// `fixed_allowance` is this year's supply, once the year has a question.
pub data Overview {
  settings: Settings,
  year: Text,
  renews_on: time.Date,
  fixed_allowance: Int?,
  has_questions: Bool,
}

export query overview(_: User, db: State, now: Now) -> Overview {
  year = db.year_at(now)
  Overview {
    settings: db.settings,
    year: db.year_label(year),
    renews_on: club_year.renewal(year, db.settings.first_month),
    fixed_allowance: db.allowances.get(year),
    has_questions: db.questions.size() > 0,
  }
}

// allow(mass-assignment): a secretary may choose every one of the settings
export mutation change_settings(
  _: Staff,
  edit db: State,
  edit tx: Tx,
  change: Edit<Settings>,
) -> Settings {
  // What's saved is what was typed, over just what they saw.
  claim every seen: Settings {
    every typed: Settings {
      if succeeds and identical(change, Edit.of(seen, typed)) {
        db.settings == typed and old db.settings == seen
      }
    }
  }

  claim if db.settings.quorum == old db.settings.quorum { identical(db.history, old db.history) }

  wanted = change.over(db.settings)
  if wanted.first_month != db.settings.first_month and db.questions.size() > 0 {
    fail calls.invalid("The year's start can't move once a question has been posted.")
  }

  if wanted.quorum != db.settings.quorum {
    history.add(edit db, tx, :quorum(db.settings.quorum, wanted.quorum))
  }

  db.settings = wanted
  tx.log_after_commit("secretary {tx.user_id} changed the settings")
  wanted
}
