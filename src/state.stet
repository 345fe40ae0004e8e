// What the server saves, and the rules that it follows. Rows are held in memory, and each change is
// synced to a log on disk before the reply is sent.
import json { Json }
import time
import server/members
import server/saved_state
import server/store
import ./club_year { Month }
import ./roles { Role }

// A form shows the message that follows each `where`.
pub type UserName = Text
  where not it.is_blank() and it.char_count() <= 100, "Enter a name of up to 100 characters."

pub type ClubName = Text
  where not it.is_blank() and it.char_count() <= 60, "Enter a name of up to 60 characters."

// How many bonus votes each member gets for a year.
pub type Allowance = Int where 1 <= it <= 20, "Choose a number from 1 to 20."

pub data Settings {
  name: ClubName = "Our club",
  first_month: Month = :january,
  allowance: Allowance = 5,
}

pub Settings is Json

pub type Title = Text
  where not it.is_blank() and it.char_count() <= 160, "Ask a question of up to 160 characters."

pub type Background = Text where it.char_count() <= 4_000, "Keep this to 4,000 characters."

// What members are asked to say yes or no to.
pub data Wording { title: Title, background: Background = "" }

pub data Question { wording: Wording, posted_at: Moment }

pub type State {
  pub settings: Settings = Settings {},

  // By member's id. Show these to others, and not email addresses.
  pub names: store.Table<Text, UserName> = store.Table(),

  // By number, counting from 1 in the order that they were posted.
  pub questions: store.Table<Int, Question> = store.Table(),
}

pub State is store.Tables

pub fn State.year_at(self, moment: Moment) -> Int {
  club_year.containing(time.date(moment), @settings.first_month)
}

pub fn State.year_label(self, year: Int) -> Text { club_year.label(year, @settings.first_month) }

pub const database = saved_state.Database<State>.new()

// Users sign in with an email address that they've shown is theirs. Their session is in a cookie.
pub const store_options: saved_state.Options = saved_state.Options {
  members: members.Options {
    token_transport: :cookie,
    names: :confirmed_emails,
    top_role: Role.secretary.rank,  // so that a secretary who leaves can be removed by another
  },
}

pub State is saved_state.Stored {
  keeps_members = true
  keeps_jobs = true
  staff_role = Role.secretary.rank  // The lowest rank for an export that takes `Staff`.

  // This runs after every change, whichever mutation, job or sign-up made it. If a rule is broken,
  // nothing is saved. To add a rule, copy one of these, and test it in state.tests.
  fn rules(before: State, after: State, edit tx: saved_state.Tx) {
    // A new table won't compile until it's listed here. Give it a rule, or write `name: _`.
    State { settings, names, questions } = after

    only_own_name = names.all_changes(before.names, (member_id, _, _) => member_id == tx.user_id)
    tx.guard_rule(
      "only a secretary can set someone else's name",
      only_own_name or tx.role >= Role.secretary.rank,
    )

    kept_settings = tx.keeps_rule(
      "only a secretary can change the settings",
      settings == before.settings or tx.role >= Role.secretary.rank,
    )
    proved require kept_settings

    only_secretary_asks =
      questions.all_changes(before.questions, (_, _, _) => tx.role >= Role.secretary.rank)
    kept_only_secretary_asks =
      tx.keeps_rule("only a secretary can post or change a question", only_secretary_asks)
    proved require kept_only_secretary_asks
  }
}
