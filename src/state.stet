// What the server saves. Rows are held in memory, and each change is synced to a log on disk before
// the reply is sent.
part ballot_box, ballot_specs, no_panics, rules, supply_specs
part rules/ballots, rules/books, rules/deadlines, rules/history
part rules/members, rules/questions, rules/quorum, rules/years

import calls
import json { Json }
import time
import server/backend { User }
import server/members
import server/private_rows { Private, read_as }
import server/saved_state
import server/store
import ./club_year { Month }
import ./roles { Role }
import ../share/deadline { Day }
import ../share/quorum { Percent }
import ../share/votes { Tally, Vote }
import ../share/words { bonus_votes }

// A form shows the message that follows each `where`.
pub type UserName = Text
  where not it.is_blank() and it.char_count() <= 100, "Enter a name of up to 100 characters."

pub type ClubName = Text
  where not it.is_blank() and it.char_count() <= 60, "Enter a name of up to 60 characters."

// How many bonus votes each member gets for a year.
pub type Allowance = Int where 1 <= it <= 20, "Choose a number from 1 to 20."

pub data Settings {
  name: ClubName = "Our club",
  first_month: Month = :january,
  allowance: Allowance = 5,
  quorum: Percent = 0,
}

pub Settings is Json

pub type Title = Text
  where not it.is_blank() and it.char_count() <= 160, "Ask a question of up to 160 characters."

pub type Background = Text where it.char_count() <= 4_000, "Keep this to 4,000 characters."

// What members are asked to say yes or no to.
pub data Wording { title: Title, background: Background = "" }

// A question that closes with too few ballots lapses, and keeps only their number.
pub type Status =
  | open
  | closed(at: Moment, tally: Tally)
  | canceled(at: Moment)
  | lapsed(at: Moment, ballot_count: Int)

// `year` says whose bonus votes it takes.
pub data Question {
  wording: Wording,
  year: Int,
  posted_at: Moment,
  vote_by: time.Date? = none,
  status: Status = :open,
  ballots_needed: Size = 0,

  // This is false on a question from before there were deadlines, whatever day it's given.
  is_day_binding: Bool = false,

  // How many entries the history had then. Times could tie, or be set back. A question that ended
  // before there was a history has none for the second.
  history_when_posted: Int = 0,
  history_when_ended: Int? = none,
}

pub fn Question.day(self) -> Day { Day.of(@vote_by, @is_day_binding) }

pub fn Question.deadline(self) -> Moment? { @day().deadline() }

pub fn Question.is_due(self, now: Moment) -> Bool { @deadline() is some(end) and end <= now }

pub fn Question.takes_ballots(self, now: Moment) -> Bool { @status is :open and not @is_due(now) }

pub data QuestionIndexes { closes: store.Due }

pub QuestionIndexes is store.Indexes<Int, Question> {
  fn add_keys(edit self, _number: Int, question: Question) {
    if question.status is :open { @closes.add(question.deadline()) }
  }
}

pub fn Question.status_since(self) -> Moment {
  match @status {
    :open => @posted_at
    :closed(at, _) | :canceled(at) | :lapsed(at, _) => at
  }
}

// `year` is its question's.
pub data Ballot { year: Int, vote: Vote }

pub data ReminderIndexes { goes: store.Due }

pub ReminderIndexes is store.Indexes<Int, Moment> {
  fn add_keys(edit self, _number: Int, due: Moment) { @goes.add(due) }
}

pub type MembershipChange = removed | let_back_in | invited | withdrawn

// Someone in an entry, under the name that they had at the time.
pub data Party { id: Text, name: UserName }

pub type Event =
  | membership(change: MembershipChange, member: Party)
  | quorum(from: Percent, to: Percent)

pub data HistoryEntry { event: Event, secretary: Party, at: Moment }

pub HistoryEntry is store.Row {
  version = 2

  fn upgrade(take old: HistoryEntryV1) -> HistoryEntry {
    HistoryEntry {
      event: :membership(old.move, Party { id: old.member_id, name: old.member_name }),
      secretary: Party { id: old.secretary_id, name: old.secretary_name },
      at: old.at,
    }
  }
}

// As it was saved while every entry was about a member. Its fields keep the names that they were
// saved under, so this `move` has nothing to do with bonus votes.
data HistoryEntryV1 {
  move: MembershipChange,
  member_id: Text,
  member_name: UserName,
  secretary_id: Text,
  secretary_name: UserName,
  at: Moment,
}

pub HistoryEntryV1 is store.Row

pub type State {
  pub settings: Settings = Settings {},

  // By member's id. Show these to others, and not email addresses.
  pub names: store.Table<Text, UserName> = store.Table(),

  // When each member was first invited. Anyone who isn't here counts as having always been in the
  // club.
  pub invited_at: store.Table<Text, Moment> = store.Table(),

  // By number, counting from 1 in the order that they happened.
  pub history: store.Table<Int, HistoryEntry> = store.Table(),

  // When each member who has turned off their notices did so.
  pub muted: store.Table<Text, Moment> = store.Table(),

  // By year. A year's first question copies this from the settings.
  pub allowances: store.Table<Int, Allowance> = store.Table(),

  // By number, counting from 1 in the order that they were posted.
  pub questions: store.Table<Int, Question, store.InMemory, QuestionIndexes> = store.Table(),

  // When each question's reminder is due, until it has been queued. Nothing here says who gets it.
  pub reminders: store.Table<Int, Moment, store.InMemory, ReminderIndexes> = store.Table(),

  // By question and member, so nobody has two on one question. This table and the next are private,
  // since their keys say who has voted, and a sealed row can be compared with a guess.
  ballots: store.Table<(Int, Text), Private<Ballot>> = store.Table(),

  // How many bonus votes are on a member's ballots, open or counted, by member and year.
  committed: store.Table<(Text, Int), Private<Size>> = store.Table(),
}

pub State is store.Tables

pub fn State.year_at(self, moment: Moment) -> Int {
  // The rules and claims call this too, so it needs a claim of its own.
  spec day = time.date(moment)
  claim 0 <= (Int(day.year) - result) * 12 + day.month - @settings.first_month.number < 12

  club_year.containing(time.date(moment), @settings.first_month)
}

pub fn State.add_member(edit self, member_id: Str, name: UserName, now: Moment) {
  @names.insert(member_id, name)
  @invited_at.insert(member_id, now)

  // The proofs don't know this of the library's ids.
  if @committed.count_under(member_id) > 0 { panic("a new member's id is unused") }
}

// Whether the year had ended by the time that they were invited.
pub fn State.was_invited_after(self, member_id: Str, year: Int) -> Bool {
  claim result == @has_missed((Text(member_id), year))

  @invited_at.get(member_id) is some(moment) and @year_at(moment) > year
}

pub fn State.year_label(self, year: Int) -> Text { club_year.label(year, @settings.first_month) }

// For a number that a caller has sent.
pub fn State.question(self, number: Int) -> Question {
  @questions.get(number) else fail calls.not_found("There's no question with that number.")
}

// Returns the question if it's open, and otherwise tells the person what became of it.
pub fn State.open_question(self, number: Int) -> Question {
  question = @question(number)
  match question.status {
    :open => question
    :closed(_, _) =>
      fail calls.invalid("It's too late for that. This question has been closed and counted.")
    :canceled(_) => fail calls.invalid("It's too late for that. This question has been canceled.")
    :lapsed(_, _) =>
      fail calls.invalid("It's too late for that. This question has closed without a quorum.")
  }
}

// The same, but this also refuses one whose deadline has come, and that hasn't yet closed itself.
pub fn State.open_question_at(self, number: Int, now: Moment) -> Question {
  question = @open_question(number)
  if question.is_due(now) {
    fail calls.invalid("It's too late for that. This question's deadline has passed.")
  }

  question
}

// Returns the year whose bonus votes both questions take, or says why none can move between them.
pub fn State.year_of_move(self, source: Int, target: Int, now: Moment) -> Int {
  if source == target {
    fail calls.invalid("Choose another question to move bonus votes from.")
  }

  year = @question_in_move(source, now).year
  if @question_in_move(target, now).year != year {
    fail calls.invalid("Bonus votes can't be moved to a question from another year.")
  }

  year
}

// A move has two questions, so its refusal says which of them is over.
fn State.question_in_move(self, number: Int, now: Moment) -> Question {
  question = @question(number)
  if not question.takes_ballots(now) {
    fail calls.invalid("It's too late for that. Voting on question {number} is over.")
  }

  question
}

// These four are the only ways for another module to read the ballots or the totals. Only the
// server library can make a `User`.
pub fn State.ballot_count(self, number: Int) -> Int { @ballots.count_under(number) }

pub fn State.own_ballot(self, user: User, number: Int) -> Private<Ballot>? {
  @ballots.get((number, user.id))
}

pub fn State.own_total(self, user: User, year: Int) -> Private<Size>? {
  @committed.get((user.id, year))
}

// src/main.stet keeps this for the sending of reminders.
pub fn State.has_voted(self, member_id: Str, number: Int) -> Bool {
  @ballots.has((number, member_id))
}

pub const database = saved_state.Database<State>.new()

// Users sign in with an email address that they've shown is theirs. Their session is in a cookie.
pub const store_options: saved_state.Options = saved_state.Options {
  members: members.Options {
    token_transport: :cookie,
    names: :confirmed_emails,
    top_role: Role.secretary.rank,  // so that a secretary who leaves can be removed by another
  },
}
