// The questions, as members read them.
import time
import server/backend { User }
import ./access
import ./state { State, Wording }
import ../share/votes { Tally, Vote }

pub type Title = state.Title
pub type Background = state.Background

// What a secretary writes.
pub data Proposal { title: Title, background: Background = "", vote_by: time.Date? = none }

pub fn Proposal.wording(self) -> Wording { Wording { title: @title, background: @background } }

pub fn proposal_of(saved: state.Question) -> Proposal {
  Proposal {
    title: saved.wording.title,
    background: saved.wording.background,
    vote_by: saved.vote_by,
  }
}

pub data Decision { closed_at: Moment, tally: Tally }

pub type Status = open | closed(Decision) | canceled(at: Moment) | lapsed(at: Moment)

// If it has lapsed, `ballot_count` is how many it had.
pub data Question {
  key number: Int,
  proposal: Proposal,
  year: Text,
  posted_at: Moment,
  status: Status,
  ballot_count: Int,
  ballots_needed: Int,
  is_day_binding: Bool,
  my_vote: Vote?,
}

// The ones that are due soonest come first, and those with no date come last.
export query open(user: User, db: State) -> List<Question> {
  access.questions(db, user)
    .filter(((_, saved)) => saved.status is :open)
    .sorted_by(((_, saved)) => (saved.vote_by is none, saved.vote_by?.day_number() else 0))
    .map(((number, saved)) => shown(db, user, number, saved))
}

export query ended(user: User, db: State) -> List<Question> {
  latest_ended_first(db, user).map(((number, saved)) => shown(db, user, number, saved))
}

export query recently_ended(user: User, db: State) -> List<Question> {
  var latest = latest_ended_first(db, user)
  latest.truncate(3)
  latest.map(((number, saved)) => shown(db, user, number, saved))
}

export query turned_around(user: User, db: State) -> List<Question> {
  claim succeeds and every listed in result {
    was_turned_around(db, listed.number) and has_saved_status(db, listed)
  }

  claim succeeds and every number: Int {
    if was_turned_around(db, number) {
      any listed in result { listed.number == number }
    }
  }

  claim succeeds and result.all_distinct(listed => listed.number)

  latest_ended_first(db, user)
    .filter(((_, saved)) => saved.status is :closed(_, tally) and tally.is_turned_around())
    .map(((number, saved)) => shown(db, user, number, saved))
}

fn latest_ended_first(db: State, user: User) -> List<(Int, state.Question)> {
  claim every (number, saved) in result { db.questions.row(number) == saved }
  claim every number: Int {
    if db.questions.row(number) is some(saved) and saved.status is not :open {
      result.has((number, saved))
    }
  }

  claim result.all_distinct(((number, _)) => number)

  over = access.questions(db, user).filter(((_, saved)) => saved.status is not :open)
  prove over.all_distinct(((number, _)) => number)
  in_order = over.sorted_by(((_, saved)) => saved.status_since())
  prove in_order.all_distinct(((number, _)) => number)
  in_order.reversed()
}

export query one(user: User, db: State, number: Int) -> Question {
  claim succeeds == (db.questions.row(number) is not none)
  claim if succeeds { result.number == number and has_saved_status(db, result) }
  claim if succeeds and db.is_in_order() { result.my_vote == db.vote_of(number, user.id) }

  shown(db, user, number, access.question(db, user, number))
}

fn shown(db: State, user: User, number: Int, saved: state.Question) -> Question {
  Question {
    number,
    proposal: proposal_of(saved),
    year: db.year_label(saved.year),
    posted_at: saved.posted_at,
    status: shown_status(saved.status),
    ballot_count: match saved.status {
      :lapsed(_, ballot_count) => ballot_count
      else => access.ballot_count(db, user, number)
    },
    ballots_needed: saved.ballots_needed,
    is_day_binding: saved.is_day_binding,
    my_vote: access.own_vote(db, user, number),
  }
}

fn shown_status(saved: state.Status) -> Status {
  match saved {
    :open => :open
    :canceled(at) => :canceled(at)
    :lapsed(at, _) => :lapsed(at)
    :closed(closed_at, tally) => :closed(Decision { closed_at, tally })
  }
}

// ## What the claims mean

// Bonus votes carried a motion that had no majority, or stopped one that had.
spec fn was_turned_around(db: State, number: Int) -> Bool {
  some(:closed(_, Tally { yes, no, .. })) = db.questions.row(number)?.status else return false
  lead = Int(yes.ballots) - no.ballots
  lead_with_bonuses = lead + yes.bonus - no.bonus
  lead <= 0 < lead_with_bonuses or lead_with_bonuses <= 0 < lead
}

spec fn has_saved_status(db: State, question: Question) -> Bool {
  saved = db.questions.row(question.number) else return false
  question.ballots_needed == saved.ballots_needed and match question.status {
    :open => saved.status is :open
    :closed(decision) => saved.status == state.Status.closed(decision.closed_at, decision.tally)
    :canceled(at) => saved.status == state.Status.canceled(at)
    :lapsed(at) => saved.status == state.Status.lapsed(at, question.ballot_count)
  }
}
