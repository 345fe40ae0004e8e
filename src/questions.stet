// The questions, as members read them.
import time
import server/backend { User }
import ./access
import ./state { State, Wording }
import ../share/votes { Tally, Vote }

pub type Title = state.Title
pub type Background = state.Background

// What a secretary writes.
pub data Proposal { title: Title, background: Background = "", vote_by: time.Date? = none }

pub fn Proposal.wording(self) -> Wording { Wording { title: @title, background: @background } }

pub fn proposal_of(saved: state.Question) -> Proposal {
  Proposal {
    title: saved.wording.title,
    background: saved.wording.background,
    vote_by: saved.vote_by,
  }
}

pub data Decision { closed_at: Moment, tally: Tally }

pub type Status = open | closed(Decision) | canceled(at: Moment)

pub data Question {
  key number: Int,
  proposal: Proposal,
  year: Text,
  posted_at: Moment,
  status: Status,
  ballot_count: Int,
  my_vote: Vote?,
}

// The ones that are due soonest come first, and those with no date come last.
export query open(user: User, db: State) -> List<Question> {
  access.questions(db, user)
    .filter(((_, saved)) => saved.status is :open)
    .sorted_by(((_, saved)) => (saved.vote_by is none, saved.vote_by?.day_number() else 0))
    .map(((number, saved)) => shown(db, user, number, saved))
}

export query ended(user: User, db: State) -> List<Question> {
  latest_ended_first(db, user).map(((number, saved)) => shown(db, user, number, saved))
}

export query recently_ended(user: User, db: State) -> List<Question> {
  var latest = latest_ended_first(db, user)
  latest.truncate(3)
  latest.map(((number, saved)) => shown(db, user, number, saved))
}

export query turned_around(user: User, db: State) -> List<Question> {
  latest_ended_first(db, user)
    .filter(((_, saved)) => saved.status is :closed(_, tally) and tally.is_turned_around())
    .map(((number, saved)) => shown(db, user, number, saved))
}

fn latest_ended_first(db: State, user: User) -> List<(Int, state.Question)> {
  access.questions(db, user)
    .filter(((_, saved)) => saved.status is not :open)
    .sorted_by(((_, saved)) => saved.status_since())
    .reversed()
}

export query one(user: User, db: State, number: Int) -> Question {
  shown(db, user, number, access.question(db, user, number))
}

fn shown(db: State, user: User, number: Int, saved: state.Question) -> Question {
  Question {
    number,
    proposal: proposal_of(saved),
    year: db.year_label(saved.year),
    posted_at: saved.posted_at,
    status: shown_status(saved.status),
    ballot_count: access.ballot_count(db, user, number),
    my_vote: access.own_vote(db, user, number),
  }
}

fn shown_status(saved: state.Status) -> Status {
  match saved {
    :open => :open
    :canceled(at) => :canceled(at)
    :closed(closed_at, tally) => :closed(Decision { closed_at, tally })
  }
}
