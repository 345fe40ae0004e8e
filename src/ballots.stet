// A member's own ballots, and their own supply of bonus votes.
import calls { Seen }
import server/backend { Now, Tx, User }
import ./access
import ./state { State }
import ../share/votes { Vote }

// One member's bonus votes for one year. Those that are `held` are on open questions, and may yet
// come back.
pub data Supply { year: Text, allowance: Int, left: Int, held: Int, spent: Int }

export query supply(user: User, db: State, now: Now) -> Supply {
  supply_in(db, user, db.year_at(now))
}

// The supply that a question draws on, which is that of the year that it was posted in.
export query supply_for(user: User, db: State, number: Int) -> Supply {
  supply_in(db, user, access.question(db, user, number).year)
}

fn supply_in(db: State, user: User, year: Int) -> Supply {
  allowance = db.allowances.get(year) else db.settings.allowance
  committed = access.own_committed(db, user, year)
  held = access.questions(db, user)
    .filter(((_, question)) => question.year == year and question.status is :open)
    .map(((number, _)) => Int(access.own_vote(db, user, number)?.bonus else 0))
    .sum()

  Supply {
    year: db.year_label(year),
    allowance,
    left: allowance - committed,
    held,
    spent: committed - held,
  }
}

// What a member had in front of them as they voted. If the wording has been edited since, or
// they've voted on another device, they're asked to look again.
pub data Paper { number: Int, title: Text, background: Text, earlier_vote: Vote? }

// allow(mass-assignment): a member chooses all of their vote
export mutation cast(user: User, edit db: State, edit tx: Tx, seen: Seen<Paper>, vote: Vote) {
  spec number = seen.value.number

  // The server always passes the caller's own `tx`, but a proof doesn't know that.
  claim if (old db).is_in_order() and user.id == old tx.user_id {
    succeeds
      == (is_current(old db, user, seen.value) and (old db).has_room_for(number, user.id, vote))
  }

  claim if succeeds { db.vote_of(number, tx.user_id) == vote }

  check_paper(db, user, seen)
  db.cast(seen.value.number, tx.user_id, vote)
}

// allow(mass-assignment): the vote that they saw is only compared
export mutation withdraw(user: User, edit db: State, edit tx: Tx, seen: Seen<Paper>) {
  spec number = seen.value.number
  claim if (old db).is_in_order() {
    succeeds == (is_current(old db, user, seen.value) and (old db).is_open(number))
  }

  claim if succeeds { db.vote_of(number, tx.user_id) is none }

  check_paper(db, user, seen)
  db.withdraw(seen.value.number, tx.user_id)
}

fn check_paper(db: State, user: User, seen: Seen<Paper>) {
  number = seen.value.number
  state.Wording { title, background } = db.open_question(number).wording
  seen.check_unchanged(
    Paper { number, title, background, earlier_vote: access.own_vote(db, user, number) },
    message: "The question or your ballot has changed since you saw it. Look again, and then choose.",
  )
}

spec fn is_current(db: State, user: User, paper: Paper) -> Bool {
  db.questions.row(paper.number) is some(question)
    and paper.title == question.wording.title
    and paper.background == question.wording.background
    and paper.earlier_vote == db.vote_of(paper.number, user.id)
}
