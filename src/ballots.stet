// A member's own ballots, and their own supply of bonus votes.
import calls { Seen }
import server/backend { Now, Tx, User }
import ./access
import ./state { State }
import ../share/votes { Vote }

// One member's bonus votes for one year. Those that are `held` are on open questions, and may yet
// come back. The `allowance` is 0 for someone who was invited after the year ended.
pub data Supply {
  year: Text,
  was_invited_after: Bool,
  allowance: Int,
  left: Int,
  held: Int,
  spent: Int,
}

export query supply(user: User, db: State, now: Now) -> Supply {
  claim succeeds and if db.is_in_order() { result.is_true_of(db, user.id, db.year_at(now)) }

  supply_in(db, user, db.year_at(now))
}

// The supply that a question draws on, which is that of the year that it was posted in.
export query supply_for(user: User, db: State, number: Int) -> Supply {
  claim if db.is_in_order() and db.questions.row(number) is some(question) {
    succeeds and result.is_true_of(db, user.id, question.year)
  }

  // Nobody is shown bonus votes that the ballot box would refuse, or has any that they aren't
  // shown.
  claim every vote: Vote {
    if succeeds and db.is_in_order() and db.is_open(number) {
      db.has_room_for(number, user.id, vote)
        == (vote.bonus <= result.left + db.bonus_of(number, user.id))
    }
  }

  supply_in(db, user, access.question(db, user, number).year)
}

fn supply_in(db: State, user: User, year: Int) -> Supply {
  claim if db.is_in_order() { result.is_true_of(db, user.id, year) }
  claim if db.is_in_order() {
    result.left == result.allowance - db.total_of((user.id, year))
  }

  was_invited_after = db.was_invited_after(user.id, year)
  allowance = if was_invited_after {
    0
  } else {
    Int(db.allowances.get(year) else db.settings.allowance)
  }

  committed = access.own_committed(db, user, year)
  held = access.questions(db, user)
    .filter(((_, question)) => question.year == year and question.status is :open)
    .map(((number, _)) => Int(access.own_vote(db, user, number)?.bonus else 0))
    .sum()
  prove if db.is_in_order() { held == db.held_by(user.id, year) }
  prove if db.is_in_order() {
    committed == db.held_by(user.id, year) + db.spent_by(user.id, year)
  } by {
    state.a_total_is_held_or_spent(db, user.id, year)
  }

  Supply {
    year: db.year_label(year),
    was_invited_after,
    allowance,
    left: allowance - committed,
    held,
    spent: committed - held,
  }
}

// What a member had in front of them as they voted. If the wording has been edited since, or
// they've voted on another device, they're asked to look again.
pub data Paper { number: Int, title: Text, background: Text, earlier_vote: Vote? }

// allow(mass-assignment): a member chooses all of their vote
export mutation cast(user: User, edit db: State, edit tx: Tx, seen: Seen<Paper>, vote: Vote) {
  spec number = seen.value.number

  // The server always passes the caller's own `tx`, but a proof doesn't know that.
  claim if (old db).is_in_order() and user.id == old tx.user_id {
    succeeds
      == (is_current(old db, user, seen.value)
        and (old db).is_open_at(number, tx.now)
        and (old db).has_room_for(number, user.id, vote))
  }

  claim if succeeds { db.vote_of(number, tx.user_id) == vote }
  claim db.keeps_other_ballots(old db, number, tx.user_id)
  claim identical(tx, old tx)  // so it queues no mail, which could give the voter away

  check_paper(db, user, seen)
  db.cast(seen.value.number, tx.user_id, vote, tx.now)
}

// allow(mass-assignment): the vote that they saw is only compared
export mutation withdraw(user: User, edit db: State, edit tx: Tx, seen: Seen<Paper>) {
  spec number = seen.value.number
  claim if (old db).is_in_order() {
    succeeds == (is_current(old db, user, seen.value) and (old db).is_open_at(number, tx.now))
  }

  claim if succeeds { db.vote_of(number, tx.user_id) is none }
  claim db.keeps_other_ballots(old db, number, tx.user_id)
  claim identical(tx, old tx)

  check_paper(db, user, seen)
  db.withdraw(seen.value.number, tx.user_id, tx.now)
}

// The member's ballots that could give bonus votes to their ballot on this question, in the order
// that the questions were posted.
export query move_sources(user: User, db: State, now: Now, number: Int) -> List<Paper> {
  // It lists just those that the ballot box would take a bonus vote from, as they now stand.
  claim succeeds == (db.questions.row(number) is not none)
  claim if succeeds and db.is_in_order() {
    every paper in result {
      db.allows_move(paper.number, number, user.id, 1, now) and is_current(db, user, paper)
    }
  }

  claim every source: Int {
    if succeeds and db.is_in_order() and db.allows_move(source, number, user.id, 1, now) {
      any paper in result { paper.number == source }
    }
  }

  target = access.question(db, user, number)
  has_side = access.own_vote(db, user, number)?.side is some(:yes | :no)
  if not (has_side and target.takes_ballots(now)) { return [] }

  access.questions(db, user)
    .filter(((other, it)) => other != number and it.year == target.year and it.takes_ballots(now))
    .map(((other, question)) => paper_for(db, user, other, question))
    .filter(paper => (paper.earlier_vote?.bonus else 0) > 0)
}

// allow(mass-assignment): the votes that they saw are only compared
export mutation move_bonus(
  user: User,
  edit db: State,
  edit tx: Tx,
  source: Seen<Paper>,
  target: Seen<Paper>,
  count: Int,
) {
  spec giving = source.value.number
  spec receiving = target.value.number
  claim if (old db).is_in_order() and user.id == old tx.user_id {
    succeeds
      == (is_current(old db, user, source.value)
        and is_current(old db, user, target.value)
        and (old db).allows_move(giving, receiving, user.id, count, tx.now))
  }

  claim if succeeds {
    db.has_only_moved(old db, giving, receiving, tx.user_id, count)
  } else {
    identical(db, old db)
  }

  claim identical(tx, old tx)

  // This comes first, so that a canceled question isn't reported as a changed ballot.
  _ = db.year_of_move(source.value.number, target.value.number, tx.now)
  for seen in [source, target] {
    number = seen.value.number
    seen.check_unchanged(
      paper_for(db, user, number, db.open_question(number)),
      message: "Your ballot on question {number} has changed since you saw it. Look again, and then choose.",
    )
  }

  db.move_bonus(source.value.number, target.value.number, tx.user_id, count, tx.now)
}

fn check_paper(db: State, user: User, seen: Seen<Paper>) {
  number = seen.value.number
  seen.check_unchanged(
    paper_for(db, user, number, db.open_question(number)),
    message: "The question or your ballot has changed since you saw it. Look again, and then choose.",
  )
}

fn paper_for(db: State, user: User, number: Int, question: state.Question) -> Paper {
  state.Wording { title, background } = question.wording
  Paper { number, title, background, earlier_vote: access.own_vote(db, user, number) }
}

// ## What the claims mean

spec fn Supply.is_true_of(self, db: State, member_id: Text, year: Int) -> Bool {
  @was_invited_after == db.has_missed((member_id, year))
    and @allowance == (if @was_invited_after { 0 } else { db.supply_of(year) })
    and @held == db.held_by(member_id, year)
    and @spent == db.spent_by(member_id, year)
    and @left + @held + @spent == @allowance
    and @left >= 0
}

spec fn is_current(db: State, user: User, paper: Paper) -> Bool {
  db.questions.row(paper.number) is some(question)
    and paper.title == question.wording.title
    and paper.background == question.wording.background
    and paper.earlier_vote == db.vote_of(paper.number, user.id)
}
