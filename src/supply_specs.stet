// What a member's held and spent bonus votes are, question by question, and the proof that the
// saved total is those two added together.
part of state

pub spec fn State.supply_of(self, year: Int) -> Int {
  @allowances.row(year) else @settings.allowance
}

pub spec fn State.held_by(self, member_id: Text, year: Int) -> Int {
  @questions.entries().sum(((number, question)) => {
    if question.year == year and question.status is :open {
      @bonus_of(number, member_id)
    } else {
      0
    }
  })
}

pub spec fn State.spent_by(self, member_id: Text, year: Int) -> Int {
  @questions.entries().sum(((number, question)) => {
    if question.year == year and question.status is :closed(_, _) {
      @bonus_of(number, member_id)
    } else {
      0
    }
  })
}

pub spec fn State.bonus_of(self, number: Int, member_id: Text) -> Int {
  @vote_of(number, member_id)?.bonus else 0
}

pub proof fn a_total_is_held_or_spent(db: State, member_id: Text, year: Int) {
  require db.is_in_order()
  require db.questions.entries().size <= Size.max_items()  // as is true of any that code has listed
  claim db.total_of((member_id, year)) == db.held_by(member_id, year) + db.spent_by(member_id, year)

  account = (member_id, year)
  ballots = db.ballots.contents()
  questions = db.questions.entries()
  prove db.total_of(account) == db.on_ballots(account)
  prove db.on_ballots(account) == ballots.entry_list().sum(entry => charge(entry.value, account))
  sum_by_question(ballots, questions, account)
  prove every (number, question) in questions {
    charge(ballots.get((number, member_id)), account)
      == if question.year == year and question.status is :open | :closed(_, _) {
        db.bonus_of(number, member_id)
      } else {
        0
      }
  }
}

spec fn State.stake_in(self, number: Int, account: (Text, Int)) -> Int {
  charge(@ballots.row((number, account.0)), account)
}

// What a ballot costs an account.
spec fn charge(row: Private<Ballot>?, account: (Text, Int)) -> Int {
  sealed = row else return 0
  ballot = inside(sealed) else return 0
  if (sealed.owner, ballot.year) == account { ballot.vote.bonus } else { 0 }
}

// Adding up all of the ballots gives the same as looking up the member's on each question.
proof fn sum_by_question(
  ballots: SpecMap<(Int, Text), Private<Ballot>>,
  questions: [(Int, Question)],
  account: (Text, Int),
) {
  require every j in 0..questions.size {
    every i in 0..j { questions[i].0 != questions[j].0 }
  }

  require every key: (Int, Text) {
    if charge(ballots.get(key), account) != 0 {
      key.1 == account.0 and any (number, _) in questions { number == key.0 }
    }
  }

  claim ballots.entry_list().sum(entry => charge(entry.value, account))
    == questions.sum(((number, _)) => charge(ballots.get((number, account.0)), account))

  if questions.first() is some((first, _)) {
    sum_by_question(ballots.without((first, account.0)), questions[1..], account)
  }
}
