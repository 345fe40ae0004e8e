// The rules about when a question and its wording can no longer change.
part of state

fn question_rules(before: State, after: State, edit tx: saved_state.Tx) {
  kept_voted_wording_stays = tx.keeps_rule(
    "a question that has a ballot keeps its wording",
    voted_wording_stays(before, after),
  )
  proved require kept_voted_wording_stays

  kept_worded_in_own_year = tx.keeps_rule(
    "no question is reworded after its year has ended",
    worded_in_own_year(before, after, tx.now),
  )
  proved require kept_worded_in_own_year

  kept_ended_questions_stay =
    tx.keeps_rule("a question that's over never changes again", ended_questions_stay(before, after))
  proved require kept_ended_questions_stay
}

fn voted_wording_stays(before: State, after: State) -> Bool {
  after.questions.all_changes(before.questions, (number, old_question, new_question) => {
    earlier = old_question else return true
    new_question?.wording == earlier.wording or after.ballots.count_under(number) == 0
  })
}

// New words make a new question, which mustn't take an old year's bonus votes.
fn worded_in_own_year(before: State, after: State, now: Moment) -> Bool {
  after.questions.all_changes(before.questions, (_, old_question, new_question) => {
    question = new_question else return true
    old_question?.wording == question.wording or after.year_at(now) <= question.year
  })
}

fn ended_questions_stay(before: State, after: State) -> Bool {
  after.questions.all_old_rows(before.questions, question => question.status is :open)
}
