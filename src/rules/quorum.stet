// The rules about the quorum.
part of state

fn quorum_rules(before: State, after: State, edit tx: saved_state.Tx) {
  kept_quorum_change_is_entered = tx.keeps_rule(
    "every change of the quorum is in the history",
    quorum_change_is_entered(before, after),
  )
  proved require kept_quorum_change_is_entered

  kept_ballots_needed_stays = tx.keeps_rule(
    "how many ballots a question needs never changes",
    ballots_needed_stays(before, after),
  )
  proved require kept_ballots_needed_stays

  kept_counted_or_lapsed = tx.keeps_rule(
    "a question is counted if it has the ballots that it needed, and otherwise lapses",
    counted_or_lapsed(before, after),
  )
  proved require kept_counted_or_lapsed
}

fn quorum_change_is_entered(before: State, after: State) -> Bool {
  (from, to) = (before.settings.quorum, after.settings.quorum)
  from == to or is_entered(before, after, :quorum(from, to))
}

fn ballots_needed_stays(before: State, after: State) -> Bool {
  after.questions.all_changes(before.questions, (_, old_question, new_question) => {
    old_question is none or old_question?.ballots_needed == new_question?.ballots_needed
  })
}

fn counted_or_lapsed(before: State, after: State) -> Bool {
  after.questions.all_changes(before.questions, (number, _, new_question) => {
    question = new_question else return true
    match question.status {
      :open | :canceled(_) => true
      :closed(_, _) => after.ballots.count_under(number) >= question.ballots_needed
      :lapsed(_, ballot_count) => ballot_count == before.ballots.count_under(number)
        and ballot_count < question.ballots_needed
    }
  })
}
