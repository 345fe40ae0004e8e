// The rules about ballots and results. Those about what ballots cost are in books.stet.
part of state

fn ballot_rules(before: State, after: State, edit tx: saved_state.Tx) {
  kept_results_are_true =
    tx.keeps_rule("a result is the sum of its ballots", results_are_true(before, after))
  proved require kept_results_are_true

  kept_bonus_votes_are_returned = tx.keeps_rule(
    "a cancellation or a lapse returns the bonus votes",
    bonus_votes_are_returned(before, after),
  )
  proved require kept_bonus_votes_are_returned

  kept_only_own_ballots = tx.keeps_rule(
    "only I can cast, change or withdraw my ballot, and only on an open question before its deadline",
    only_own_ballots(before, after, tx.user_id, tx.now),
  )
  proved require kept_only_own_ballots
}

// `close` calls `count_ballots` too, so it's that function's claim which says that the count is
// right.
fn results_are_true(before: State, after: State) -> Bool {
  after.questions.all_changes(before.questions, (number, _, question) => match question?.status {
    some(:closed(_, tally)) => tally == after.count_ballots(number)
    else => true
  })
}

// By the rules in books.stet, a ballot that's gone no longer counts against anyone's supply.
fn bonus_votes_are_returned(before: State, after: State) -> Bool {
  after.questions.all_changes(before.questions, (number, _, question) => {
    question?.status is not some(:canceled(_) | :lapsed(_, _))
      or after.ballots.count_under(number) == 0
  })
}

fn only_own_ballots(before: State, after: State, user_id: Str, now: Moment) -> Bool {
  after.ballots.all_changes(before.ballots, ((number, member_id), _, new_ballot) => {
    question = after.questions.get(number) else return false
    match question.status {
      :open => member_id == user_id
        and not question.is_due(now)
        and is_filed_rightly(new_ballot, member_id, question)
      :closed(_, _) => false
      :canceled(_) | :lapsed(_, _) => new_ballot is none
    }
  })
}

// A ballot is paid for by the member that it's filed under, out of its question's year.
fn is_filed_rightly(ballot: Private<Ballot>?, member_id: Str, question: Question) -> Bool {
  sealed = ballot else return true
  sealed.owner == member_id and unsealed(sealed).year == question.year
}
