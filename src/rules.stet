// The rules that every change has to follow, whichever mutation or job made it. A change that broke
// one would save nothing. For each `keeps_rule`, `stet prove` also shows that no change ever does.
// The folder rules/ has a file for each subject, and rules.tests breaks each rule on purpose.
part of state

pub State is saved_state.Stored {
  keeps_members = true
  keeps_jobs = true
  staff_role = Role.secretary.rank  // The lowest rank for an export that takes `Staff`.

  fn rules(before: State, after: State, edit tx: saved_state.Tx) {
    // A new table won't compile until it's listed here, so that nobody forgets to give it rules.
    State {
      settings: _,
      names: _,
      invited_at: _,
      history: _,
      muted: _,
      allowances: _,
      questions: _,
      reminders: _,
      ballots: _,
      committed: _,
    } = after

    // This one spans several subjects. It also has to stay here: the prover only carries the other
    // files' `proved require` lines on to each change if this function has one of its own.
    kept_only_by_secretary = tx.keeps_rule(
      "only a secretary can change the settings, or a question that isn't due to close",
      is_by_secretary(tx) or leaves_club_alone(before, after, tx.now),
    )
    proved require kept_only_by_secretary

    member_rules(before, after, edit tx)
    question_rules(before, after, edit tx)
    year_rules(before, after, edit tx)
    deadline_rules(before, after, edit tx)
    quorum_rules(before, after, edit tx)
    ballot_rules(before, after, edit tx)
    history_rules(before, after, edit tx)
  }

  // A release also tests these on the rows that it starts with.
  fn invariants(before: State, after: State, edit checks: saved_state.Checks) {
    bookkeeping_rules(before, after, edit checks)
    proved require if before.is_in_order() and checks.have_passed() { after.is_in_order() }
  }
}

fn is_by_secretary(tx: saved_state.Tx) -> Bool { tx.role >= Role.secretary.rank }

fn leaves_club_alone(before: State, after: State, now: Moment) -> Bool {
  after.settings == before.settings
    and after.allowances.all_changes(before.allowances, (_, _, _) => false)
    and after.questions.all_changes(before.questions, (_, old_question, _) => {
      old_question is some(question) and question.is_due(now)
    })
}
