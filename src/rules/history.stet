// The rules about the history. The one that a change of the quorum is entered is in quorum.stet.
part of state

fn history_rules(before: State, after: State, edit tx: saved_state.Tx) {
  kept_entries_stay =
    tx.keeps_rule("no entry in the history is ever changed or lost", entries_stay(before, after))
  proved require kept_entries_stay

  kept_new_entry_is_signed = tx.keeps_rule(
    "a new entry comes last, and says which secretary made it and when",
    new_entry_is_signed(before, after, tx),
  )
  proved require kept_new_entry_is_signed

  kept_invitations_are_entered = tx.keeps_rule(
    "every invitation and every withdrawal is in the history",
    invitations_are_entered(before, after, tx.user_id),
  )
  proved require kept_invitations_are_entered

  kept_placed_in_history = tx.keeps_rule(
    "a question notes where the history stood when it was posted, and when it ended",
    placed_in_history(before, after),
  )
  proved require kept_placed_in_history
}

fn entries_stay(before: State, after: State) -> Bool {
  after.history.all_old_rows(before.history, _ => false)
}

fn new_entry_is_signed(before: State, after: State, tx: saved_state.Tx) -> Bool {
  after.history.all_changes(before.history, (number, _, new_entry) => {
    entry = new_entry else return true
    number == before.history.size() + 1
      and is_by_secretary(tx)
      and entry.secretary.id == tx.user_id
      and entry.at == tx.now
  })
}

// Only a secretary who is added as the server starts adds themselves.
fn invitations_are_entered(before: State, after: State, user_id: Str) -> Bool {
  after.names.all_changes(before.names, (id, old_name, new_name) => match (old_name, new_name) {
    (none, some(name)) =>
      id == user_id or is_entered(before, after, :membership(:invited, Party { id, name }))
    (some(name), none) => is_entered(before, after, :membership(:withdrawn, Party { id, name }))
    else => true
  })
}

fn is_entered(before: State, after: State, event: Event) -> Bool {
  after.history.get(before.history.size() + 1)?.event == event
}

fn placed_in_history(before: State, after: State) -> Bool {
  so_far = after.history.size()
  after.questions.all_changes(before.questions, (_, old_question, new_question) => {
    question = new_question else return true
    question.history_when_posted == (old_question?.history_when_posted else so_far)
      and question.history_when_ended == match question.status {
        :open => old_question?.history_when_ended
        :canceled(_) => some(so_far)
        :closed(_, _) | :lapsed(_, _) => some(after.history_by_end_of(question))
      }
  })
}
