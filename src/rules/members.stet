// The rules about the list of members, their names and their notices.
part of state

fn member_rules(before: State, after: State, edit tx: saved_state.Tx) {
  kept_renames_no_other = tx.keeps_rule(
    "once I have a name, only I can change it",
    renames_no_other(before, after, tx.user_id),
  )
  proved require kept_renames_no_other

  tx.guard_rule(
    "only a secretary can put someone else on the list of members, or take them off it",
    is_by_secretary(tx) or only_own_name(before, after, tx.user_id),
  )

  tx.guard_rule(
    "whoever is added is saved with when they were invited",
    newcomers_are_dated(before, after, tx.now),
  )

  kept_invitation_dates_stay =
    tx.keeps_rule("when someone was invited never changes", invitation_dates_stay(before, after))
  proved require kept_invitation_dates_stay

  tx.guard_rule("only I can turn off my notices", only_own_notices(before, after, tx.user_id))
}

fn renames_no_other(before: State, after: State, user_id: Str) -> Bool {
  after.names.all_changes(before.names, (member_id, old_name, new_name) => {
    old_name is none or new_name is none or old_name == new_name or member_id == user_id
  })
}

// Everyone has a name from when they're added until their invitation is withdrawn, so the names are
// the list of members.
fn only_own_name(before: State, after: State, user_id: Str) -> Bool {
  after.names.all_changes(before.names, (member_id, _, _) => member_id == user_id)
}

fn newcomers_are_dated(before: State, after: State, now: Moment) -> Bool {
  after.names.all_changes(before.names, (member_id, old_name, new_name) => {
    old_name is not none or new_name is none or after.invited_at.get(member_id) == now
  })
}

fn invitation_dates_stay(before: State, after: State) -> Bool {
  after.invited_at.all_changes(before.invited_at, (member_id, _, _) => {
    not (before.names.has(member_id) and after.names.has(member_id))
  })
}

fn only_own_notices(before: State, after: State, user_id: Str) -> Bool {
  after.muted.all_changes(before.muted, (member_id, _, _) => member_id == user_id)
}
