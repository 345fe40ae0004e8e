// A claim that a call succeeds says nothing of a call that panics, so these rule that out for the
// ballot box. Nothing calls them. The store's own checks on a walk are let off.
part of state

pub fn casting_never_panics(edit db: State, number: Int, member_id: Str, vote: Vote, now: Moment) {
  proved require db.is_in_order()
  claim never panics

  // So taking out their earlier ballot can't leave a total below zero.
  prove db.bonus_of(number, member_id)
    <= db.on_ballots((member_id, db.questions.row(number)?.year else 0))
  db.cast(number, member_id, vote, now)
}

pub fn withdrawing_never_panics(edit db: State, number: Int, member_id: Str, now: Moment) {
  proved require db.is_in_order()
  claim never panics

  // So taking out their earlier ballot can't leave a total below zero.
  prove db.bonus_of(number, member_id)
    <= db.on_ballots((member_id, db.questions.row(number)?.year else 0))
  db.withdraw(number, member_id, now)
}

pub fn moving_never_panics(
  edit db: State,
  source: Int,
  target: Int,
  member_id: Str,
  count: Int,
  now: Moment,
) {
  proved require db.is_in_order()
  claim never panics

  db.move_bonus(source, target, member_id, count, now)
}

// A lapse discards the ballots as a cancellation does, so the note on that applies here too.
pub fn closing_never_panics(edit db: State, number: Int, now: Moment) {
  claim never panics except [
    State.take_out,
    store.panic_too_many_rows,
    store.panic_key_has_wrong_type,
    store.panic_missing_row,
  ]

  db.close(number, now)
}

// The proof for withdrawing covers one `take_out`, but this one doesn't follow it round a loop.
pub fn canceling_never_panics(edit db: State, number: Int, now: Moment) {
  claim never panics except [
    State.take_out,
    store.panic_too_many_rows,
    store.panic_key_has_wrong_type,
  ]

  db.cancel(number, now)
}
