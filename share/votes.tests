// Takes the bonus votes on each Yes and each No, and returns whether the motion passes, and whether
// it was turned around.
fn outcome(yes: [Bonus], no: [Bonus]) -> (Bool, Bool) {
  tally =
    count(yes.map(bonus => Vote { side: :yes, bonus }) + no.map(bonus => Vote { side: :no, bonus }))
  (tally.passes(), tally.is_turned_around())
}

test "a tie fails, and so does a question with no ballots" {
  expect outcome([], []) == (false, false)
  expect outcome([2], [2]) == (false, false)
  expect outcome([1], [0, 0]) == (false, false)
}

test "bonus votes can carry a minority, break a tie, or block a majority" {
  expect outcome([2], [0, 0]) == (true, true)
  expect outcome([1], [0]) == (true, true)
  expect outcome([0, 0], [1]) == (false, true)
}

test "bonus votes that only widen a margin turn nothing around" {
  expect outcome([5, 0], [0]) == (true, false)
  expect outcome([0], [5]) == (false, false)
}

test "an abstention is counted, on neither side" {
  (yes, abstain) = (Vote { side: :yes, bonus: 1 }, Vote { side: :abstain, bonus: 0 })
  expect count([abstain, yes, abstain]) == Tally {
    yes: Support { ballots: 1, bonus: 1 },
    no: Support { ballots: 0, bonus: 0 },
    abstentions: 2,
  }
}
