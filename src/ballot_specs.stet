// The terms in which the claims about ballots are stated. These are never built. They call none of
// the code that they judge, so a slip in that code can't change them too.
part of state

spec fn inside<T>(sealed: Private<T>) -> T? { sealed.read(read_as(sealed.owner)) }

// Whether each of the tally's four figures adds up this question's ballots, and no others.
pub spec fn State.adds_up_to(self, number: Int, tally: Tally) -> Bool {
  tally.yes.ballots == @ballots_for(number, :yes)
    and tally.yes.bonus == @bonus_for(number, :yes)
    and tally.no.ballots == @ballots_for(number, :no)
    and tally.no.bonus == @bonus_for(number, :no)
}

spec fn State.ballots_for(self, number: Int, side: votes.Side) -> Int {
  @ballots.entries().count(((key, sealed)) => key.0 == number and inside(sealed)?.vote.side == side)
}

spec fn State.bonus_for(self, number: Int, side: votes.Side) -> Int {
  @ballots.entries().sum(((key, sealed)) => match inside(sealed) {
    some(ballot) if key.0 == number and ballot.vote.side == side => ballot.vote.bonus
    else => 0
  })
}
