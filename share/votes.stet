// What's written on a ballot, and how ballots decide a motion. The page uses this too, so the
// verdict that it shows comes from the code that's proved here.
import json { Json }

// An abstention is a ballot that's on neither side.
pub table Side | label: Str {
  yes          | "Yes"
  no           | "No"
  abstain      | "Abstain"
}

pub type Bonus = Int where 0 <= it <= 20, "Choose from 0 to 20 bonus votes."

// One ordinary vote, and the bonus votes that go with it.
pub data Vote { side: Side, bonus: Bonus }
  where side is not :abstain or bonus == 0, "An abstention takes no bonus votes."

pub Vote is Json

// What one side got. Each of its ballots is one ordinary vote.
pub data Support { ballots: Size, bonus: Size }

pub Support is Json

pub fn Support.weight(self) -> Int { @ballots + @bonus }

pub data Tally { yes: Support, no: Support, abstentions: Size = 0 }

pub Tally is Json

pub fn count(votes: [Vote]) -> Tally {
  claim result.yes.ballots == ballots_on(:yes, votes)
    and result.no.ballots == ballots_on(:no, votes)
  claim result.abstentions == ballots_on(:abstain, votes)
  claim result.yes.bonus == bonus_on(:yes, votes) and result.no.bonus == bonus_on(:no, votes)
  claim result.yes.ballots + result.yes.bonus == weight_on(:yes, votes)
  claim result.no.ballots + result.no.bonus == weight_on(:no, votes)

  var yes = Support { ballots: 0, bonus: 0 }, no = Support { ballots: 0, bonus: 0 }
  var abstentions: Size = 0
  for vote in votes {
    if vote.side is :abstain {
      abstentions += 1
      continue
    }

    edit support = if vote.side is :yes { yes } else { no }
    support.ballots += 1
    support.bonus += vote.bonus
  }

  Tally { yes, no, abstentions }
}

pub fn Tally.passes(self) -> Bool { @yes.weight() > @no.weight() }

pub fn Tally.passes_without_bonuses(self) -> Bool { @yes.ballots > @no.ballots }

pub fn Tally.is_turned_around(self) -> Bool { @passes() != @passes_without_bonuses() }

// ## What's proved

pub spec fn ballots_on(side: Side, votes: [Vote]) -> Int { votes.count(vote => vote.side == side) }

pub spec fn bonus_on(side: Side, votes: [Vote]) -> Int {
  votes.sum(vote => if vote.side == side { vote.bonus } else { 0 })
}

spec fn weight_on(side: Side, votes: [Vote]) -> Int {
  votes.sum(vote => if vote.side == side { 1 + vote.bonus } else { 0 })
}

pub proof fn a_motion_needs_strictly_more_weight(votes: [Vote]) {
  claim count(votes).passes() == (weight_on(:yes, votes) > weight_on(:no, votes))
  claim count(votes).passes_without_bonuses()
    == (votes.count(vote => vote.side is :yes) > votes.count(vote => vote.side is :no))
}

pub proof fn nothing_passes_that_nobody_voted_for(votes: [Vote]) {
  claim if votes.all(vote => vote.side is not :yes) { not count(votes).passes() }
}

pub proof fn voting_never_hurts_my_side(others: [Vote], mine: Vote, everyone: [Vote]) {
  require everyone == others + [mine]
  claim if mine.side is :yes and count(others).passes() { count(everyone).passes() }
  claim if mine.side is :no and count(everyone).passes() { count(others).passes() }
}

pub proof fn abstaining_helps_neither_side(others: [Vote], mine: Vote, everyone: [Vote]) {
  require everyone == others + [mine] and mine.side is :abstain
  claim count(everyone).yes == count(others).yes and count(everyone).no == count(others).no
}

pub proof fn a_turnaround_would_have_gone_the_other_way(votes: [Vote]) {
  claim count(votes).is_turned_around()
    == ((weight_on(:yes, votes) > weight_on(:no, votes))
      != (ballots_on(:yes, votes) > ballots_on(:no, votes)))
}

// Strong feeling is never credited with a result unless the side that won had more of it.
pub proof fn a_turnaround_takes_more_bonus_votes(votes: [Vote]) {
  claim if count(votes).is_turned_around() {
    if count(votes).passes() {
      bonus_on(:yes, votes) > bonus_on(:no, votes)
    } else {
      bonus_on(:no, votes) > bonus_on(:yes, votes)
    }
  }
}
