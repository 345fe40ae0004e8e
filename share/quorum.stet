// How many ballots a question needs. The page and the mail word that alike.

pub type Percent = Int where 0 <= it <= 100, "Choose a whole number from 0 to 100."

pub fn ballots_needed(quorum: Percent, voter_count: Size) -> Size {
  // It's the fewest that make up that share of the voters.
  claim (result - 1) * 100 < quorum * voter_count <= result * 100

  // A full turnout is always enough, and a quorum always takes at least one ballot.
  claim result <= voter_count and if quorum > 0 and voter_count > 0 { result > 0 }

  (quorum * voter_count).ceil_div(100)
}

// As in "2 ballots (3 needed)". A question that needs none has just its number of ballots.
pub fn turnout(ballot_count: Int, needed: Int, noun: Str = "ballot") -> Text {
  ballots = ballot_count.with_noun(noun, "{noun}s")
  if needed == 0 { ballots } else { "{ballots} ({needed} needed)" }
}

test ballots_needed {
  0, 5   => 0
  1, 5   => 1
  60, 5  => 3
  61, 5  => 4
  100, 5 => 5
}
