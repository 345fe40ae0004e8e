// The words that both the page and the server use, so that a mail reads as the minutes do.
import ./quorum
import ./votes { Tally }

pub fn bonus_votes(count: Int) -> Text { count.with_noun("bonus vote", "bonus votes") }

// How a question came out.
pub table Outcome | label: Str {
  passed          | "Passed"
  failed          | "Failed"
  lapsed          | "No quorum"
  canceled        | "Canceled"
}

pub fn verdict(tally: Tally) -> Outcome {
  if tally.passes() { :passed } else { :failed }
}

// These three are the lines of a result. A mail leads with the first, and the minutes with the
// second.
pub fn with_bonuses(tally: Tally) -> Text {
  "With bonus votes: {tally.yes.weight()} for, {tally.no.weight()} against."
}

pub fn without_bonuses(tally: Tally) -> Text {
  "Without bonus votes: {tally.yes.ballots} for, {tally.no.ballots} against."
}

pub fn abstentions_and_turnout(tally: Tally, ballot_count: Int, needed: Int) -> Text {
  "Abstentions: {tally.abstentions}.\nIt had {quorum.turnout(ballot_count, needed)}."
}

pub fn lapse(ballot_count: Int, needed: Int) -> Text {
  "It had {quorum.turnout(ballot_count, needed)}, so it has neither passed nor failed."
}
