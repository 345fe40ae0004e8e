// A decision, in words.
import locale
import ../../share/quorum
import ../../share/votes { Tally }
import ../../share/words { Outcome }
import ../../src/questions { Decision, Question }

pub fn explanation(tally: Tally) -> Literal {
  Tally { yes, no, abstentions } = tally
  is_tied = yes.weight() == no.weight()
  if tally.is_turned_around() {
    return how_it_turned(tally.passes(), was_tied: yes.ballots == no.ballots, is_tied)
  }

  if yes.ballots + no.ballots == 0 {
    return if abstentions == 0 { "Nobody voted." } else { "Every ballot was an abstention." }
  }

  if is_tied {
    return "It was a tie, and a motion needs more votes for than against."
  }

  if yes.bonus + no.bonus == 0 {
    "Nobody added bonus votes."
  } else {
    "Bonus votes didn't change the outcome."
  }
}

table how_it_turned(has_passed: Bool, was_tied: Bool, is_tied: Bool) -> Literal {
  true  | true  | _     => "Members were evenly split, and bonus votes broke the tie."
  true  | false | _     => "More members said No, but bonus votes carried it."
  false | _     | true  => "More members said Yes, but bonus votes made it a tie, and a tie fails."
  false | _     | false => "More members said Yes, but bonus votes defeated it."
}

pub fn turnout(question: Question) -> Text {
  quorum.turnout(question.ballot_count, question.ballots_needed)
}

pub fn lapse(question: Question) -> Text {
  words.lapse(question.ballot_count, question.ballots_needed)
}

// These two give a paragraph to paste into the club's minutes.
pub fn minute(question: Question, decision: Decision) -> Text {
  Decision { closed_at, tally } = decision
  """
    Question {question.number}: {question.proposal.title}
    {words.verdict(tally).label} on {locale.moment_date(closed_at, :long)}. {explanation(tally)}
    {words.without_bonuses(tally)}
    {words.with_bonuses(tally)}
    {words.abstentions_and_turnout(tally, question.ballot_count, question.ballots_needed)}
    """
}

pub fn lapse_minute(question: Question, at: Moment) -> Text {
  """
    Question {question.number}: {question.proposal.title}
    {Outcome.lapsed.label} on {locale.moment_date(at, :long)}. {lapse(question)}
    """
}
