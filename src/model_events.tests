// What can happen in a club, for model_agreement.tests to draw. The ranges are small, so that
// events often meet.
import ./model { Guest, Person }
import ../share/quorum { Percent }
import ../share/votes { Side }

// A question, counting back from the latest, and going round again if there are too few.
pub type Recent = Int where 0 <= it <= 3

pub type DaysAhead = Int where -2 <= it <= 2
pub type Amount = Int where 0 <= it <= 8
pub type Count = Int where -1 <= it <= 4
pub type Allowance = Int where 1 <= it <= 8

// A ballot that someone tries to cast.
pub data Slip { member: Person, question: Recent, side: Side, bonus: Amount }
  where side is not :abstain or bonus == 0  // as in a `Vote`

pub type Event =
  | close(Recent)
  | cancel(Recent)
  | withdraw(member: Person, question: Recent)
  | move_bonus(member: Person, from: Recent, to: Recent, count: Count)
  | post
  | change_supply(Allowance)
  | change_quorum(Percent)
  | set_day(question: Recent, ahead: DaysAhead?)
  | set_far_day(question: Recent, beyond_limit: DaysAhead)
  | next_day
  | half_a_year
  | leave_or_join(Person)
  | rename(member: Person, like: Person)
  | invite(guest: Guest, is_in_capitals: Bool)
  | withdraw_invitation
  | crash

// Some voting comes before the events, or most questions would end with no ballots.
pub data Round { slips: List<Slip>, events: List<Event> } where slips.size <= 6 and events.size <= 3
