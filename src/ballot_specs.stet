// The terms in which the claims about ballots are stated. These are never built. They call none of
// the code that they judge, so a slip in that code can't change them too.
part of state

spec fn inside<T>(sealed: Private<T>) -> T? { sealed.read(read_as(sealed.owner)) }

pub spec fn State.vote_of(self, number: Int, member_id: Text) -> Vote? {
  inside(try @ballots.row((number, member_id)))?.vote
}

pub spec fn State.keeps_other_ballots(self, before: State, number: Int, member_id: Text) -> Bool {
  @ballots.differs_only_at(before.ballots, (number, member_id))
}

pub spec fn State.turnout(self, number: Int) -> Int { @ballots.count_in(:under(number)) }

pub spec fn State.is_open(self, number: Int) -> Bool {
  @questions.row(number)?.status is some(:open)
}

// Whether it's open, and any deadline that it has is still to come.
pub spec fn State.is_open_at(self, number: Int, now: Moment) -> Bool {
  @is_open(number) and if @deadline_of(number) is some(end) { now < end }
}

pub spec fn State.deadline_of(self, number: Int) -> Moment? {
  question = try @questions.row(number)
  day = try question.vote_by
  if question.is_day_binding { deadline.after(day) } else { none }
}

// Whether the question is open, and the member's ballots would be within its year's supply with
// this vote in place of any that they have on it. They have no supply for a year that they missed.
pub spec fn State.has_room_for(self, number: Int, member_id: Text, vote: Vote) -> Bool {
  question = @questions.row(number) else return false
  replaced = @vote_of(number, member_id)?.bonus else 0
  question.status is :open
    and (vote.bonus == 0 or not @has_missed((member_id, question.year)))
    and @on_ballots((member_id, question.year)) - replaced + vote.bonus
      <= (@allowances.row(question.year) else 0)
}

// ## Moves

// Whether the member may move this many bonus votes. What they have left plays no part.
pub spec fn State.allows_move(
  self,
  source: Int,
  target: Int,
  member_id: Text,
  count: Int,
  now: Moment,
) -> Bool {
  source != target
    and @is_open_at(source, now)
    and @is_open_at(target, now)
    and @questions.row(source)?.year == @questions.row(target)?.year
    and @vote_of(target, member_id)?.side is some(:yes | :no)
    and 1 <= count <= @bonus_of(source, member_id)
}

// Whether that many have gone from the one ballot to the other, and all else is as it was.
pub spec fn State.has_only_moved(
  self,
  before: State,
  source: Int,
  target: Int,
  member_id: Text,
  count: Int,
) -> Bool {
  @bonus_of(source, member_id) == before.bonus_of(source, member_id) - count
    and @bonus_of(target, member_id) == before.bonus_of(target, member_id) + count
    and @vote_of(source, member_id)?.side == before.vote_of(source, member_id)?.side
    and @vote_of(target, member_id)?.side == before.vote_of(target, member_id)?.side
    and identical(self, State { ..before, ballots: @ballots })
    and every key: (Int, Text) {
      key == (source, member_id)
        or key == (target, member_id)
        or identical(@ballots.row(key), before.ballots.row(key))
    }
}

spec fn State.is_filed(self, number: Int, member_id: Text) -> Bool {
  @ballots.row((number, member_id)) is some(sealed)
    and sealed.owner == member_id
    and inside(sealed)?.year == @questions.row(number)?.year
}

// ## Results

pub spec fn State.has_quorum(self, number: Int) -> Bool {
  @questions.row(number) is some(question) and @turnout(number) >= question.ballots_needed
}

// Whether the question has been counted if it had its quorum before, and has lapsed if it didn't.
pub spec fn State.was_decided(self, before: State, number: Int) -> Bool {
  match @questions.row(number)?.status {
    some(:closed(_, tally)) => before.has_quorum(number) and before.adds_up_to(number, tally)
    some(:lapsed(_, _)) => not before.has_quorum(number)
    else => false
  }
}

// Whether each of the tally's five figures adds up this question's ballots, and no others.
pub spec fn State.adds_up_to(self, number: Int, tally: Tally) -> Bool {
  tally.yes.ballots == @ballots_for(number, :yes)
    and tally.yes.bonus == @bonus_for(number, :yes)
    and tally.no.ballots == @ballots_for(number, :no)
    and tally.no.bonus == @bonus_for(number, :no)
    and tally.abstentions == @ballots_for(number, :abstain)
}

spec fn State.ballots_for(self, number: Int, side: votes.Side) -> Int {
  @ballots.entries().count(((key, sealed)) => key.0 == number and inside(sealed)?.vote.side == side)
}

spec fn State.bonus_for(self, number: Int, side: votes.Side) -> Int {
  @ballots.entries().sum(((key, sealed)) => match inside(sealed) {
    some(ballot) if key.0 == number and ballot.vote.side == side => ballot.vote.bonus
    else => 0
  })
}

// The first `posted` entries came before the question, whatever the clock said.
spec fn entries_before(entries: [(Int, HistoryEntry)], posted: Int, end: Moment) -> Int {
  entries.count(((position, entry)) => position <= posted or entry.at < end)
}

// ## The books

// True of every state that the server can be in, as `State.invariants` proves. Other claims rest on
// it, since a proof otherwise starts from any rows at all.
pub spec fn State.is_in_order(self) -> Bool {
  @ballots_are_filed()
    and @totals_are_filed()
    and @years_have_supplies()
    and @totals_are_right()
    and @totals_are_within_supply()
    and @missed_years_are_unused()
}

pub proof fn a_new_club_is_in_order() { claim State {}.is_in_order() }

spec fn State.ballots_are_filed(self) -> Bool {
  every key: (Int, Text) {
    if @ballots.row(key) is some(sealed) {
      sealed.owner == key.1
        and @questions.row(key.0) is some(question)
        and inside(sealed)?.year == question.year
        and question.status is :open | :closed(_, _)
    }
  }
}

spec fn State.totals_are_filed(self) -> Bool {
  every account: (Text, Int) {
    if @committed.row(account) is some(total) { total.owner == account.0 }
  }
}

spec fn State.years_have_supplies(self) -> Bool {
  every number: Int {
    if @questions.row(number) is some(question) { @allowances.row(question.year) is not none }
  }
}

spec fn State.totals_are_right(self) -> Bool {
  every account: (Text, Int) { unexplained(self, account) == 0 }
}

spec fn State.totals_are_within_supply(self) -> Bool {
  every account: (Text, Int) { @total_of(account) <= (@allowances.row(account.1) else 0) }
}

spec fn State.missed_years_are_unused(self) -> Bool {
  every account: (Text, Int) {
    if @has_missed(account) { @total_of(account) == 0 }
  }
}

// Whether the member was invited twelve months or more after the year began.
pub spec fn State.has_missed(self, account: (Text, Int)) -> Bool {
  (member_id, year) = account
  moment = @invited_at.row(member_id) else return false
  day = time.date_of(moment)
  (Int(day.year) - year) * 12 + day.month - @settings.first_month.number >= 12
}

// An account is a member's id and a year.
pub spec fn State.total_of(self, account: (Text, Int)) -> Int {
  if @committed.row(account) is some(total) { inside(total) else 0 } else { 0 }
}

// How much of a member's total for a year isn't on any of their ballots.
spec fn unexplained(db: State, account: (Text, Int)) -> Int {
  db.total_of(account) - db.on_ballots(account)
}

spec fn State.on_ballots(self, account: (Text, Int)) -> Int {
  @ballots.sum(sealed => {
    ballot = sealed.read(read_as(sealed.owner))
    if (sealed.owner, ballot?.year else 0) == account { ballot?.vote.bonus else 0 } else { 0 }
  })
}

// ## Secrets

// Whether two clubs agree in all that this member may know. The other members' ballots and totals
// can be any at all, so long as each question has as many ballots in both.
pub spec fn State.looks_like(self, other: State, member_id: Text) -> Bool {
  // A new table won't compile until it's listed here.
  State {
    settings,
    names,
    invited_at,
    history,
    muted,
    allowances,
    questions,
    reminders,
    ballots,
    committed: _,
  } = other

  identical(@settings, settings)
    and identical(@names, names)
    and identical(@invited_at, invited_at)
    and identical(@history, history)
    and identical(@muted, muted)
    and identical(@allowances, allowances)
    and identical(@questions, questions)
    and identical(@reminders, reminders)
    and every number: Int { @turnout(number) == other.turnout(number) }
    and every number: Int {
      identical(@ballots.row((number, member_id)), ballots.row((number, member_id)))
    }
    and every year: Int {
      @total_of((member_id, year)) == other.total_of((member_id, year))
    }
}
