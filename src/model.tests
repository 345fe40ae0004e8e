// The club's rules, as a plain model. It keeps no totals, and shares no logic with the server.
// model_agreement.tests plays the same events against both.
//
// A method that does something and returns a Bool says whether that was allowed. `at` is a
// question's position in `motions`.
import time { Date }
import ./club_year { Month }
import ./history { MembershipChange }
import ../share/votes { Side, Support, Tally, Vote }

pub type Person = secretary | ann | bo | cy

// These two share an address, and never accept an invitation.
pub type Guest = pat | sam

pub type Stage = open | closed | canceled | lapsed

pub data Motion {
  year: Int,
  stage: Stage = :open,
  needed: Int,
  ballots: Map<Person, Vote> = Map(),
  lapsed_with: Int = 0,
  vote_by: Int? = none,  // as a day's number
  awaits_reminder: Bool = false,
  out_when_posted: List<Person>,
  absentees: Map<Person, Text> = Map(),  // with the names that its page gives them
}

pub type Deed =
  | about(member: Person, name: Text, change: MembershipChange)
  | about_guest(guest: Guest, change: MembershipChange)
  | quorum(from: Int, to: Int)

// A line of the history. `by` is the secretary's name at the time.
pub data Line { deed: Deed, by: Text }

pub data Model {
  first_month: Month,
  next_supply: Int = 5,
  quorum: Int = 0,
  month: Int = 2027 * 12 + 2,  // counted from January of the year 0, so this is March 2027
  day_of_month: Int = 1,       // It's always just after 09:00 UTC.
  fixed_supplies: Map<Int, Int> = Map(),
  motions: List<Motion> = [],
  present: List<Person> = [:secretary],
  first_years: Map<Person, Int> = Map(),  // of those who were invited
  removed: List<Person> = [],
  pending: Guest? = none,
  new_names: Map<Person, Text> = Map(),
  history: List<Line> = [],
}

// ## Members

pub fn Model.join(edit self, member: Person) {
  @present.push(member)
  @first_years[member] = @year()
  @enter_change(member, :invited)
}

pub fn Model.remove(edit self, member: Person) {
  @present.retain(other => other != member)
  @removed.push(member)
  @enter_change(member, :removed)
  name = @name(member)
  for edit motion in @motions {
    if motion.stage is :open { motion.add_absentee(member, name) }
  }
}

pub fn Model.let_back_in(edit self, member: Person) {
  @present.push(member)
  @removed.retain(other => other != member)
  @enter_change(member, :let_back_in)
  name = @name(member)
  for edit motion in @motions {
    if motion.out_when_posted.has(member) { motion.add_absentee(member, name) }
  }
}

fn Motion.add_absentee(edit self, member: Person, name: Text) {
  if not @absentees.has(member) { @absentees[member] = name }
}

// An invitation can be sent again, but can't take the place of another person's.
pub fn Model.invite(edit self, guest: Guest) -> Bool {
  if @pending is some(first) { return first == guest }
  @pending = guest
  @enter(:about_guest(guest, :invited))
  true
}

pub fn Model.withdraw_invitation(edit self) -> Bool {
  guest = @pending.take() else return false
  @enter(:about_guest(guest, :withdrawn))
  true
}

pub fn Model.rename(edit self, member: Person, name: Text) -> Bool {
  if not @present.has(member) { return false }
  @new_names[member] = name
  true
}

pub fn first_name(member: Person) -> Text {
  if member is :secretary { "Secretary" } else { member.name }
}

fn Model.name(self, member: Person) -> Text { @new_names.get(member) else first_name(member) }

// ## Years and supplies

pub fn Model.year(self) -> Int { (@month - Int(@first_month)) / 12 }

// A year that has a question keeps the supply that it had then.
pub fn Model.change_supply(edit self, supply: Int) { @next_supply = supply }

fn Model.supply(self, year: Int) -> Int { @fixed_supplies.get(year) else @next_supply }

pub fn Model.given_to(self, member: Person, year: Int) -> Int {
  if @first_years.get(member) is some(first) and year < first { 0 } else { @supply(year) }
}

pub fn Model.held(self, member: Person, year: Int) -> Int { @bonus_on(member, year, :open) }

pub fn Model.spent(self, member: Person, year: Int) -> Int { @bonus_on(member, year, :closed) }

pub fn Model.left(self, member: Person, year: Int) -> Int {
  @given_to(member, year) - @held(member, year) - @spent(member, year)
}

fn Model.bonus_on(self, member: Person, year: Int, stage: Stage) -> Int {
  @motions
    .filter(motion => motion.year == year and motion.stage == stage)
    .sum(motion => Int(motion.ballots.get(member)?.bonus else 0))
}

// ## Questions and the quorum

pub fn Model.change_quorum(edit self, percent: Int) {
  if percent != @quorum { @enter(:quorum(@quorum, percent)) }
  @quorum = percent
}

pub fn Model.post(edit self) {
  year = @year()
  @fixed_supplies[year] = @supply(year)
  var needed = 0
  while needed * 100 < @quorum * @present.size { needed += 1 }
  @motions.push(Motion { year, needed, out_when_posted: @removed })
}

// A secretary can't close a question that has a day.
pub fn Model.close(edit self, at: Int) -> Bool {
  @motions[at].vote_by is none and @end(at, :closed)
}

pub fn Model.cancel(edit self, at: Int) -> Bool { @end(at, :canceled) }

fn Model.end(edit self, at: Int, stage: Stage) -> Bool {
  if @motions[at].stage != :open { return false }
  edit motion = @motions[at]
  motion.stage = stage
  if stage is :closed and motion.ballots.size < motion.needed {
    motion.stage = :lapsed
    motion.lapsed_with = motion.ballots.size
  }

  if motion.stage is not :closed { motion.ballots.clear() }
  true
}

// ## Ballots

pub fn Model.cast(edit self, member: Person, at: Int, vote: Vote) -> Bool {
  var trial = copy self
  if not trial.withdraw(member, at) { return false }
  trial.motions[at].ballots[member] = vote
  if trial.left(member, @motions[at].year) < 0 { return false }
  self = trial
  true
}

pub fn Model.withdraw(edit self, member: Person, at: Int) -> Bool {
  if not @present.has(member) or @motions[at].stage != :open { return false }
  @motions[at].ballots.retain((voter, _) => voter != member)
  true
}

// This doesn't look at the questions' years. It allows a move only if no year's figures change.
pub fn Model.move_bonus(edit self, member: Person, from: Int, to: Int, count: Int) -> Bool {
  giving = @motions[from].ballots.get(member) else return false
  receiving = @motions[to].ballots.get(member) else return false
  if from == to or count < 1 or count > giving.bonus or receiving.side is :abstain { return false }

  var trial = copy self
  for (at, vote) in [
    (from, Vote { ..giving, bonus: giving.bonus - count }),
    (to, Vote { ..receiving, bonus: receiving.bonus + count }),
  ] {
    if not trial.withdraw(member, at) { return false }
    trial.motions[at].ballots[member] = vote
  }

  for year in @fixed_supplies.keys() {
    if trial.held(member, year) != @held(member, year) { return false }
  }

  self = trial
  true
}

// The positions of the questions from which a bonus vote could be moved to this one.
pub fn Model.sources(self, member: Person, to: Int) -> List<Int> {
  var positions = List<Int>()
  for from in 0..@motions.size {
    var trial = copy self
    if trial.move_bonus(member, from, to, 1) { positions.push(from) }
  }

  positions
}

// ## Results

pub fn Motion.ballot_count(self) -> Int { @ballots.size + @lapsed_with }

pub fn Motion.tally(self) -> Tally {
  Tally { yes: @support(:yes), no: @support(:no), abstentions: @votes_for(:abstain).size }
}

pub fn Motion.passes(self) -> Bool { @weight(:yes) > @weight(:no) }

pub fn Motion.was_turned_around(self) -> Bool {
  has_majority = @votes_for(:yes).size > @votes_for(:no).size
  @stage is :closed and has_majority != @passes()
}

fn Motion.support(self, side: Side) -> Support {
  Support { ballots: @votes_for(side).size, bonus: @votes_for(side).sum(vote => Int(vote.bonus)) }
}

fn Motion.weight(self, side: Side) -> Int { @votes_for(side).sum(vote => 1 + vote.bonus) }

fn Motion.votes_for(self, side: Side) -> List<Vote> {
  @ballots.values().filter(vote => vote.side == side)
}

// ## Deadlines and reminders

pub fn Model.today(self) -> Date {
  Date.of(@month / 12, @month % 12 + 1, @day_of_month) else panic("no such day")
}

// A deadline is at 12:00 on the day after `vote_by`, so yesterday's is still to come.
pub fn Model.set_day(edit self, at: Int, vote_by: Int?) -> Bool {
  today = @today().day_number()
  edit motion = @motions[at]
  if motion.stage != :open { return false }
  if vote_by == motion.vote_by { return true }
  last = vote_by else return false
  if last < today - 1 or last > today + 360 or last < (motion.vote_by else last) { return false }
  motion.vote_by = last
  motion.awaits_reminder = last > today
  true
}

// Does what has come due by the new morning, and returns a name for each reminder.
pub fn Model.let_time_pass(edit self, months: Int, days: Int) -> List<Text> {
  @month += months
  @day_of_month += days
  today = @today().day_number()
  var names = List<Text>()
  for at in 0..@motions.size {
    last = @motions[at].vote_by else continue
    if today >= last + 2 { _ = @end(at, :closed) }
    if today >= last and @motions[at].stage is :open and @motions[at].awaits_reminder {
      @motions[at].awaits_reminder = false
      for member in @present {
        if not @motions[at].ballots.has(member) { names.push(member.name) }
      }
    }
  }

  names.sorted()
}

// ## The history

// The newest comes first.
pub fn Model.history_in_words(self) -> List<Text> {
  @history.reversed().map(line => {
    by = @both_names(:secretary, line.by)
    match line.deed {
      :about(member, name, change) => "{@both_names(member, name)} {change.name} by {by}"
      :about_guest(guest, change) => "{guest.name} {change.name} by {by}"
      :quorum(from, to) => "{from}% to {to}% by {by}"
    }
  })
}

fn Model.both_names(self, member: Person, then: Text) -> Text {
  if then == @name(member) { then } else { "{then} (now {@name(member)})" }
}

fn Model.enter(edit self, deed: Deed) { @history.push(Line { deed, by: @name(:secretary) }) }

fn Model.enter_change(edit self, member: Person, change: MembershipChange) {
  @enter(:about(member, @name(member), change))
}
