// Plays generated club business against the server and against a plain model of the brief, and
// compares them after each step. The model keeps no totals, and shares no logic with the server.
import calls
import time { Date }
import server/scenarios { TestClient, checkpoint, day, kill, move_clock, start }
import ./ballots { Paper }
import ./club { Settings }
import ./club_year { Month }
import ./helpers {
  absentees_sent_to, as_secretary, ask, cancel_now, close_now, history_sent_to, joined, let_back_in,
  reminded, remove, revise, set_day, set_quorum, signed_in, take_name, withdraw_invitation,
}
import ./history
import ./main { play }
import ./people
import ./questions
import ../share/quorum { Percent }
import ../share/votes { Side, Support, Tally, Vote }

// The first three are in the club at the start.
type Person = secretary | ann | bo | cy

// These two share an address, and never accept.
type Guest = pat | sam

// A question, counting back from the latest, and going round again if there are too few.
type Recent = Int where 0 <= it <= 3

type DaysAhead = Int where -2 <= it <= 2
type Amount = Int where 0 <= it <= 8
type Count = Int where -1 <= it <= 4
type Allowance = Int where 1 <= it <= 8

data Slip { member: Person, question: Recent, side: Side, bonus: Amount }
  where side is not :abstain or bonus == 0  // as in a `Vote`

type Event =
  | close(Recent)
  | cancel(Recent)
  | withdraw(member: Person, question: Recent)
  | move_bonus(member: Person, from: Recent, to: Recent, count: Count)
  | post
  | change_supply(Allowance)
  | change_quorum(Percent)
  | set_day(question: Recent, ahead: DaysAhead?)
  | set_far_day(question: Recent, beyond_limit: DaysAhead)
  | next_day
  | half_a_year
  | leave_or_join(Person)
  | rename(member: Person, like: Person)
  | invite(guest: Guest, is_in_capitals: Bool)
  | withdraw_invitation
  | crash

// Some voting comes before the events, or most questions would end with no ballots.
data Round { slips: List<Slip>, events: List<Event> } where slips.size <= 6 and events.size <= 3
type Rounds = List<Round> where it.size <= 6

// ## The model

type Stage = open | closed | canceled | lapsed

// Those who are `away` were out when it was posted. Its page has the names in `named`.
data Motion {
  year: Int,
  stage: Stage = :open,
  needed: Int,
  slips: List<Slip> = [],
  lapsed_with: Int = 0,
  vote_by: Int? = none,  // as a day's number
  awaits_reminder: Bool = false,
  away: List<Person>,
  named: Map<Person, Text> = Map(),
}

type Deed =
  | about(member: Person, name: Text, change: history.MembershipChange)
  | about_guest(guest: Guest, change: history.MembershipChange)
  | quorum(from: Int, to: Int)

// `by` is the secretary's name at the time.
data Line { deed: Deed, by: Text }

data Model {
  first_month: Month,
  next_supply: Int,
  quorum: Int = 0,
  month: Int = 2027 * 12 + 2,  // counted from January of the year 0, so this is March 2027
  day_of_month: Int = 1,       // It's always just after 09:00 UTC.
  fixed_supplies: Map<Int, Int> = Map(),
  motions: List<Motion> = [],
  present: List<Person> = [:secretary, :ann, :bo],
  first_years: Map<Person, Int> = Map(),  // of those who are invited later
  removed: List<Person> = [],
  pending: Guest? = none,
  new_names: Map<Person, Text> = Map(),
  history: List<Line> = [],
}

fn Model.year(self) -> Int { (@month - Int(@first_month)) / 12 }

fn Model.today(self) -> Date {
  Date.of(@month / 12, @month % 12 + 1, @day_of_month) else panic("no such day")
}

fn Model.supply(self, year: Int) -> Int { @fixed_supplies.get(year) else @next_supply }

fn Model.given_to(self, member: Person, year: Int) -> Int {
  if @first_years.get(member) is some(first) and year < first { 0 } else { @supply(year) }
}

fn first_name(member: Person) -> Text {
  if member is :secretary { "Secretary" } else { member.name }
}

fn Model.name(self, member: Person) -> Text { @new_names.get(member) else first_name(member) }

fn Model.enter(edit self, deed: Deed) { @history.push(Line { deed, by: @name(:secretary) }) }

fn Model.enter_change(edit self, member: Person, change: history.MembershipChange) {
  @enter(:about(member, @name(member), change))
}

fn Model.in_words(self, line: Line) -> Text {
  by = @both_names(:secretary, line.by)
  match line.deed {
    :about(member, name, change) => "{@both_names(member, name)} {change.name} by {by}"
    :about_guest(guest, change) => "{guest.name} {change.name} by {by}"
    :quorum(from, to) => "{from}% to {to}% by {by}"
  }
}

fn Model.both_names(self, member: Person, then: Text) -> Text {
  if then == @name(member) { then } else { "{then} (now {@name(member)})" }
}

fn Model.position(self, question: Recent) -> Int { @motions.size - 1 - question % @motions.size }

fn Motion.vote_of(self, member: Person) -> Vote? {
  slip = try @slips.first_where(it => it.member == member)
  Vote { side: slip.side, bonus: slip.bonus }
}

fn Motion.support(self, side: Side) -> Support {
  on_side = @slips.filter(slip => slip.side == side)
  Support { ballots: on_side.size, bonus: on_side.sum(slip => Int(slip.bonus)) }
}

fn Model.bonus_on(self, member: Person, year: Int, stage: Stage) -> Int {
  @motions
    .filter(motion => motion.year == year and motion.stage == stage)
    .sum(motion => Int(motion.vote_of(member)?.bonus else 0))
}

fn Model.post(edit self) {
  year = @year()
  @fixed_supplies[year] = @supply(year)
  var needed = 0
  while needed * 100 < @quorum * @present.size { needed += 1 }
  @motions.push(Motion { year, needed, away: @removed })
}

fn Model.remove(edit self, member: Person) {
  @present.retain(other => other != member)
  @removed.push(member)
  @enter_change(member, :removed)
  name = @name(member)
  for edit motion in @motions {
    if motion.stage is :open and not motion.named.has(member) { motion.named[member] = name }
  }
}

fn Model.let_back_in(edit self, member: Person) {
  @present.push(member)
  @removed.retain(other => other != member)
  @enter_change(member, :let_back_in)
  name = @name(member)
  for edit motion in @motions {
    if motion.away.has(member) and not motion.named.has(member) { motion.named[member] = name }
  }
}

// Each of these returns whether it was allowed.
fn Model.invite(edit self, guest: Guest) -> Bool {
  if @pending is some(first) { return first == guest }
  @pending = guest
  @enter(:about_guest(guest, :invited))
  true
}

fn Model.withdraw(edit self, member: Person, at: Int) -> Bool {
  if not @present.has(member) or @motions[at].stage != :open { return false }
  @motions[at].slips.retain(slip => slip.member != member)
  true
}

fn Model.cast(edit self, slip: Slip, at: Int) -> Bool {
  var trial = copy self
  if not trial.withdraw(slip.member, at) { return false }
  trial.motions[at].slips.push(slip)
  year = @motions[at].year
  used = trial.bonus_on(slip.member, year, :open) + trial.bonus_on(slip.member, year, :closed)
  if used > @given_to(slip.member, year) { return false }
  self = trial
  true
}

// This doesn't look at the questions' years. It allows a move only if no year's figures change.
fn Model.move_bonus(edit self, member: Person, from: Int, to: Int, count: Int) -> Bool {
  giving = @motions[from].vote_of(member) else return false
  receiving = @motions[to].vote_of(member) else return false
  if from == to or count < 1 or count > giving.bonus or receiving.side is :abstain { return false }

  var trial = copy self
  for (at, side, amount) in [
    (from, giving.side, giving.bonus - count),
    (to, receiving.side, receiving.bonus + count),
  ] {
    bonus = Amount.of(amount) else return false  // No supply here is that large.
    if not trial.withdraw(member, at) { return false }
    trial.motions[at].slips.push(Slip { member, question: 0, side, bonus })
  }

  for year in @fixed_supplies.keys() {
    if trial.bonus_on(member, year, :open) != @bonus_on(member, year, :open) { return false }
  }

  self = trial
  true
}

// The numbers of the questions from which a bonus vote could be moved to this one.
fn Model.sources(self, member: Person, to: Int) -> List<Int> {
  var numbers = List<Int>()
  for from in 0..@motions.size {
    var trial = copy self
    if trial.move_bonus(member, from, to, 1) { numbers.push(from + 1) }
  }

  numbers
}

fn Model.set_day(edit self, at: Int, vote_by: Int?) -> Bool {
  today = @today().day_number()
  edit motion = @motions[at]
  if motion.stage != :open { return false }
  if vote_by == motion.vote_by { return true }
  last = vote_by else return false
  if last < today - 1 or last > today + 360 or last < (motion.vote_by else last) { return false }
  motion.vote_by = last
  motion.awaits_reminder = last > today
  true
}

// Does what has come due by this morning, and returns a name for each reminder.
fn Model.catch_up(edit self) -> List<Text> {
  today = @today().day_number()
  var names = List<Text>()
  for at in 0..@motions.size {
    last = @motions[at].vote_by else continue
    if today >= last + 2 { _ = @end(at, :closed) }
    if today >= last and @motions[at].stage is :open and @motions[at].awaits_reminder {
      @motions[at].awaits_reminder = false
      for member in @present {
        if @motions[at].vote_of(member) is none { names.push(member.name) }
      }
    }
  }

  names.sorted()
}

fn Model.end(edit self, at: Int, stage: Stage) -> Bool {
  if @motions[at].stage != :open { return false }
  edit motion = @motions[at]
  motion.stage = stage
  if stage is :closed and motion.slips.size < motion.needed {
    motion.stage = :lapsed
    motion.lapsed_with = motion.slips.size
  }

  if motion.stage is not :closed { motion.slips.clear() }
  true
}

// ## The comparison

test "the server agrees with a plain model of the brief" (
  first_month: Month,
  allowance: Allowance,
  percent: Percent,
  rounds: Rounds,
) with scenarios {
  set_time_limit(5m)
  play(() => play_both(first_month, allowance, rounds, percent: percent))
}

// Few generated histories have all of this in the right order.
test "they agree through three years, as the supply changes and members come and go"
    with scenarios {
  set_time_limit(5m)
  rounds = [
    Round {
      slips: [
        voting(:ann, 0, :yes, 3), voting(:bo, 0, :no, 1), voting(:secretary, 0, :no, 0),
        voting(:ann, 1, :no, 1),
      ],
      events: [:leave_or_join(:ann), :change_supply(2), :close(0)],
    },
    // Ann can't vote while she's out, and this year's supply is still four.
    Round {
      slips: [voting(:ann, 1, :yes, 0), voting(:bo, 1, :yes, 3)],
      events: [:post, :leave_or_join(:cy), :leave_or_join(:ann)],
    },
    // Ann has none left, Cy has the whole supply, and then the year ends.
    Round {
      slips: [voting(:ann, 0, :no, 1), voting(:cy, 0, :no, 4)],
      events: [:half_a_year, :post, :change_supply(6)],
    },
    // Each question takes its own year's bonus votes.
    Round {
      slips: [
        voting(:cy, 0, :yes, 3), voting(:cy, 0, :yes, 2), voting(:cy, 1, :yes, 4),
        voting(:secretary, 1, :no, 4),
      ],
      events: [:cancel(1), :close(2), :crash],
    },
    Round { slips: [voting(:cy, 0, :no, 3)], events: [:half_a_year, :half_a_year, :post] },
    Round { slips: [voting(:cy, 0, :no, 6)], events: [:withdraw(:cy, 1), :close(1), :close(0)] },
  ]

  play(() => play_both(:september, 4, rounds, percent: each(0, 67)))
}

test "they agree on a newcomer's years, whichever month the club's year starts in" with scenarios {
  set_time_limit(5m)
  rounds = [
    Round { slips: [], events: [:half_a_year, :leave_or_join(:cy), :post] },
    Round {
      slips: [voting(:cy, 1, :yes, 0), voting(:cy, 2, :yes, 1), voting(:cy, 0, :no, 4)],
      events: [:leave_or_join(:cy), :half_a_year, :leave_or_join(:cy)],
    },
    Round {
      slips: [voting(:cy, 0, :yes, 3), voting(:cy, 1, :no, 1)],
      events: [:close(1), :cancel(2)],
    },
  ]

  first_month = Month.all[each(0..12)]
  play(() => play_both(first_month, 4, rounds))
}

type Turn = leave_or_join(Person) | post | close(Recent) | cancel(Recent)
type Turns = List<Turn> where it.size <= 16

// The first test seldom draws enough removals to try their order against a question's.
test "they agree on who was shut out of each question" (turns: Turns) with scenarios {
  set_time_limit(5m)
  rounds = turns.map(turn => {
    event: Event = match turn {
      :leave_or_join(member) => :leave_or_join(member)
      :post => :post
      :close(question) => :close(question)
      :cancel(question) => :cancel(question)
    }

    Round { slips: [], events: [event] }
  })

  play(() => play_both(:january, 5, rounds))
}

type Errand =
  | leave_or_join(Person)
  | rename(member: Person, like: Person)
  | change_quorum(Percent)
  | invite(guest: Guest, is_in_capitals: Bool)
  | withdraw_invitation

type Errands = List<Errand> where 4 <= it.size <= 16

// Nor does it often have a name change between two entries, or two invitations to one address.
test "they agree on the history, as people are invited and borrow each other's names" (
  errands: Errands,
) with scenarios {
  set_time_limit(5m)
  rounds = errands.map(errand => {
    event: Event = match errand {
      :leave_or_join(member) => :leave_or_join(member)
      :rename(member, like) => :rename(member, like)
      :change_quorum(percent) => :change_quorum(percent)
      :invite(guest, is_in_capitals) => :invite(guest, is_in_capitals)
      :withdraw_invitation => :withdraw_invitation
    }

    Round { slips: [], events: [event] }
  })

  play(() => play_both(:january, 5, rounds))
}

data Morning { question: Recent, ahead: DaysAhead?, slips: List<Slip>, event: Event }
  where slips.size <= 3

type Mornings = List<Morning> where 3 <= it.size <= 8

// Nor does it often let enough days pass for a deadline to come.
test "they agree on deadlines and reminders" (percent: Percent, mornings: Mornings) with scenarios {
  set_time_limit(5m)
  rounds = mornings.map(it => Round {
    slips: it.slips,
    events: [:set_day(it.question, it.ahead), it.event, :next_day],
  })

  play(() => play_both(:january, 5, rounds, percent: percent))
}

data Shift { from: Recent, to: Recent, count: Count, event: Event }
type Shifts = List<Shift> where 3 <= it.size <= 6

// Nor does it often give one member two ballots to move bonus votes between.
test "they agree on moves" (is_year_over: Bool, shifts: Shifts) with scenarios {
  set_time_limit(5m)
  opening = [
    Round {
      slips: [voting(:ann, 0, :no, 3), voting(:ann, 1, :yes, 2), voting(:ann, 2, :yes, 0)],
      events: if is_year_over { [:half_a_year, :post] } else { [:post] },
    },
    Round { slips: [voting(:ann, 0, :yes, 1)], events: [] },
  ]

  rounds = shifts.map(it => Round {
    slips: [],
    events: [
      :move_bonus(:ann, it.from, it.to, it.count),
      :move_bonus(:ann, it.to, it.from, 1),
      it.event,
    ],
  })

  play(() => play_both(:september, 6, opening + rounds))
}

fn voting(member: Person, question: Recent, side: Side, bonus: Amount) -> Slip {
  Slip { member, question, side, bonus }
}

// Someone who has been removed keeps their client, and goes on trying to use it.
data Both { model: Model, clients: Map<Person, TestClient> }

fn play_both(first_month: Month, allowance: Allowance, rounds: [Round], percent: Percent = 0) {
  var both = Both { model: Model { first_month, next_supply: allowance }, clients: Map() }
  both.clients[:secretary] = as_secretary()
  for member in [Person.ann, :bo] {
    both.model.enter_change(member, :invited)
    both.clients[member] = joined(member.name)
  }

  for event in [Event.change_supply(allowance), :change_quorum(percent), :post, :post, :post] {
    both.apply(event)
  }

  for round in rounds {
    for slip in round.slips { both.cast(slip) }
    both.compare()
    for event in round.events {
      both.apply(event)
      both.compare()
    }
  }
}

fn Both.paper(self, member: Person, at: Int) -> calls.Seen<Paper> {
  earlier_vote = @model.motions[at].vote_of(member)
  calls.Seen.of(Paper { number: at + 1, title: "Buy a boat?", background: "", earlier_vote })
}

fn Both.cast(edit self, slip: Slip) {
  client = @clients.get(slip.member) else return
  at = @model.position(slip.question)
  call = Server.ballots.cast(@paper(slip.member, at), Vote { side: slip.side, bonus: slip.bonus })
  expect @model.cast(slip, at) == is_allowed(() => client.send(call))
}

fn Both.apply(edit self, event: Event) {
  secretary = copy @clients[:secretary]
  match event {
    :close(question) => {
      at = @model.position(question)
      is_by_hand = @model.motions[at].vote_by is none
      expect (is_by_hand and @model.end(at, :closed))
        == is_allowed(() => close_now(secretary, at + 1))
    }
    :cancel(question) => {
      at = @model.position(question)
      expect @model.end(at, :canceled) == is_allowed(() => cancel_now(secretary, at + 1))
    }
    :withdraw(member, question) => {
      client = @clients.get(member) else return
      at = @model.position(question)
      call = Server.ballots.withdraw(@paper(member, at))
      expect @model.withdraw(member, at) == is_allowed(() => client.send(call))
    }
    :move_bonus(member, from, to, count) => {
      client = @clients.get(member) else return
      (source, target) = (@model.position(from), @model.position(to))
      if @model.present.has(member) {
        expect client.send(Server.ballots.move_sources(target + 1))
          == @model.sources(member, target).map(number => @paper(member, number - 1).value)
      }

      call = Server.ballots.move_bonus(@paper(member, source), @paper(member, target), count)
      expect @model.move_bonus(member, source, target, count) == is_allowed(() => client.send(call))
    }
    :post => {
      @model.post()
      expect ask(secretary, "Buy a boat?") == @model.motions.size
    }
    :change_supply(allowance) => {
      @model.next_supply = allowance
      saved = secretary.send(Server.club.overview()).settings
      wanted = Settings { ..saved, first_month: @model.first_month, allowance }
      _ = secretary.send(Server.club.change_settings(calls.Edit.of(saved, wanted)))
    }
    :change_quorum(percent) => {
      if percent != @model.quorum { @model.enter(:quorum(@model.quorum, percent)) }
      @model.quorum = percent
      set_quorum(secretary, percent)
    }
    :set_day(question, ahead) => @set_day(question, ahead.map(days => Int(days)), secretary)
    :set_far_day(question, beyond_limit) => @set_day(question, 360 + beyond_limit, secretary)
    :next_day => @let_time_pass(months: 0, days: 1)
    :half_a_year => @let_time_pass(months: 6, days: 0)
    :leave_or_join(member) => if member is not :secretary { @leave_or_join(member, secretary) }
    :rename(member, like) => if @model.present.has(member) {
      @model.new_names[member] = first_name(like)
      take_name(@clients[member], first_name(like))
    }
    :invite(guest, is_in_capitals) => {
      address = if is_in_capitals { "HOME@Example.com" } else { "home@example.com" }
      expect @model.invite(guest)
        == is_allowed(() => secretary.send(Server.people.invite(guest.name, address)))
    }
    :withdraw_invitation => if @model.pending.take() is some(guest) {
      @model.enter(:about_guest(guest, :withdrawn))
      withdraw_invitation(secretary, "home")
    }
    :crash => {
      kill()
      start([])
    }
  }
}

fn Both.set_day(edit self, question: Recent, ahead: Int?, secretary: TestClient) {
  at = @model.position(question)
  vote_by = if ahead is some(days) { @model.today().plus_days(days) } else { none }
  expect @model.set_day(at, vote_by?.day_number())
    == is_allowed(() => revise(secretary, at + 1, it => { it.vote_by = vote_by }))
}

fn Both.let_time_pass(edit self, months: Int, days: Int) {
  (earlier, since) = (@model.today(), checkpoint())
  @model.month += months
  @model.day_of_month += days
  move_clock((@model.today().day_number() - earlier.day_number()) * day)
  expect reminded(since).sorted() == @model.catch_up()
  for member in @model.present { @clients[member] = signed_in(member.name) }
}

fn Both.leave_or_join(edit self, member: Person, secretary: TestClient) {
  if @model.present.has(member) {
    @model.remove(member)
    remove(secretary, member.name)
  } else if @clients.has(member) {
    @model.let_back_in(member)
    let_back_in(secretary, member.name)
    @clients[member] = signed_in(member.name)
  } else {
    @model.present.push(member)
    @model.first_years[member] = @model.year()
    @model.enter_change(member, :invited)
    @clients[member] = joined(member.name)
  }
}

// A panic or a broken rule doesn't count as a refusal.
fn is_allowed(call: fn() fails calls.CallError) -> Bool {
  call() catch refusal {
    expect refusal.kind is :invalid | :signed_out
    return false
  }

  true
}

fn Both.compare(self) {
  for member in @model.present {
    client = @clients[member]
    @compare_supply(client.send(Server.ballots.supply()), member, @model.year())
    listed = client.send(Server.questions.open()) + client.send(Server.questions.ended())
    expect listed.sorted_by(it => it.number).map(it => (it.ballot_count, it.my_vote))
      == @model.motions.map(
        motion => (motion.slips.size + motion.lapsed_with, motion.vote_of(member))
      )

    // The first question of each year stands for that year.
    for at, motion in @model.motions {
      if at > 0 and @model.motions[at - 1].year == motion.year { continue }
      @compare_supply(client.send(Server.ballots.supply_for(at + 1)), member, motion.year)
    }
  }

  reader = @clients[@model.present[@model.present.size - 1]]
  @compare_results(reader)
  @compare_history(reader)
}

fn Both.compare_supply(self, shown: ballots.Supply, member: Person, year: Int) {
  (held, spent) = (@model.bonus_on(member, year, :open), @model.bonus_on(member, year, :closed))
  supply = @model.given_to(member, year)
  expect (shown.allowance, shown.left, shown.held, shown.spent)
    == (supply, supply - held - spent, held, spent)
}

fn Both.compare_results(self, reader: TestClient) {
  turned = reader.send(Server.questions.turned_around()).map(question => question.number)
  for at, motion in @model.motions {
    Motion { stage, slips, .. } = motion
    sided = slips.filter(it => it.side != :abstain)
    heads = sided.sum(it => if it.side is :yes { 1 } else { -1 })
    weight = sided.sum(it => if it.side is :yes { 1 + it.bonus } else { -1 - it.bonus })
    expect turned.has(at + 1) == (stage is :closed and (heads > 0) != (weight > 0))
    shown = reader.send(Server.questions.one(at + 1))
    expect shown.ballots_needed == motion.needed
    expect match shown.status {
      :lapsed(_) => stage is :lapsed
      :open => stage is :open
      :canceled(_) => stage is :canceled
      :closed(decision) => stage is :closed
        and decision.tally == Tally {
          yes: motion.support(:yes),
          no: motion.support(:no),
          abstentions: slips.size - sided.size,
        }
        and decision.tally.passes() == (weight > 0)
    }
  }
}

fn Both.compare_history(self, reader: TestClient) {
  invited = reader.send(Server.people.list()).filter(it => it.standing is :invited)
  expect invited.map(it => it.name).join(", ") == (@model.pending?.name else "")
  expect history_sent_to(reader) == @model.history.reversed().map(line => @model.in_words(line))
  for at, motion in @model.motions {
    expect absentees_sent_to(reader, at + 1).sorted() == motion.named.values().sorted()
  }
}
