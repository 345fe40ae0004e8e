// Plays generated club business against the server and against a plain model of the brief, and
// compares them after each step. The model keeps no totals, and shares no logic with the server.
import server/scenarios { TestClient, kill, start }
import ../share/votes { Side, Support, Tally }
import ./agenda { ask, cancel_now, close_now }
import ./ballots { paper, vote }
import ./main { play }
import ./people { as_secretary, joined }
import ./questions

type OneOfThree = Int where 0 <= it <= 2
type Amount = Int where 0 <= it <= 6
data Slip { member: OneOfThree, question: OneOfThree, side: Side, bonus: Amount }

type Event =
  | withdraw(member: OneOfThree, question: OneOfThree)
  | close(OneOfThree)
  | cancel(OneOfThree)
  | crash

// Some voting comes before each event, or most questions would end with no ballots.
data Round { slips: List<Slip>, event: Event } where slips.size <= 6
type Rounds = List<Round> where it.size <= 5

type Stage = open | closed | canceled
data Model { stages: List<Stage> = [:open, :open, :open], slips: List<Slip> = [] }

fn Model.bonus_on(self, member: Int, stage: Stage) -> Int {
  @slips
    .filter(slip => slip.member == member and @stages[slip.question] == stage)
    .sum(slip => Int(slip.bonus))
}

// Each of these returns whether it was allowed.
fn Model.withdraw(edit self, member: Int, question: Int) -> Bool {
  if @stages[question] != :open { return false }
  @slips.retain(slip => slip.member != member or slip.question != question)
  true
}

fn Model.cast(edit self, slip: Slip) -> Bool {
  var trial = copy self
  if not trial.withdraw(slip.member, slip.question) { return false }
  trial.slips.push(slip)
  if trial.bonus_on(slip.member, :open) + trial.bonus_on(slip.member, :closed) > 5 { return false }
  self = trial
  true
}

fn Model.end(edit self, question: Int, stage: Stage) -> Bool {
  if @stages[question] != :open { return false }
  @stages[question] = stage
  true
}

test "the server agrees with a plain model of the brief" (rounds: Rounds) with scenarios {
  set_time_limit(5m)
  play(() => {
    members = [as_secretary(), joined("ann"), joined("bo")]
    for _ in 0..3 { _ = ask(members[0], "Buy a boat?") }
    var model = Model {}
    for round in rounds {
      for slip in round.slips {
        is_allowed = model.cast(slip)
        expect is_allowed
          != (vote(members[slip.member], slip.question + 1, slip.side, slip.bonus) fails _)
      }

      apply(round.event, members, edit model)
      compare_supplies(members, model)
      compare_results(members[1], model)
    }
  })
}

fn apply(event: Event, members: [TestClient], edit model: Model) {
  match event {
    :withdraw(member, question) => {
      call = Server.ballots.withdraw(paper(members[member], question + 1))
      expect model.withdraw(member, question) != (members[member].send(call) fails _)
    }
    :close(question) =>
      expect model.end(question, :closed) != (close_now(members[0], question + 1) fails _)
    :cancel(question) =>
      expect model.end(question, :canceled) != (cancel_now(members[0], question + 1) fails _)
    :crash => {
      kill()
      start([])
    }
  }
}

fn compare_supplies(members: [TestClient], model: Model) {
  for i, member in members {
    supply = member.send(Server.ballots.supply())
    (held, spent) = (model.bonus_on(i, :open), model.bonus_on(i, :closed))
    expect (supply.left, supply.held, supply.spent) == (5 - held - spent, held, spent)
  }
}

fn compare_results(reader: TestClient, model: Model) {
  turned = reader.send(Server.questions.turned_around()).map(question => question.number)
  for i, stage in model.stages {
    slips = model.slips.filter(slip => slip.question == i)
    heads = slips.sum(slip => if slip.side is :yes { 1 } else { -1 })
    weight = slips.sum(slip => if slip.side is :yes { 1 + slip.bonus } else { -1 - slip.bonus })
    expect turned.has(i + 1) == (stage is :closed and (heads > 0) != (weight > 0))
    expect match reader.send(Server.questions.one(i + 1)).status {
      :open => stage is :open
      :canceled(_) => stage is :canceled
      :closed(decision) => stage is :closed
        and decision.tally == Tally { yes: support(slips, :yes), no: support(slips, :no) }
        and decision.tally.passes() == (weight > 0)
    }
  }
}

fn support(slips: [Slip], side: Side) -> Support {
  on_side = slips.filter(slip => slip.side == side)
  Support { ballots: on_side.size, bonus: on_side.sum(slip => Int(slip.bonus)) }
}
