// Plays events against both the server and the plain model, and compares the two after each.
import calls
import server/scenarios { TestClient, checkpoint, day, kill, move_clock, start }
import ./ballots { Paper }
import ./club { Settings }
import ./club_year { Month }
import ./helpers {
  absentees_sent_to, as_secretary, ask, cancel_now, close_now, history_sent_to, joined, let_back_in,
  reminded, remove, revise, set_quorum, signed_in, take_name, withdraw_invitation,
}
import ./model { Model, Person, first_name }
import ./model_events { Allowance, Event, Recent, Round, Slip }
import ./people
import ./questions
import ../share/quorum { Percent }
import ../share/votes { Vote }

// Someone who has been removed keeps their client, and goes on trying to use it.
data Both { model: Model, clients: Map<Person, TestClient> }

// Before the rounds, Ann and Bo join, and three questions are posted.
pub fn play_both(first_month: Month, allowance: Allowance, rounds: [Round], percent: Percent = 0) {
  var both = Both { model: Model { first_month }, clients: Map() }
  both.clients[:secretary] = as_secretary()
  for member in [Person.ann, :bo] { both.apply(:leave_or_join(member)) }
  for event in [Event.change_supply(allowance), :change_quorum(percent), :post, :post, :post] {
    both.apply(event)
  }

  for round in rounds {
    for slip in round.slips { both.cast(slip) }
    both.compare()
    for event in round.events {
      both.apply(event)
      both.compare()
    }
  }
}

// ## Playing

fn Both.cast(edit self, slip: Slip) {
  client = @clients.get(slip.member) else return
  (at, vote) = (@position(slip.question), Vote { side: slip.side, bonus: slip.bonus })
  call = Server.ballots.cast(@paper(slip.member, at), vote)
  expect @model.cast(slip.member, at, vote) == is_allowed(() => client.send(call))
}

fn Both.apply(edit self, event: Event) {
  secretary = copy @clients[:secretary]
  match event {
    :close(question) => {
      at = @position(question)
      expect @model.close(at) == is_allowed(() => close_now(secretary, at + 1))
    }
    :cancel(question) => {
      at = @position(question)
      expect @model.cancel(at) == is_allowed(() => cancel_now(secretary, at + 1))
    }
    :withdraw(member, question) => {
      client = @clients.get(member) else return
      at = @position(question)
      call = Server.ballots.withdraw(@paper(member, at))
      expect @model.withdraw(member, at) == is_allowed(() => client.send(call))
    }
    :move_bonus(member, from, to, count) =>
      @move_bonus(member, @position(from), @position(to), count)
    :post => {
      @model.post()
      expect ask(secretary, "Buy a boat?") == @model.motions.size
    }
    :change_supply(allowance) => {
      @model.change_supply(allowance)
      saved = secretary.send(Server.club.overview()).settings
      wanted = Settings { ..saved, first_month: @model.first_month, allowance }
      _ = secretary.send(Server.club.change_settings(calls.Edit.of(saved, wanted)))
    }
    :change_quorum(percent) => {
      @model.change_quorum(percent)
      set_quorum(secretary, percent)
    }
    :set_day(question, ahead) => @set_day(question, ahead.map(days => Int(days)), secretary)
    :set_far_day(question, beyond_limit) => @set_day(question, 360 + beyond_limit, secretary)
    :next_day => @let_time_pass(months: 0, days: 1)
    :half_a_year => @let_time_pass(months: 6, days: 0)
    :leave_or_join(member) => if member is not :secretary { @leave_or_join(member, secretary) }
    :rename(member, like) => if @model.rename(member, first_name(like)) {
      take_name(@clients[member], first_name(like))
    }
    :invite(guest, is_in_capitals) => {
      address = if is_in_capitals { "HOME@Example.com" } else { "home@example.com" }
      expect @model.invite(guest)
        == is_allowed(() => secretary.send(Server.people.invite(guest.name, address)))
    }
    :withdraw_invitation => if @model.withdraw_invitation() {
      withdraw_invitation(secretary, "home")
    }
    :crash => {
      kill()
      start([])
    }
  }
}

fn Both.move_bonus(edit self, member: Person, from: Int, to: Int, count: Int) {
  client = @clients.get(member) else return
  if @model.present.has(member) {
    expect client.send(Server.ballots.move_sources(to + 1))
      == @model.sources(member, to).map(at => @paper(member, at).value)
  }

  call = Server.ballots.move_bonus(@paper(member, from), @paper(member, to), count)
  expect @model.move_bonus(member, from, to, count) == is_allowed(() => client.send(call))
}

fn Both.set_day(edit self, question: Recent, ahead: Int?, secretary: TestClient) {
  at = @position(question)
  vote_by = if ahead is some(days) { @model.today().plus_days(days) } else { none }
  expect @model.set_day(at, vote_by?.day_number())
    == is_allowed(() => revise(secretary, at + 1, it => { it.vote_by = vote_by }))
}

fn Both.let_time_pass(edit self, months: Int, days: Int) {
  (earlier, since) = (@model.today(), checkpoint())
  to_be_reminded = @model.let_time_pass(months, days)
  move_clock((@model.today().day_number() - earlier.day_number()) * day)
  expect reminded(since).sorted() == to_be_reminded
  for member in @model.present { @clients[member] = signed_in(member.name) }
}

fn Both.leave_or_join(edit self, member: Person, secretary: TestClient) {
  if @model.present.has(member) {
    @model.remove(member)
    remove(secretary, member.name)
  } else if @model.removed.has(member) {
    @model.let_back_in(member)
    let_back_in(secretary, member.name)
    @clients[member] = signed_in(member.name)
  } else {
    @model.join(member)
    @clients[member] = joined(member.name)
  }
}

fn Both.position(self, question: Recent) -> Int {
  count = @model.motions.size
  count - 1 - question % count
}

// What the model says that their screen shows.
fn Both.paper(self, member: Person, at: Int) -> calls.Seen<Paper> {
  earlier_vote = @model.motions[at].ballots.get(member)
  calls.Seen.of(Paper { number: at + 1, title: "Buy a boat?", background: "", earlier_vote })
}

// A panic or a broken rule doesn't count as a refusal.
fn is_allowed(call: fn() fails calls.CallError) -> Bool {
  call() catch refusal {
    expect refusal.kind is :invalid | :signed_out
    return false
  }

  true
}

// ## Comparing

fn Both.compare(self) {
  for member in @model.present {
    client = @clients[member]
    @compare_supply(client.send(Server.ballots.supply()), member, @model.year())
    listed = client.send(Server.questions.open()) + client.send(Server.questions.ended())
    expect listed.sorted_by(it => it.number).map(it => (it.ballot_count, it.my_vote))
      == @model.motions.map(motion => (motion.ballot_count(), motion.ballots.get(member)))

    // The first question of each year stands for that year.
    for at, motion in @model.motions {
      if at > 0 and @model.motions[at - 1].year == motion.year { continue }
      @compare_supply(client.send(Server.ballots.supply_for(at + 1)), member, motion.year)
    }
  }

  reader = @clients[@model.present[@model.present.size - 1]]
  @compare_results(reader)
  @compare_history(reader)
}

fn Both.compare_supply(self, shown: ballots.Supply, member: Person, year: Int) {
  expect shown.allowance == @model.given_to(member, year)
    and shown.left == @model.left(member, year)
  expect shown.held == @model.held(member, year) and shown.spent == @model.spent(member, year)
}

fn Both.compare_results(self, reader: TestClient) {
  turned = reader.send(Server.questions.turned_around()).map(question => question.number)
  for at, motion in @model.motions {
    expect turned.has(at + 1) == motion.was_turned_around()
    shown = reader.send(Server.questions.one(at + 1))
    expect shown.ballots_needed == motion.needed
    expect match shown.status {
      :lapsed(_) => motion.stage is :lapsed
      :open => motion.stage is :open
      :canceled(_) => motion.stage is :canceled
      :closed(decision) => motion.stage is :closed
        and decision.tally == motion.tally()
        and decision.tally.passes() == motion.passes()
    }
  }
}

fn Both.compare_history(self, reader: TestClient) {
  invited = reader.send(Server.people.list()).filter(it => it.standing is :invited)
  expect invited.map(it => it.name).join(", ") == (@model.pending?.name else "")
  expect history_sent_to(reader) == @model.history_in_words()
  for at, motion in @model.motions {
    expect absentees_sent_to(reader, at + 1).sorted() == motion.absentees.values().sorted()
  }
}
