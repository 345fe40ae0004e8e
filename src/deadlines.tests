import sim
import tasks
import time { Date }
import server/scenarios { checkpoint, kill, start, wait }
import ./ballots
import ./helpers {
  Club, absentees_sent_to, as_secretary, ask, cancel_now, casting, close_now, club_of_five,
  five_names, ides, joined, left, mail_to, paper, reminded, remove, revise, set_clock, set_day,
  set_quorum, signed_in, vote,
}
import ./main { play }
import ./questions { Decision, Proposal }
import ../share/votes { Support, Tally }

fn moment(text: Str) -> Moment { time.parse(text) else panic("{text} isn't a time") }

test "a question takes ballots until its deadline, and then closes itself" with scenarios {
  play(() => {
    Club { secretary, ann, bo, cy, di } = club_of_five(quorum: 50)
    boat = ask(secretary, "Buy a boat?", vote_by: "2027-03-14")
    vote(ann, boat, :yes, bonus: 3)
    vote(bo, boat, :no)
    vote(cy, boat, :abstain)
    set_clock("2027-03-10T09:00:00Z")
    expect close_now(secretary, boat) fails e and e.message.contains("closes by itself")
    set_clock("2027-03-15T11:59:00Z")
    vote(di, boat, :no)

    // They're refused whether or not it has closed yet.
    since = checkpoint()
    set_clock(ides)
    wait(each(0s, 1m))
    expect vote(secretary, boat, :yes) fails e and e.message.contains("too late")
    expect di.send(Server.ballots.withdraw(paper(di, boat))) fails e
      and e.message.contains("too late")
    expect set_day(secretary, boat, "2027-03-20") fails e and e.message.contains("too late")
    expect cancel_now(secretary, boat) fails e and e.message.contains("too late")

    set_clock("2027-03-15T12:00:55Z")
    wait(5s)
    tally = Tally {
      yes: Support { ballots: 1, bonus: 3 },
      no: Support { ballots: 2, bonus: 0 },
      abstentions: 1,
    }

    expect ann.send(Server.questions.turned_around()) is [question]
      and question.status == questions.Status.closed(Decision { closed_at: moment(ides), tally })
      and (question.ballot_count, question.ballots_needed) == (4, 3)
    for name in five_names {
      expect mail_to(name, since) is [result]
        and result.contains("Passed: Buy a boat?")
        and result.contains("With bonus votes: 4 for, 2 against.")
    }
  })
}

test "a question that has too few ballots at its deadline lapses" with scenarios {
  play(() => {
    Club { secretary, ann, bo, cy, .. } = club_of_five(quorum: 50)
    boat = ask(secretary, "Buy a boat?", vote_by: "2027-03-14")
    vote(ann, boat, :yes, bonus: 5)
    for voter in [bo, cy] { vote(voter, boat, :yes) }
    cy.send(Server.ballots.withdraw(paper(cy, boat)))
    wait(30s)
    since = checkpoint()
    set_clock(ides)

    expect mail_to("secretary", since) is [notice]
      and notice.contains("No quorum: Buy a boat?")
      and not notice.contains("against")
    question = secretary.send(Server.questions.one(boat))
    expect question.status == questions.Status.lapsed(moment(ides))
    expect (question.ballot_count, question.ballots_needed) == (2, 3)
    expect not secretary.post_call(Server.questions.ended()).contains("tally")
    expect left(ann) == 5 and ann.send(Server.questions.turned_around()).is_empty()
    expect set_day(secretary, boat, "2027-03-20") fails e and e.message.contains("too late")
    expect close_now(secretary, boat) fails e and e.message.contains("too late")
    expect cancel_now(secretary, boat) fails e and e.message.contains("too late")
  })
}

test "a day can be added or moved later, and the question canceled until its deadline"
    with scenarios {
  play(() => {
    secretary = as_secretary()
    boat = ask(secretary, "Buy a boat?")
    set_day(secretary, boat, "2027-03-10")
    set_day(secretary, boat, "2027-03-14")
    for day in ["2027-03-13", ""] {
      expect set_day(secretary, boat, day) fails e and e.message.contains("can be moved later")
    }

    expect close_now(secretary, boat) fails e and e.message.contains("closes by itself")
    set_clock("2027-03-15T11:59:00Z")
    cancel_now(secretary, boat)
    wait(5m)
    expect secretary.send(Server.questions.one(boat)).status is :canceled(_)
  })
}

const too_far = "That day is more than 360 days away. The latest day allowed is February 24, 2028."

test "a day can't be posted, added or moved more than 360 days ahead" with scenarios {
  play(() => {
    (secretary, ann) = (as_secretary(), joined("ann"))
    (boat, dues) =
      (ask(secretary, "Buy a boat?", vote_by: "2027-03-14"), ask(secretary, "Raise dues?"))
    vote(ann, boat, :yes, bonus: 2)
    wait(30s)
    (before, since) = (ann.send(Server.questions.open()), checkpoint())
    for day in ["2072-03-14", "2028-03-14", "2028-02-25"] {
      expect set_day(secretary, boat, day) fails e and e.message == too_far
      expect set_day(secretary, dues, day) fails e and e.message == too_far
      expect ask(secretary, "Paint the shed?", vote_by: day) fails e and e.message == too_far
    }

    wait(30s)
    expect ann.send(Server.questions.open()) == before and since.outgoing_calls("MAIL").is_empty()
    if each(true, false) {
      set_clock("2027-03-13T12:00:00Z")
      expect reminded(since) == ["secretary"]
    } else {
      for number in [boat, dues] { set_day(secretary, number, "2028-02-24") }
      _ = ask(secretary, "Paint the shed?", vote_by: "2028-02-24")
      expect ann.send(Server.questions.open())
          .count(it => it.proposal.vote_by == Date.parse("2028-02-24"))
        == 3
    }
  })
}

test "an edit of both the day and the wording is refused for its day first" with scenarios {
  play(() => {
    (secretary, ann, _) = (as_secretary(), joined("ann"), joined("bo"))
    boat = ask(secretary, "Buy a boat?", vote_by: "2027-03-14")
    vote(ann, boat, :no)
    too_early = "This day can be moved later, but not earlier, and can't be cleared."
    for (day, refusal) in [
      ("2027-03-10", too_early),
      ("2027-02-20", too_early),
      ("2072-03-14", too_far),
      (
        "2027-03-20",
        "Someone has already voted on this wording. To change it, cancel the question and post a new one.",
      ),
    ] {
      typed = Proposal { title: "Sell the boat?", vote_by: Date.parse(day) }
      expect revise(secretary, boat, it => { it = typed }) fails e and e.message == refusal
    }

    expect ann.send(Server.questions.one(boat)).proposal
      == Proposal { title: "Buy a boat?", vote_by: Date.parse("2027-03-14") }
  })
}

test "the 360 days are counted from today's date in UTC" with scenarios {
  play(() => {
    set_clock("2027-03-01T23:59:00Z")
    expect ask(as_secretary(), "Buy a boat?", vote_by: "2028-02-25") fails e
      and e.message == too_far
    set_clock("2027-03-02T00:00:00Z")
    expect ask(as_secretary(), "Buy a boat?", vote_by: "2028-02-25") == 1
  })
}

test "a server that was stopped closes a question as it starts, as of its deadline" with scenarios {
  play(() => {
    Club { secretary, ann, bo, cy, di } = club_of_five(quorum: 50)
    boat = ask(secretary, "Buy a boat?", vote_by: "2027-03-14")
    for voter in [ann, bo, cy] { vote(voter, boat, :yes) }
    wait(30s)
    late = casting(di, boat, :no, 5)
    set_clock("2027-03-12T09:00:00Z")
    kill()
    set_clock("2027-03-17T09:00:00Z")
    since = checkpoint()
    start([])

    expect di.send(late) fails e and e.message.contains("too late")
    tally = Tally { yes: Support { ballots: 3, bonus: 0 }, no: Support { ballots: 0, bonus: 0 } }
    expect di.send(Server.questions.one(boat)).status
      == questions.Status.closed(Decision { closed_at: moment(ides), tally })
    for name in five_names {
      expect mail_to(name, since) is [result] and result.contains("Passed: Buy a boat?")
    }
  })
}

test "a lapse returns bonus votes to the year that they came from" with scenarios {
  play(() => {
    _ = club_of_five(quorum: 50)
    set_clock("2027-12-20T09:00:00Z")
    boat = ask(as_secretary(), "Buy a boat?", vote_by: "2028-01-05")
    dues = ask(as_secretary(), "Raise dues?")
    set_clock("2028-01-02T09:00:00Z")
    (shed, ann) = (ask(as_secretary(), "Paint the shed?"), signed_in("ann"))
    vote(ann, boat, :yes, bonus: 4)
    vote(ann, shed, :yes, bonus: 2)
    expect vote(ann, dues, :yes, bonus: 5) fails e and e.message.contains("only 1 bonus vote")

    set_clock("2028-01-06T12:00:00Z")
    wait(5s)
    expect ann.send(Server.questions.one(boat)).status
      == questions.Status.lapsed(moment("2028-01-06T12:00:00Z"))
    vote(ann, dues, :yes, bonus: 5)
    expect left(ann) == 3
  })
}

test "someone who is removed just after a deadline wasn't shut out of that question"
    with scenarios {
  play(() => {
    (secretary, _, _) = (as_secretary(), joined("ann"), joined("bo"))
    boat = ask(secretary, "Buy a boat?", vote_by: "2027-03-14")
    remove(secretary, "ann")
    set_clock(ides)
    remove(secretary, "bo")
    expect secretary.send(Server.questions.one(boat)).status is :open
    wait(5s)
    expect absentees_sent_to(secretary, boat) == ["ann"]
  })
}

test "ballots that race with the deadline either count or cost nothing" with scenarios {
  play(() => {
    Club { secretary, ann, bo, cy, di } = club_of_five(quorum: 50)
    boat = ask(secretary, "Buy a boat?", vote_by: "2027-03-14")
    voters = [ann, bo, cy, di]
    racing = voters.map(voter => voter.new_call(casting(voter, boat, :yes, 2)))
    set_clock("2027-03-15T11:59:59Z")
    simulate(only: [], () => {
      worked = tasks.map_index(4, i => {
        wait(990ms + Duration.from_ms(Sim.below(14)))
        racing[i].send().status() == 200
      })

      wait(5s)
      taken = worked.count(it => it)
      question = secretary.send(Server.questions.one(boat))
      expect question.ballot_count == taken
      expect match question.status {
        :closed(decision) => taken >= 3 and decision.tally.yes.weight() == 3 * taken
        :lapsed(_) => taken < 3
        else => false
      }

      for i, voter in voters {
        expect left(voter) == if worked[i] and taken >= 3 { 3 } else { 5 }
      }
    })
  })
}

test "a question lapses once at its deadline, even if the server crashes or its disk fails"
    with scenarios {
  play(() => {
    (secretary, ann) = (as_secretary(), joined("ann"))
    set_quorum(secretary, 100)
    (boat, dues) =
      (ask(secretary, "Buy a boat?", vote_by: "2027-03-14"), ask(secretary, "Raise dues?"))
    vote(ann, boat, :yes, bonus: 3)
    vote(ann, dues, :no, bonus: 1)
    wait(30s)
    set_clock("2027-03-15T11:59:00Z")
    wait(55s)
    simulate(() => wait(10s))
    kill()
    start([])
    wait(1m)
    expect ann.send(Server.questions.one(boat)).status == questions.Status.lapsed(moment(ides))
    expect left(ann) == 4
  })
}
