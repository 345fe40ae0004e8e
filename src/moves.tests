// Moving bonus votes from one ballot to another. These scenes call the server directly.
import tasks
import server/scenarios { TestClient, anonymous, kill, start, wait }
import ./agenda
import ./ballots
import ./helpers {
  Club, Mishap, about_to_move, as_secretary, ask, ballots_on, cancel_now, casting, close_now,
  club_of_five, ides, left, move, moving, set_clock, set_day, signed_in, snapshot_of, vote,
}
import ./main { play }
import ./questions
import ../share/votes { Support, Tally }

// The questions that a member is offered as sources, with how many bonus votes each holds.
fn sources_for(member: TestClient, number: Int) -> List<(Int, Int)> {
  member.send(Server.ballots.move_sources(number))
    .map(it => (it.number, Int(it.earlier_vote?.bonus else 0)))
}

test "a Yes or No is offered my other open ballots that hold bonus votes, in the order posted"
    with scenarios {
  play(() => {
    Club { secretary, ann, bo, .. } = club_of_five(open_questions: 5)
    vote(ann, 2, :no, bonus: 1)
    vote(ann, 1, :yes, bonus: 2)
    vote(ann, 3, :yes)
    vote(ann, 4, :abstain)
    for number in [1, 2] { vote(bo, number, :yes) }
    expect sources_for(ann, 3) == [(1, 2), (2, 1)] and sources_for(ann, 1) == [(2, 1)]
    for number in [4, 5] { expect sources_for(ann, number).is_empty() }
    for number in 1..=5 { expect sources_for(bo, number).is_empty() }

    // The list of open questions would now put the second one first.
    set_day(secretary, 2, "2027-03-14")
    expect sources_for(ann, 3) == [(1, 2), (2, 1)]
    close_now(secretary, 1)
    expect sources_for(ann, 3) == [(2, 1)] and sources_for(ann, 1).is_empty()
  })
}

test "moved bonus votes are counted and spent with their new question" with scenarios {
  play(() => {
    Club { secretary, ann, bo, cy, .. } = club_of_five(open_questions: 5)
    vote(ann, 1, :yes, bonus: 5)
    vote(ann, 2, :no)
    move(ann, 2, from: 1, to: 2)
    expect ballots_on(ann, [1, 2]) == "Yes +3, No +2" and left(ann) == 0

    for voter in [bo, cy] { vote(voter, 2, :yes) }
    close_now(secretary, 2)
    expect bo.send(Server.questions.turned_around()) is [question]
      and question.number == 2
      and question.status is :closed(decision)
      and not decision.tally.passes()
      and decision.tally
        == Tally { yes: Support { ballots: 2, bonus: 0 }, no: Support { ballots: 1, bonus: 2 } }
    supply = ann.send(Server.ballots.supply())
    expect (supply.spent, supply.held, supply.left) == (2, 3, 0)
  })
}

test "a ballot gives up from one to all of its bonus votes, and stays a ballot" with scenarios {
  play(() => {
    ann = club_of_five(open_questions: 5).ann
    vote(ann, 1, :yes, bonus: 2)
    vote(ann, 2, :yes, bonus: 1)
    for count in [-1, 0, 3, -9_007_199_254_740_991, 9_007_199_254_740_991] {
      expect move(ann, count, from: 1, to: 2) fails e
        and e.message == "Choose a number from 1 up to the 2 that you have on question 1."
    }

    expect ballots_on(ann, [1, 2]) == "Yes +2, Yes +1"
    move(ann, 2, from: 1, to: 2)
    expect ballots_on(ann, [1, 2]) == "Yes, Yes +3" and left(ann) == 2
    for number in [1, 2] {
      expect ann.send(Server.questions.one(number)).ballot_count == 1
    }
  })
}

test "a move needs bonus votes on one ballot, and a Yes or No on another" with scenarios {
  play(() => {
    Club { ann, bo, .. } = club_of_five(open_questions: 5)
    vote(ann, 1, :yes, bonus: 2)
    vote(ann, 3, :yes)
    vote(ann, 4, :abstain)
    for (from, to, reason) in [
      (1, 4, "An abstention takes no bonus votes."),
      (1, 5, "You have no ballot on question 5. Seal a Yes or No there first."),
      (1, 1, "Choose another question to move bonus votes from."),
      (3, 1, "You have no bonus votes on question 3."),
      (4, 1, "You have no bonus votes on question 4."),
      (5, 1, "You have no ballot on question 5."),
    ] {
      expect move(ann, 1, from, to) fails e and e.message == reason
    }

    // Nobody else can make it for her, even with her papers.
    hers = moving(ann, 1, from: 1, to: 3)
    expect bo.send(hers) fails e and e.code == "changed_elsewhere"
    expect anonymous().send(hers) fails e and e.kind is :signed_out
    expect ballots_on(ann, [1, 3, 4, 5]) == "Yes +2, Yes, Abstain, none" and left(ann) == 3
  })
}

test "moved bonus votes are returned with their new question, and not their old one"
    with scenarios {
  (canceled, returned, ballots) = each((2, 2, "Yes +3, none"), (1, 3, "none, No +2"))
  play(() => {
    Club { secretary, ann, .. } = club_of_five(open_questions: 5)
    vote(ann, 1, :yes, bonus: 5)
    vote(ann, 2, :no)
    move(ann, 2, from: 1, to: 2)
    cancel_now(secretary, canceled)
    expect left(ann) == returned and ballots_on(ann, [1, 2]) == ballots
  })
}

test "a move is refused if either ballot has changed, or either question is over" with scenarios {
  mishap = Mishap.all[each(0..Mishap.all.size)]
  play(() => {
    club = about_to_move()
    late = moving(club.ann, 1, from: 1, to: 2)
    club.suffer(mishap)
    expect club.ann.send(late) fails e and e.message.contains(mishap.reason)
    expect ballots_on(club.ann, [1, 2]) == mishap.ballots and left(club.ann) == mishap.left
  })
}

test "a move is refused from either question's deadline on, even before it has closed itself"
    with scenarios {
  due = each(1, 2)
  play(() => {
    Club { secretary, ann, .. } = about_to_move()
    set_day(secretary, due, "2027-03-14")
    set_clock("2027-03-15T11:59:00Z")
    move(ann, 1, from: 1, to: 2)
    late = moving(ann, 1, from: 1, to: 2)

    set_clock(ides)
    expect ann.send(late) fails e and e.message.contains("Voting on question {due} is over.")
    for number in [1, 2] { expect sources_for(ann, number).is_empty() }
    expect ann.send(Server.questions.one(due)).status is :open
    wait(1m)
    expect ann.send(late) fails e and e.message.contains("Voting on question {due} is over.")
    expect ballots_on(ann, [1, 2]) == "Yes +3, No +1"
  })
}

test "bonus votes stay in their own year, even once it has ended" with scenarios {
  play(() => {
    _ = about_to_move()
    set_clock("2028-01-02T09:00:00Z")
    (newer, ann) = (ask(as_secretary(), "Sell the boat?"), signed_in("ann"))

    // It makes no difference whether the new year has room for them.
    bonus: votes.Bonus = each(1, 5)
    vote(ann, newer, :yes, bonus: bonus)
    for (from, to) in [(1, newer), (newer, 2)] {
      expect move(ann, 1, from, to) fails e
        and e.message == "Bonus votes can't be moved to a question from another year."
    }

    expect sources_for(ann, newer).is_empty() and sources_for(ann, 2) == [(1, 4)]

    move(ann, 3, from: 1, to: 2)
    expect ballots_on(ann, [1, 2, newer]) == "Yes +1, No +3, Yes +{bonus}"
    expect ann.send(Server.ballots.supply_for(1)).left == 1 and left(ann) == 5 - bonus
  })
}

test "of two moves and a ballot that race for the same bonus votes, just one is taken"
    with scenarios {
  play(() => {
    ann = about_to_move().ann
    vote(ann, 3, :yes)
    racing = [
      moving(ann, 3, from: 1, to: 2),
      moving(ann, 2, from: 1, to: 3),
      casting(ann, 1, :no, 0),
    ]
    outcomes = ["Yes +1, No +3, Yes", "Yes +2, No, Yes +2", "No, No, Yes"]
    simulate(only: [], () => {
      worked = tasks.map_index(3, i => ann.post_call(racing[i]).status() == 200)
      expect worked.count(it => it) == 1
      expect worked.find(true) is some(winner) and ballots_on(ann, [1, 2, 3]) == outcomes[winner]
    })
  })
}

test "a move that races with a closing is either counted or refused" with scenarios {
  play(() => {
    Club { secretary, ann, .. } = about_to_move()
    racing = [
      ann.new_call(moving(ann, 3, from: 1, to: 2)),
      secretary.new_call(Server.agenda.close(snapshot_of(secretary, 1))),
    ]
    simulate(only: [], () => {
      worked = tasks.map_index(2, i => racing[i].send().status() == 200)
      expect ann.send(Server.questions.one(1)).status is :closed(decision)
        and decision.tally.yes.bonus == if worked[0] { 1 } else { 4 }
      expect ballots_on(ann, [2]) == if worked[0] { "No +3" } else { "No" }
    })
  })
}

test "a move is saved whole and once, even if the server crashes or its disk fails" with scenarios {
  play(() => {
    ann = about_to_move().ann
    (repeating, call) = (ann.with_header("idempotency-key", "k1"), moving(ann, 1, from: 1, to: 2))
    _ = simulate(() => repeating.post_call(call))
    kill()
    start([])
    expect ballots_on(ann, [1, 2]) is "Yes +4, No" | "Yes +3, No +1"
    repeating.send(call)
    expect ballots_on(ann, [1, 2]) == "Yes +3, No +1" and left(ann) == 1
  })
}
