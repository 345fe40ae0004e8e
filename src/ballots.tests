// These scenes call the server directly, as anyone could.
import tasks
import server/scenarios { anonymous, kill, start }
import ./helpers { abstaining_with, as_secretary, ask, casting, joined, left, paper, vote }
import ./main { play }
import ./questions
import ../share/votes

test "two open questions draw on one supply" with scenarios {
  play(() => {
    (secretary, ann, bo) = (as_secretary(), joined("ann"), joined("bo"))
    (boat, dues) = (ask(secretary, "Buy a boat?"), ask(secretary, "Raise dues?"))
    vote(ann, boat, :yes, bonus: 4)
    expect vote(ann, dues, :no, bonus: 2) fails e
      and e.message.starts_with("You have only 1 bonus vote for")
    vote(ann, dues, :no, bonus: 1)
    expect left(ann) == 0 and left(bo) == 5

    // An ordinary vote costs nothing.
    vote(ann, ask(secretary, "Paint the shed?"), :yes)
  })
}

test "a changed ballot replaces the first, and a refused change leaves it standing" with scenarios {
  play(() => {
    (boat, ann) = (ask(as_secretary(), "Buy a boat?"), joined("ann"))
    vote(ann, boat, :yes, bonus: 5)
    vote(ann, boat, :no, bonus: 4)
    expect vote(ann, boat, :yes, bonus: 6) fails _
    question = ann.send(Server.questions.one(boat))
    expect question.ballot_count == 1 and question.my_vote == Vote { side: :no, bonus: 4 }
    expect left(ann) == 1

    ann.send(Server.ballots.withdraw(paper(ann, boat)))
    expect left(ann) == 5 and ann.send(Server.questions.one(boat)).ballot_count == 0
  })
}

test "someone with nothing left can still change sides, with all of that ballot's bonus votes"
    with scenarios {
  play(() => {
    (boat, ann) = (ask(as_secretary(), "Buy a boat?"), joined("ann"))
    vote(ann, boat, :yes, bonus: 5)
    vote(ann, boat, :no, bonus: 5)
    expect ann.send(Server.questions.one(boat)).my_vote == Vote { side: :no, bonus: 5 }
    expect left(ann) == 0
  })
}

test "an abstention takes no bonus votes, and is changed and withdrawn like any ballot"
    with scenarios {
  play(() => {
    (boat, ann) = (ask(as_secretary(), "Buy a boat?"), joined("ann"))
    vote(ann, boat, :yes, bonus: 2)
    refusal = abstaining_with(ann, boat, 1)
    expect refusal.status() == 400 and refusal.contains("An abstention takes no bonus votes.")
    expect left(ann) == 3

    vote(ann, boat, :abstain)
    question = ann.send(Server.questions.one(boat))
    expect question.ballot_count == 1 and question.my_vote == Vote { side: :abstain, bonus: 0 }
    expect left(ann) == 5

    ann.send(Server.ballots.withdraw(paper(ann, boat)))
    expect ann.send(Server.questions.one(boat)).ballot_count == 0
  })
}

test "of four ballots that race for the same bonus votes, only those that fit are taken"
    with scenarios {
  play(() => {
    (secretary, ann) = (as_secretary(), joined("ann"))
    racing = List.filled_by(4, _ => casting(ann, ask(secretary, "Buy a boat?"), :yes, 2))
    simulate(only: [], () => {
      replies = tasks.map_index(racing.size, i => ann.post_call(racing[i]))
      expect replies.count(reply => reply.status() == 200) == 2 and left(ann) == 1
    })
  })
}

test "a ballot that arrives late doesn't overwrite a newer one" with scenarios {
  play(() => {
    (boat, ann) = (ask(as_secretary(), "Buy a boat?"), joined("ann"))
    vote(ann, boat, :yes)
    late = each(casting(ann, boat, :yes, 5), Server.ballots.withdraw(paper(ann, boat)))
    vote(ann, boat, :no, bonus: 1)
    expect ann.send(late) fails e and e.code == "changed_elsewhere"
    expect left(ann) == 4
  })
}

test "a visitor can't vote, and a member can't mint bonus votes with a negative number"
    with scenarios {
  play(() => {
    (boat, ann) = (ask(as_secretary(), "Buy a boat?"), joined("ann"))
    expect anonymous().send(casting(ann, boat, :yes, 1)) fails e and e.kind is :signed_out
    honest = ann.new_call(casting(ann, boat, :yes, 1)).body
    expect ann.post("/_calls/ballots/cast", honest.replace(`"bonus":1`, `"bonus":-1`)).status()
      == 400
    expect left(ann) == 5
    expect ann.post("/_calls/ballots/cast", honest).status() == 200
  })
}

test "a ballot is saved once and lasts, even if the server crashes or its disk fails"
    with scenarios {
  play(() => {
    (boat, ann) = (ask(as_secretary(), "Buy a boat?"), joined("ann"))
    (repeating, ballot) = (ann.with_header("idempotency-key", "k1"), casting(ann, boat, :yes, 2))
    _ = simulate(() => repeating.post_call(ballot))
    repeating.send(ballot)
    kill()
    start([])
    expect left(ann) == 3 and ann.send(Server.questions.one(boat)).ballot_count == 1
  })
}
