// What the server's log says. Every member can match an id to a name, from the list of members.
import calls { Edit }
import test_tabs
import server/scenarios { TestClient, checkpoint, wait }
import ./club { Settings }
import ./helpers {
  about_to_move, as_secretary, ask, cancel_now, casting, close_now, id_of, joined, let_back_in,
  move, moving, paper, promote, remove, send_invitation, vote, withdraw_invitation,
}
import ./main { play }
import ./questions { Proposal }
import ../share/votes { Vote }

test "the log doesn't say who voted" with scenarios {
  play(() => {
    (secretary, ann) = (as_secretary(), joined("ann"))
    (boat, ann_id) = (ask(secretary, "Buy a boat?"), id_of(secretary, "ann"))
    since = checkpoint()
    vote(ann, boat, :yes)
    wait(1m)
    expect not since.was_logged(ann_id)
  })
}

// The server refuses many of these, as when a vote has too many bonus votes.
type Attempt = cast(Vote) | cast_twice(Vote) | withdraw | look
type Attempts = List<Attempt> where 1 <= it.size <= 4

test "nothing that a voter does puts them in the log, or anywhere else outside the store" (
  while_open: Attempts,
  is_canceled: Bool,
  too_late: Attempts,
) with scenarios, test_tabs {
  set_time_limit(5m)
  play(() => {
    (secretary, ann) = (as_secretary(), joined("ann"))
    (boat, ann_id) = (ask(secretary, "Buy a boat?"), id_of(secretary, "ann"))
    since = checkpoint()
    for attempt in while_open { make(attempt, ann, boat) }
    if is_canceled { cancel_now(secretary, boat) } else { close_now(secretary, boat) }
    for attempt in too_late { make(attempt, ann, boat) }

    wait(1m)
    expect since.places_reached(ann_id).is_empty()
    expect not since.was_logged("ann@example.com")
    expect since.places_reached("You have only").is_empty()
  })
}

fn make(attempt: Attempt, voter: TestClient, number: Int) {
  match attempt {
    :cast(Vote { side, bonus }) => _ = voter.post_call(casting(voter, number, side, bonus))
    :cast_twice(Vote { side, bonus }) => {
      ballot = casting(voter, number, side, bonus)
      for _ in 0..2 { _ = voter.post_call(ballot) }
    }
    :withdraw => _ = voter.post_call(Server.ballots.withdraw(paper(voter, number)))
    :look => voter.open_tab("/questions/{number}").close()
  }
}

test "no email or line of the log tells of a move, whether it's taken or refused" with scenarios {
  play(() => {
    ann = about_to_move().ann
    wait(1m)  // so that the mail about the new questions has gone
    since = checkpoint()
    twice = moving(ann, 1, from: 1, to: 2)
    attempts = [twice, twice, moving(ann, 1, from: 1, to: 1)]
    expect attempts.map(it => ann.post_call(it).status() == 200) == [true, false, false]
    expect move(ann, 4, from: 1, to: 2) fails _
    wait(1m)
    expect since.log_lines().is_empty() and since.outgoing_calls("MAIL").is_empty()
  })

  // A scene isn't a development build, which by default logs each call.
  expect config().log_requests == false
}

test "the log says which secretary did what" with scenarios {
  play(() => {
    (secretary, _, since) = (as_secretary(), joined("ann"), checkpoint())
    _ = secretary.send(Server.club.change_settings(Edit.of(Settings {}, Settings { allowance: 3 })))
    (boat, dues) = (ask(secretary, "Buy a boat?"), ask(secretary, "Raise dues?"))
    rewording = Edit.of(Proposal { title: "Buy a boat?" }, Proposal { title: "Sell the boat?" })
    _ = secretary.send(Server.agenda.revise(boat, rewording))
    close_now(secretary, boat)
    cancel_now(secretary, dues)

    send_invitation(secretary, "bo")
    (ann_id, bo_id) = (id_of(secretary, "ann"), id_of(secretary, "bo"))
    withdraw_invitation(secretary, "bo")
    promote(secretary, "ann")
    remove(secretary, "ann")
    let_back_in(secretary, "ann")

    who: Text = "secretary {id_of(secretary, "secretary")} "
    expect since.log_lines().filter_map(line => line.cut_text(who).1.map(deed => Text(deed))) == [
      "changed the settings",
      "posted question 1",
      "posted question 2",
      "edited question 1",
      "closed question 1",
      "canceled question 2",
      "invited {bo_id}",
      "withdrew the invitation of {bo_id}",
      "set the role of {ann_id}",
      "removed {ann_id}",
      "let back in {ann_id}",
    ]
  })
}
