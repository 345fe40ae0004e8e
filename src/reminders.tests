import test_tabs
import server/scenarios { PeerResponse, checkpoint, kill, set_peer, start, wait }
import ./account
import ./ballots
import ./helpers {
  Club, as_secretary, ask, cancel_now, club_of_five, ides, joined, paper, reminded, remove, revise,
  send_invitation, set_clock, set_day, vote,
}
import ./main { play }
import ./questions

// 48 hours before the deadline of March 14.
const thirteenth = "2027-03-13T12:00:00Z"

test "those with no ballot are reminded once of each deadline" with scenarios {
  play(() => {
    Club { secretary, ann, bo, cy, .. } = club_of_five(quorum: 50)
    boat = ask(secretary, "Buy a boat?", vote_by: "2027-03-14")
    for day in ["2027-03-13", ""] {
      expect set_day(secretary, boat, day) fails e and e.kind is :invalid
    }

    vote(secretary, boat, :yes)
    vote(ann, boat, :abstain)
    vote(bo, boat, :no)
    bo.send(Server.ballots.withdraw(paper(bo, boat)))
    cy.send(Server.account.set_notices(false))
    wait(30s)

    first = checkpoint()
    set_clock("2027-03-13T11:59:45Z")
    expect reminded(first).is_empty()
    expect reminded(first) == ["bo", "di"]
    expect first.outgoing_calls("MAIL di@example.com") is [mail]
      and mail.header("subject") == "Reminder to vote: Buy a boat?"
      and mail.body.contains("Voting closes at 12:00 UTC on 2027-03-15.")
      and mail.body.contains("So far it has 2 ballots (3 needed).")
      and mail.body.contains("https://app.example/questions/1")

    second = checkpoint()
    kill()
    start([])
    set_clock("2027-03-14T09:00:00Z")
    set_day(secretary, boat, "2027-03-20")
    vote(bo, boat, :no)
    set_clock("2027-03-16T09:00:00Z")
    expect reminded(second).is_empty() and bo.send(Server.questions.one(boat)).status is :open
    set_clock("2027-03-19T12:00:00Z")
    expect reminded(second) == ["di"]
  })
}

test "a newcomer is reminded, but not someone who has left or hasn't yet accepted" with scenarios {
  play(() => {
    (secretary, _) = (as_secretary(), joined("ann"))
    _ = ask(secretary, "Buy a boat?", vote_by: "2027-03-14")
    remove(secretary, "ann")
    send_invitation(secretary, "bo")
    (_, since) = (joined("cy"), checkpoint())
    set_clock(thirteenth)
    expect reminded(since) == ["secretary", "cy"]
  })
}

test "a deadline that's set less than 48 hours ahead gets no reminder" with scenarios {
  play(() => {
    (secretary, since) = (as_secretary(), checkpoint())
    (moment, count) = each(("2027-03-13T11:59:59Z", 1), ("2027-03-13T12:00:01Z", 0))
    set_clock(moment)
    boat = ask(secretary, "Buy a boat?", vote_by: each("", "2027-03-13", "2027-03-14"))
    set_day(secretary, boat, "2027-03-14")
    expect reminded(since).size == count

    // Nor does rewording it bring another.
    revise(secretary, boat, it => { it.title = "Buy two boats?" })
    expect reminded(since).size == count
  })
}

test "a reminder that was missed goes when the server starts, unless the deadline has passed"
    with scenarios {
  play(() => {
    _ = ask(as_secretary(), "Buy a boat?", vote_by: "2027-03-14")
    (moment, count) = each(("2027-03-15T11:59:00Z", 1), (ides, 0))
    kill()
    set_clock(moment)
    since = checkpoint()
    start([])
    expect reminded(since).size == count
  })
}

type Meanwhile = nothing | ann_votes | day_moves | canceled | deadline_comes

test "a reminder that the relay held up is only sent if it's still true" with scenarios {
  play(() => {
    (secretary, ann) = (as_secretary(), joined("ann"))
    boat = ask(secretary, "Buy a boat?", vote_by: "2027-03-14")
    wait(30s)
    set_peer("smtp", :down)
    set_clock(thirteenth)
    wait(1m)

    meanwhile = Meanwhile.all[each(0..Meanwhile.all.size)]
    match meanwhile {
      :nothing => {}
      :ann_votes => vote(ann, boat, :yes)
      :day_moves => set_day(secretary, boat, "2027-03-20")
      :canceled => cancel_now(secretary, boat)
      :deadline_comes => set_clock(ides)
    }

    since = checkpoint()
    set_peer("smtp", :ok)
    wait(20m)
    expect reminded(since).join(" ") == match meanwhile {
      :nothing => "secretary ann"
      :ann_votes => "secretary"
      else => ""
    }
  })
}

test "a relay that takes a reminder and never confirms it isn't sent another" with scenarios {
  play(() => {
    _ = ask(as_secretary(), "Buy a boat?", vote_by: "2027-03-14")
    since = checkpoint()
    set_peer("smtp", :stall)
    set_clock(thirteenth)
    wait(1h)
    expect reminded(since) == ["secretary"]
  })
}

test "the log is the same however many are reminded, whatever the relay does" with scenarios {
  play(() => {
    Club { secretary, ann, bo, cy, di } = club_of_five(quorum: 50)
    boat = ask(secretary, "Buy a boat?", vote_by: "2027-03-14")
    if each(false, true) {
      for voter in [ann, bo, cy, di] { vote(voter, boat, :yes) }
    }

    wait(5m)
    since = checkpoint()
    (relay, is_held_up): (PeerResponse, Bool) = each(
      (PeerResponse.ok, false),
      (PeerResponse.status(550), false),
      (PeerResponse.status(451), true),
      (PeerResponse.down, true),
      (PeerResponse.stall, true),
    )
    set_peer("smtp", relay)
    set_clock(thirteenth)
    wait(9m)

    // The library says this of any queue that's held up.
    warning = "jobs: reminders: the oldest pending item has waited 2 minutes, so whatever should handle it is down, is rejecting it or is falling behind"
    expect since.log_lines().join("\n") == if is_held_up { warning } else { "" }
  })
}

test "an open page is sent the same however many are reminded" with scenarios, test_tabs {
  play(() => {
    Club { secretary, ann, bo, cy, di } = club_of_five(quorum: 50)
    _ = ask(secretary, "Buy a boat?", vote_by: "2027-03-14")
    _ = ask(secretary, "Raise dues?", vote_by: "2027-03-15")
    wait(30s)
    set_peer("smtp", :slow(3s))
    var received = List<Text>()
    tab = secretary.open_tab("/")
    for (day, count) in [("2027-03-13", 5), ("2027-03-14", 1)] {
      set_clock("{day}T11:59:45Z")
      wait(5s)
      (earlier, since) = (tab.received_text().size, checkpoint())
      wait(30s)
      expect reminded(since).size == count
      received.push(tab.received_text()[earlier..])
      for member in [ann, bo, cy, di] { member.send(Server.account.set_notices(false)) }
      wait(1m)  // so that the page has caught up with that
    }

    expect received[0] == received[1]
  })
}
