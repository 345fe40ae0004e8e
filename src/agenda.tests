import tasks
import test_tabs { css }
import server/scenarios { day, move_clock, wait }
import ./ballots
import ./club
import ./helpers {
  as_secretary, ask, cancel_now, casting, close_now, joined, left, paper, signed_in, snapshot_of,
  vote,
}
import ./main { play }
import ../share/votes { Support, Tally }

test "the secretary posts a question, after correcting a blank title and a past date"
    with scenarios, test_tabs {
  play(() => {
    tab = as_secretary().open_tab("/")
    tab.click("Post a question")
    tab.type("Question", " ")
    tab.type("Background", "The old one leaks.")
    tab.type("Vote by", "2027-02-27")
    tab.click("Post and open voting")
    expect tab.is_visible("Ask a question of up to 160 characters.")
    tab.type("Question", "Buy a boat?")
    tab.click("Post and open voting")
    expect tab.is_visible("That day has already passed.")
    tab.type("Vote by", "2027-03-14")
    tab.click("Post and open voting")

    expect tab.address() == "/questions/1"
    expect tab.texts(css("h1")) == ["Buy a boat?"]
    expect tab.is_visible("The old one leaks.") and tab.is_visible("Vote by Mar 14, 2027")
  })
}

test "a question is posted once, whatever the network does" with scenarios, test_tabs {
  play(() => {
    secretary = as_secretary()
    tab = secretary.open_tab("/new-question")
    tab.type("Question", "Buy a boat?")
    tab.set_network(each(:lost_request(1), :lost_reply(1), :repeat(5s)))
    tab.click("Post and open voting")
    wait(45s)
    expect secretary.send(Server.questions.open()).size == 1
  })
}

test "a member can't post or end a question" with scenarios, test_tabs {
  play(() => {
    ann = joined("ann")
    expect not ann.open_tab("/").is_visible("Post a question")
    expect ask(ann, "Free beer?") fails e and e.kind is :forbidden
    boat = ask(as_secretary(), "Buy a boat?")
    expect close_now(ann, boat) fails e and e.kind is :forbidden
    expect cancel_now(ann, boat) fails e and e.kind is :forbidden
  })
}

test "closing counts that question's ballots, spends their bonuses, and is final" with scenarios {
  play(() => {
    (secretary, ann, bo) = (as_secretary(), joined("ann"), joined("bo"))
    (boat, dues) = (ask(secretary, "Buy a boat?"), ask(secretary, "Raise dues?"))
    vote(ann, boat, :yes, bonus: 3)
    vote(bo, boat, :no, bonus: 1)
    vote(secretary, boat, :no)
    vote(bo, dues, :no, bonus: 2)
    close_now(secretary, boat)

    for late in [casting(bo, boat, :no, 3), Server.ballots.withdraw(paper(bo, boat))] {
      expect bo.send(late) fails e and e.message.contains("has been closed and counted")
    }

    expect close_now(secretary, boat) fails e and e.message.contains("has been closed and counted")
    expect cancel_now(secretary, boat) fails e and e.message.contains("has been closed and counted")
    expect bo.send(Server.questions.one(boat)).status is :closed(decision)
      and decision.tally
        == Tally { yes: Support { ballots: 1, bonus: 3 }, no: Support { ballots: 2, bonus: 1 } }
    expect left(ann) == 2 and left(bo) == 2
  })
}

test "a ballot that races with the close is counted, or else costs nothing" with scenarios {
  play(() => {
    (secretary, ann) = (as_secretary(), joined("ann"))
    boat = ask(secretary, "Buy a boat?")
    racing = [
      ann.new_call(casting(ann, boat, :yes, 2)),
      secretary.new_call(Server.agenda.close(snapshot_of(ann, boat))),
    ]
    simulate(only: [], () => {
      worked = tasks.map_index(2, i => racing[i].send().status() == 200)
      expect worked[0] != worked[1]

      if worked[0] { close_now(secretary, boat) }
      expect ann.send(Server.questions.one(boat)).status is :closed(decision)
        and decision.tally.passes() == worked[0]
      expect left(ann) == if worked[0] { 3 } else { 5 }
    })
  })
}

test "canceling returns everyone's bonuses on that question, once, and no others" with scenarios {
  play(() => {
    (secretary, ann, bo) = (as_secretary(), joined("ann"), joined("bo"))
    (boat, dues) = (ask(secretary, "Buy a boat?"), ask(secretary, "Raise dues?"))
    vote(ann, boat, :yes, bonus: 3)
    vote(bo, boat, :no, bonus: 1)
    vote(bo, dues, :no, bonus: 2)
    cancel_now(secretary, boat)

    expect cancel_now(secretary, boat) fails e and e.message.contains("has been canceled")
    expect close_now(secretary, boat) fails e and e.message.contains("has been canceled")
    expect vote(ann, boat, :yes) fails e and e.message.contains("has been canceled")
    expect left(ann) == 5 and left(bo) == 3
    vote(ann, dues, :yes, bonus: 5)
  })
}

test "a new year has a fresh supply, which last year's questions neither use nor add to"
    with scenarios {
  play(() => {
    boat = ask(as_secretary(), "Buy a boat?")
    vote(joined("ann"), boat, :yes, bonus: 3)
    smaller = calls.Edit.of(state.Settings {}, state.Settings { allowance: 4 })
    _ = as_secretary().send(Server.club.change_settings(smaller))
    move_clock(305 * day)  // to December 31
    expect left(signed_in("ann")) == 2

    move_clock(day)
    (secretary, ann) = (as_secretary(), signed_in("ann"))
    expect left(ann) == 4
    dues = ask(secretary, "Raise dues?")
    vote(ann, dues, :no, bonus: 1)
    vote(ann, boat, :yes, bonus: 5)
    expect left(ann) == 3
    cancel_now(secretary, boat)
    expect left(ann) == 3
    expect vote(ann, dues, :no, bonus: 5) fails e and e.message.contains("only 4 bonus votes")
  })
}

test "the supply is renewed at midnight UTC, and not a minute before" with scenarios {
  play(() => {
    vote(joined("ann"), ask(as_secretary(), "Buy a boat?"), :yes, bonus: 5)
    move_clock(305 * day + 14h + 59m)  // from 09:00 on March 1
    expect left(signed_in("ann")) == 0
    move_clock(1m)
    expect left(signed_in("ann")) == 5
  })
}

test "a day has passed only once it has in every time zone" {
  noon = time.parse("2027-03-02T12:00:00Z") else panic("that's a valid time")
  expect check_not_past(Date.parse("2027-03-01"), noon - 1s) succeeds
  expect check_not_past(Date.parse("2027-03-01"), noon) fails _
}
