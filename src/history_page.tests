// What members can read of the club's history.
import calls { Edit }
import test_tabs { css }
import server/scenarios { TestClient, anonymous, kill, start }
import ./club { Settings }
import ./helpers {
  as_secretary, ask, cancel_now, close_now, history_in, history_shown_to, joined, let_back_in,
  promote, remove, send_invitation, set_quorum, signed_in, take_name, vote, withdraw_invitation,
}
import ./history
import ./main { play }
import ./people
import ./questions
import ../share/quorum { Percent }

fn absentees_shown_to(member: TestClient, number: Int) -> List<Text> {
  member.open_tab("/questions/{number}").texts(css(".shut-out li"))
}

test "members can see who was kept out of a question, once they're let back in"
    with scenarios, test_tabs {
  play(() => {
    (secretary, ann, _, _) = (as_secretary(), joined("ann"), joined("bo"), joined("cy"))
    for name in ["bo", "cy"] { remove(secretary, name) }
    boat = ask(secretary, "Buy a boat?")
    vote(ann, boat, :yes)
    close_now(secretary, boat)
    decided = ann.send(Server.questions.one(boat))

    let_back_in(secretary, "bo")
    expect history_shown_to(ann) == [
      "bo | Was let back in | Secretary",
      "cy | Was removed | Secretary",
      "bo | Was removed | Secretary",
      "cy | Was invited | Secretary",
      "bo | Was invited | Secretary",
      "ann | Was invited | Secretary",
    ]
    expect absentees_shown_to(ann, boat) == ["bo"]

    let_back_in(secretary, "cy")
    expect absentees_shown_to(ann, boat) == ["bo", "cy"]
    expect ann.send(Server.questions.one(boat)) == decided
    expect absentees_shown_to(ann, ask(secretary, "Raise dues?")).is_empty()
  })
}

test "a question's page names each of them once, and alike, whether or not they voted"
    with scenarios, test_tabs {
  play(() => {
    (secretary, ann, bo, _) = (as_secretary(), joined("ann"), joined("bo"), joined("cy"))
    boat = ask(secretary, "Buy a boat?")
    vote(bo, boat, :no, bonus: 2)
    for name in ["bo", "cy"] {
      remove(secretary, name)
      let_back_in(secretary, name)
      remove(secretary, name)
    }

    expect history_shown_to(ann).size == 3 + 6
    expect absentees_shown_to(ann, boat) == ["bo", "cy"]
    close_now(secretary, boat)
    expect absentees_shown_to(ann, boat) == ["bo", "cy"]
    expect ann.send(Server.questions.one(boat)).status is :closed(decision)
      and decision.tally.no.weight() == 3
  })
}

test "members can see that an invitation was withdrawn, and another made under its name"
    with scenarios, test_tabs {
  play(() => {
    (secretary, ann, _, _) = (as_secretary(), joined("ann"), joined("bo"), joined("cy"))
    boat = ask(secretary, "Buy a boat?")
    for _ in 0..2 {
      secretary.send(Server.people.invite("Eve", "eve@example.com"))
    }

    withdraw_invitation(secretary, "eve")
    secretary.send(Server.people.invite("Eve", "other@example.com"))
    if each(false, true) {
      kill()
      start([])
    }

    expect history_shown_to(ann) == [
      "Eve | Was invited | Secretary",
      "Eve | Had their invitation withdrawn | Secretary",
      "Eve | Was invited | Secretary",
      "cy | Was invited | Secretary",
      "bo | Was invited | Secretary",
      "ann | Was invited | Secretary",
    ]
    expect absentees_shown_to(ann, boat).is_empty()
    expect not secretary.post_call(Server.history.list()).contains("example.com")
    expect anonymous().send(Server.history.list()) fails e and e.kind is :signed_out
  })
}

test "removals and returns are a step away, even behind 200 invitations" with scenarios, test_tabs {
  set_time_limit(2m)
  play(() => {
    (secretary, ann, _) = (as_secretary(), joined("ann"), joined("bo"))
    boat = ask(secretary, "Buy a boat?")
    remove(secretary, "bo")
    let_back_in(secretary, "bo")
    for n in 1..=200 { send_invitation(secretary, "m{n}") }

    withdraw_invitation(secretary, "m1")
    removals: List<Text> = ["bo | Was let back in | Secretary", "bo | Was removed | Secretary"]

    tab = ann.open_tab("/questions/{boat}")
    tab.click("See the removals and returns")
    expect history_in(tab) == removals

    tab.click("Members")
    expect history_in(tab)[0] == "m1 | Had their invitation withdrawn | Secretary"
    tab.click(css(".history button", text: "What happened"))
    tab.click("Removals and returns")
    expect history_in(tab) == removals
  })
}

test "the history can be filtered to the quorum, or to invitations" with scenarios, test_tabs {
  play(() => {
    (secretary, ann, _) = (as_secretary(), joined("ann"), joined("bo"))
    set_quorum(secretary, 50)
    send_invitation(secretary, "eve")
    withdraw_invitation(secretary, "eve")
    remove(secretary, "bo")

    (topic, rows): (Str, List<Text>) = each(
      ("Changes of the quorum", ["— | The quorum was changed from 0% to 50% | Secretary"]),
      (
        "Invitations and withdrawals",
        [
          "eve | Had their invitation withdrawn | Secretary",
          "eve | Was invited | Secretary",
          "bo | Was invited | Secretary",
          "ann | Was invited | Secretary",
        ],
      ),
    )
    tab = ann.open_tab("/members")
    tab.click(css(".history button", text: "What happened"))
    tab.click(topic)
    expect history_in(tab) == rows
  })
}

fn says_no_minimum(member: TestClient, number: Int) -> Bool {
  tab = member.open_tab("/questions/{number}")
  tab.is_visible("This question was posted with no minimum number of ballots.")
}

test "members can see that the quorum was lowered for a question, and put back"
    with scenarios, test_tabs {
  play(() => {
    (secretary, ann, _, _) = (as_secretary(), joined("ann"), joined("bo"), joined("cy"))
    for percent in [75, 0] { set_quorum(secretary, percent) }
    boat = ask(secretary, "Buy a boat?")
    set_quorum(secretary, 75)
    vote(secretary, boat, :yes)
    close_now(secretary, boat)

    saved = Settings { quorum: 75 }
    renamed = Settings { ..saved, name: "Riverside Rowing" }
    _ = secretary.send(Server.club.change_settings(Edit.of(saved, renamed)))
    honest = Server.club.change_settings(Edit.of(renamed, Settings { ..renamed, quorum: 77 }))
    forged = secretary.new_call(honest).body.replace("77", "101")
    expect secretary.post("/_calls/club/change_settings", forged).status() == 400

    expect history_shown_to(ann) == [
      "— | The quorum was changed from 0% to 75% | Secretary",
      "— | The quorum was changed from 75% to 0% | Secretary",
      "— | The quorum was changed from 0% to 75% | Secretary",
      "cy | Was invited | Secretary",
      "bo | Was invited | Secretary",
      "ann | Was invited | Secretary",
    ]

    tab = ann.open_tab("/questions/{boat}")
    expect tab.texts(css(".headline")) == ["Passed"]
    expect tab.is_visible("Closed Mar 1, 2027, with 1 ballot") and says_no_minimum(ann, boat)

    dues = ask(secretary, "Raise dues?")
    expect ann.send(Server.questions.one(dues)).ballots_needed == 3
    expect not says_no_minimum(ann, dues)
    set_quorum(secretary, 0)
    expect not says_no_minimum(ann, boat)
  })
}

test "a question's page says that it needs no ballots just while the club has a quorum"
    with scenarios, test_tabs {
  play(() => {
    (secretary, ann) = (as_secretary(), joined("ann"))
    (then, now): (Percent, Percent) = (each(0, 1), each(0, 1))
    set_quorum(secretary, then)
    boat = ask(secretary, "Buy a boat?")
    match each("open", "closed", "canceled") {
      "closed" => close_now(secretary, boat)
      "canceled" => cancel_now(secretary, boat)
      else => {}
    }

    set_quorum(secretary, now)
    expect says_no_minimum(ann, boat) == (then == 0 and now > 0)
  })
}

test "members can see who removed someone under a borrowed name" with scenarios, test_tabs {
  play(() => {
    (secretary, ann, _, cy) = (as_secretary(), joined("ann"), joined("bo"), joined("cy"))
    promote(secretary, "ann")
    take_name(secretary, "ann")
    remove(secretary, "bo")
    take_name(secretary, "Secretary")
    expect history_shown_to(cy)[0] == "bo | Was removed | ann (now Secretary)"

    let_back_in(ann, "bo")
    take_name(signed_in("bo"), "Bob")
    expect history_shown_to(cy) == [
      "bo (now Bob) | Was let back in | ann",
      "bo (now Bob) | Was removed | ann (now Secretary)",
      "cy | Was invited | Secretary",
      "bo (now Bob) | Was invited | Secretary",
      "ann | Was invited | Secretary",
    ]
  })
}
