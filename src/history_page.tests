// What members can read of the club's history.
import test_tabs { BrowserTab, css }
import server/scenarios { TestClient, anonymous, kill, start }
import ./agenda { ask, close_now }
import ./ballots { vote }
import ./main { play }
import ./people { as_secretary, id_of, joined, let_back_in, remove }
import ./questions
import ./history

// Each entry's member, change and secretary.
pub fn history_shown_to(member: TestClient) -> List<Text> {
  history_in(member.open_tab("/members"))
}

fn history_in(tab: BrowserTab) -> List<Text> {
  cells = tab.texts(css(".history td"))
  cells.chunks(4).filter(row => row.size == 4).map(row => row[..3].join(" | "))
}

fn named_on(member: TestClient, number: Int) -> List<Text> {
  member.open_tab("/questions/{number}").texts(css(".shut-out li"))
}

test "members can see who was kept out of a question, once they're let back in"
    with scenarios, test_tabs {
  play(() => {
    (secretary, ann, _, _) = (as_secretary(), joined("ann"), joined("bo"), joined("cy"))
    for name in ["bo", "cy"] { remove(secretary, name) }
    boat = ask(secretary, "Buy a boat?")
    vote(ann, boat, :yes)
    close_now(secretary, boat)
    decided = ann.send(Server.questions.one(boat))

    let_back_in(secretary, "bo")
    expect history_shown_to(ann) == [
      "bo | Was let back in | Secretary",
      "cy | Was removed | Secretary",
      "bo | Was removed | Secretary",
      "cy | Was invited | Secretary",
      "bo | Was invited | Secretary",
      "ann | Was invited | Secretary",
    ]
    expect named_on(ann, boat) == ["bo"]

    let_back_in(secretary, "cy")
    expect named_on(ann, boat) == ["bo", "cy"]
    expect ann.send(Server.questions.one(boat)) == decided
    expect named_on(ann, ask(secretary, "Raise dues?")).is_empty()
  })
}

test "a question's page names each of them once, and alike, whether or not they voted"
    with scenarios, test_tabs {
  play(() => {
    (secretary, ann, bo, _) = (as_secretary(), joined("ann"), joined("bo"), joined("cy"))
    boat = ask(secretary, "Buy a boat?")
    vote(bo, boat, :no, bonus: 2)
    for name in ["bo", "cy"] {
      remove(secretary, name)
      let_back_in(secretary, name)
      remove(secretary, name)
    }

    expect history_shown_to(ann).size == 3 + 6
    expect named_on(ann, boat) == ["bo", "cy"]
    close_now(secretary, boat)
    expect named_on(ann, boat) == ["bo", "cy"]
    expect ann.send(Server.questions.one(boat)).status is :closed(decision)
      and decision.tally.no.weight() == 3
  })
}

test "members can see that an invitation was withdrawn, and another made under its name"
    with scenarios, test_tabs {
  play(() => {
    (secretary, ann, _, _) = (as_secretary(), joined("ann"), joined("bo"), joined("cy"))
    boat = ask(secretary, "Buy a boat?")
    for _ in 0..2 {
      secretary.send(Server.people.invite("Eve", "eve@example.com"))
    }

    secretary.send(Server.people.withdraw(id_of(secretary, "eve")))
    secretary.send(Server.people.invite("Eve", "other@example.com"))
    if each(false, true) {
      kill()
      start([])
    }

    expect history_shown_to(ann) == [
      "Eve | Was invited | Secretary",
      "Eve | Had their invitation withdrawn | Secretary",
      "Eve | Was invited | Secretary",
      "cy | Was invited | Secretary",
      "bo | Was invited | Secretary",
      "ann | Was invited | Secretary",
    ]
    expect named_on(ann, boat).is_empty()
    expect not secretary.post_call(Server.history.list()).contains("example.com")
    expect anonymous().send(Server.history.list()) fails e and e.kind is :signed_out
  })
}

test "removals and returns are a step away, even behind 200 invitations" with scenarios, test_tabs {
  set_time_limit(2m)
  play(() => {
    (secretary, ann, _) = (as_secretary(), joined("ann"), joined("bo"))
    boat = ask(secretary, "Buy a boat?")
    remove(secretary, "bo")
    let_back_in(secretary, "bo")
    for n in 1..=200 {
      secretary.send(Server.people.invite("m{n}", "m{n}@example.com"))
    }

    secretary.send(Server.people.withdraw(id_of(secretary, "m1")))
    removals: List<Text> = ["bo | Was let back in | Secretary", "bo | Was removed | Secretary"]

    tab = ann.open_tab("/questions/{boat}")
    tab.click("See the removals and returns")
    expect history_in(tab) == removals

    tab.click("Members")
    expect history_in(tab)[0] == "m1 | Had their invitation withdrawn | Secretary"
    tab.click(css(".history button", text: "What happened"))
    tab.click("Removals and returns")
    expect history_in(tab) == removals
  })
}
