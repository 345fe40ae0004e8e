import calls { Edit, Seen }
import test_tabs { css, open_tab }
import server/scenarios { anonymous }
import ./agenda { Snapshot }
import ./ballots { Paper }
import ./helpers { as_secretary, ask, ballots_on, joined, paper, vote }
import ./main { play }

test "a new club has nothing to vote on, and a visitor isn't shown even that"
    with scenarios, test_tabs {
  play(() => {
    expect joined("ann").open_tab("/").is_visible("Nothing to vote on right now")
    expect open_tab("/", browser: "visitor").is_visible("Sign in")
    expect anonymous().send(Server.questions.open()) fails e and e.kind is :signed_out
  })
}

test "the questions that are due soonest come first" with scenarios, test_tabs {
  play(() => {
    secretary = as_secretary()
    _ = ask(secretary, "Some day?")
    _ = ask(secretary, "In April?", vote_by: "2027-04-01")
    _ = ask(secretary, "Today?", vote_by: "2027-03-01")
    tab = joined("ann").open_tab("/")
    expect tab.texts(css("article h2")) == ["Today?", "In April?", "Some day?"]
    tab.visit("/questions/4")
    expect tab.is_visible("There's no question with that number.")
  })
}

test "every call refuses a number that no question has, in the same words" with scenarios {
  number = each(99, 0)
  play(() => {
    (secretary, ann, _) = (as_secretary(), joined("ann"), joined("bo"))
    boat = ask(secretary, "Buy a boat?")
    vote(ann, boat, :yes, bonus: 2)
    (real, proposal) = (paper(ann, boat), Proposal { title: "Buy a boat?" })
    made_up = Seen.of(Paper { ..real.value, number })
    seen = Seen.of(Snapshot { number, proposal, ballot_count: 1 })

    refusal = "There's no question with that number."
    expect ann.send(Server.questions.one(number)) fails e and e.message == refusal
    expect secretary.send(Server.agenda.revise(number, Edit.of(proposal, proposal))) fails e
      and e.message == refusal
    for (caller, call) in [
      (ann, Server.ballots.cast(made_up, Vote { side: :no, bonus: 0 })),
      (ann, Server.ballots.withdraw(made_up)),
      (ann, Server.ballots.move_bonus(real, made_up, 1)),
      (ann, Server.ballots.move_bonus(made_up, real, 1)),
      (secretary, Server.agenda.close(seen)),
      (secretary, Server.agenda.cancel(seen)),
    ] {
      expect caller.send(call) fails e and e.kind is :not_found and e.message == refusal
    }

    expect ballots_on(ann, [boat]) == "Yes +2"
  })
}
