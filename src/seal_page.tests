// What a member is told of how secret their ballot is.
import test_tabs { css }
import server/scenarios
import ./helpers { as_secretary, ask, cancel_now, close_now, joined, vote }
import ./main { play }
import ./questions

const limit = "No name is ever shown with a ballot. But the totals are published, and can give a vote away when few people vote or all agree."

test "a lone voter reads the seal's limit before and after, and the totals are still exact"
    with scenarios, test_tabs {
  play(() => {
    (secretary, ann) = (as_secretary(), joined("ann"))
    boat = ask(secretary, "Buy a boat?")
    tab = ann.open_tab("/questions/{boat}")
    expect tab.has_text(css(".ballot"), limit)
    for label in ["Yes", "3 bonus votes", "Seal my ballot"] { tab.click(label) }
    expect tab.is_visible("Your ballot is sealed") and tab.has_text(css(".ballot"), limit)
    expect tab.is_visible("1 sealed ballot")

    close_now(secretary, boat)
    :closed(decision) = ann.send(Server.questions.one(boat)).status else panic("it was closed")
    (yes, no) = (decision.tally.yes, decision.tally.no)
    expect (yes.weight(), no.weight()) == (4, 0) and (yes.ballots, no.ballots) == (1, 0)
    tab.reload()
    expect tab.is_visible("Passed")
  })
}

type Stage = blank | sealed | counted | discarded

test "every screen that takes a ballot, or says who can see one, gives the limit"
    with scenarios, test_tabs {
  set_time_limit(5m)
  stage = Stage.all[each(0..Stage.all.size)]
  play(() => {
    (secretary, ann) = (as_secretary(), joined("ann"))
    voter = each(ann, secretary)
    boat = ask(secretary, "Buy a boat?")
    if stage is not :blank { vote(voter, boat, :yes, bonus: 3) }
    if stage is :counted { close_now(secretary, boat) }
    if stage is :discarded { cancel_now(secretary, boat) }

    for address in [
      "/",
      "/decisions",
      "/turnarounds",
      "/members",
      "/account",
      "/questions/{boat}",
    ] {
      tab = voter.open_tab(address)
      expect is_frank(tab.screen())
      if tab.is_visible("Change my ballot") {
        tab.click("Change my ballot")
        expect is_frank(tab.screen())
      }

      tab.close()
    }
  })
}

fn is_frank(screen: Str) -> Bool {
  promises = ["Seal my ballot", "is sealed", "else can see", "can see your"]
  screen.contains(limit) or not promises.any(promise => screen.contains(promise))
}
