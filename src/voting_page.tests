// Voting through the page.
import test_tabs { BrowserTab, css }
import server/scenarios { becomes_true, day, move_clock, wait }
import ./helpers {
  as_secretary, ask, cancel_now, close_now, joined, left, set_day, signed_in, vote,
}
import ./main { old_question, play, play_in_old_club }

// How many coins are drawn as free, as held on open questions, and as spent.
fn coins(tab: BrowserTab) -> (Int, Int, Int) {
  (tab.count(css(".coins .free")), tab.count(css(".coins .held")), tab.count(css(".coins .spent")))
}

test "a member casts, changes and withdraws a ballot" with scenarios, test_tabs {
  play(() => {
    _ = ask(as_secretary(), "Buy a boat?")
    tab = joined("ann").open_tab("/")
    tab.click("Buy a boat?")
    expect tab.is_disabled("Seal my ballot")
    tab.click("Yes")
    tab.click("2 bonus votes")
    expect tab.is_visible("This counts as 3 votes for Yes, and leaves you 3 bonus votes for 2027.")
    tab.click("Seal my ballot")
    expect tab.texts(css(".vote")) == ["Yes + 2 bonus votes"] and tab.is_visible("1 sealed ballot")
    expect tab.is_visible("3 of 5 left") and coins(tab) == (3, 2, 0)

    tab.click("Change my ballot")
    expect tab.is_checked("Yes") and tab.is_checked("2 bonus votes")
    tab.click("No")
    tab.click("5 bonus votes")
    tab.click("Seal my ballot")
    expect tab.texts(css(".vote")) == ["No + 5 bonus votes"] and tab.is_visible("0 of 5 left")

    tab.click("Withdraw it")
    expect tab.is_visible("0 sealed ballots") and coins(tab) == (5, 0, 0)
  })
}

test "a member changes a ballot with bonus votes to Abstain, and gets them back"
    with scenarios, test_tabs {
  play(() => {
    (secretary, ann) = (as_secretary(), joined("ann"))
    boat = ask(secretary, "Buy a boat?")
    vote(ann, boat, :yes, bonus: 2)
    tab = ann.open_tab("/questions/{boat}")
    for label in ["Change my ballot", "Abstain"] { tab.click(label) }
    expect tab.count(css(".amount")) == 0 and tab.has_text(css(".preview"), "for neither side")
    tab.click("Seal my ballot")
    expect tab.texts(css(".vote")) == ["Abstain"] and coins(tab) == (5, 0, 0)

    close_now(secretary, boat)
    tab.reload()
    expect tab.texts(css(".headline, .explanation"))
      == ["Failed", "Every ballot was an abstention."]
    expect tab.is_visible("1 abstention")
  })
}

test "the first screen shows my ballots and my supply, and follows a cancellation"
    with scenarios, test_tabs {
  play(() => {
    (secretary, ann) = (as_secretary(), joined("ann"))
    (boat, dues) = (ask(secretary, "Buy a boat?"), ask(secretary, "Raise dues?"))
    vote(secretary, ask(secretary, "Paint the shed?"), :yes, bonus: 4)
    vote(ann, boat, :yes, bonus: 1)
    vote(ann, dues, :no, bonus: 3)
    close_now(secretary, boat)

    tab = ann.open_tab("/")
    expect tab.texts(css("article h2")) == ["Raise dues?", "Paint the shed?"]
    expect tab.texts(css(".my-ballot")) == ["Your ballot: No + 3 bonus votes", "Cast your ballot"]
    expect tab.texts(css(".legend li")) == ["3 on open questions", "1 spent"]
    expect tab.is_visible("1 of 5 left") and coins(tab) == (1, 3, 1)
    cancel_now(secretary, dues)
    expect becomes_true(15s, () => coins(tab) == (4, 0, 1))
  })
}

test "two devices can't both use the same bonus votes" with scenarios, test_tabs {
  play(() => {
    (secretary, ann) = (as_secretary(), joined("ann"))
    (boat, dues) = (ask(secretary, "Buy a boat?"), ask(secretary, "Raise dues?"))
    phone = ann.open_tab("/questions/{boat}")
    phone.click("Yes")
    phone.click("3 bonus votes")
    phone.set_network(:late_request(2s))
    phone.click("Seal my ballot")
    vote(ann, dues, :no, bonus: 3)
    wait(15s)
    expect phone.has_text(css("body"), "You have only 2 bonus votes for this question.")
    expect phone.is_disabled("Seal my ballot") and left(ann) == 2
    expect phone.texts(css(".amount")) == ["None", "+1", "+2"]
  })
}

test "a ballot is paid for once, whatever the network does" with scenarios, test_tabs {
  play(() => {
    (boat, ann) = (ask(as_secretary(), "Buy a boat?"), joined("ann"))
    tab = ann.open_tab("/questions/{boat}")
    tab.click("No")
    tab.click("2 bonus votes")
    tab.set_network(each(:lost_request(1), :lost_reply(1), :repeat(5s)))
    tab.click("Seal my ballot")
    wait(45s)
    expect tab.is_visible("Your ballot is sealed") and left(ann) == 3
  })
}

test "a member whose ballot arrives just after the close is told so" with scenarios, test_tabs {
  play(() => {
    (secretary, ann) = (as_secretary(), joined("ann"))
    boat = ask(secretary, "Buy a boat?")
    tab = ann.open_tab("/questions/{boat}")
    tab.click("Yes")
    tab.click("1 bonus vote")
    tab.set_network(:late_request(2s))
    tab.click("Seal my ballot")
    close_now(secretary, boat)
    expect becomes_true(10s, () => tab.has_text(css("body"), "It's too late for that."))
    expect left(ann) == 5
  })
}

test "a question from last year, whose day was only a plan, still takes last year's bonus votes"
    with scenarios, test_tabs {
  play_in_old_club(() => {
    set_day(as_secretary(), old_question, "2027-12-20")
    move_clock(310 * day)
    tab = signed_in("ann").open_tab("/questions/{old_question}")
    expect tab.is_visible("Was due Dec 20, 2027, and may close at any time")
    tab.click("Yes")
    tab.click("2 bonus votes")
    tab.click("Seal my ballot")
    expect tab.is_visible("Your bonus votes for 2027") and coins(tab) == (0, 2, 3)
    tab.visit("/")
    expect tab.is_visible("Takes bonus votes from 2027")
    expect tab.is_visible("Your bonus votes for 2028") and coins(tab) == (5, 0, 0)
    expect tab.count(css(".legend li")) == 0 and tab.has_text(css(".supply"), "January 1, 2029")
  })
}
