// How many ballots a question needs, and what happens if it has too few.
import calls { Edit }
import test_tabs { css }
import server/scenarios { anonymous, checkpoint, wait }
import ./club { Settings }
import ./helpers {
  Club, abstaining_with, as_secretary, ask, cancel_now, close_now, club_of_five, joined, left,
  mail_to, mailed_code, remove, send_invitation, set_quorum, vote,
}
import ./main { play }
import ./questions
import ./reset
import ../share/votes { Support, Tally }

test "posting fixes how many ballots a question needs, from those who can vote then"
    with scenarios {
  play(() => {
    (Club { secretary, ann, .. }, since) = (club_of_five(quorum: 50), checkpoint())
    send_invitation(secretary, "ed")
    for percent in [50, 60, 61] {
      set_quorum(secretary, percent)
      _ = ask(secretary, "Buy a boat?")
    }

    expect ann.send(Server.questions.open()).map(it => it.ballots_needed) == [3, 3, 4]
    anonymous().send(Server.reset.set_password(mailed_code("ed", since), "a-password"))
    for name in ["bo", "cy"] { remove(secretary, name) }
    set_quorum(secretary, 100)
    _ = ask(secretary, "Raise dues?")
    expect ann.send(Server.questions.open()).map(it => it.ballots_needed) == [3, 3, 4, 4]
  })
}

test "the quorum starts at 0, and only a secretary sets it, from 0 to 100"
    with scenarios, test_tabs {
  play(() => {
    (secretary, ann) = (as_secretary(), joined("ann"))
    expect set_quorum(ann, 50) fails e and e.kind is :forbidden

    wrong = each("101", "-1", "50.5")
    honest = Server.club.change_settings(Edit.of(Settings {}, Settings { quorum: 77 }))
    forged = secretary.new_call(honest).body.replace("77", wrong)
    expect secretary.post("/_calls/club/change_settings", forged).status() == 400

    office = secretary.open_tab("/settings")
    expect office.value("Quorum, in percent") == "0"
    office.type("Quorum, in percent", wrong)
    office.click("Save settings")
    expect office.has_text(css("form"), "whole number")
    office.type("Quorum, in percent", "100")
    office.click("Save settings")
    expect ann.send(Server.club.overview()).settings == Settings { quorum: 100 }
  })
}

test "ballots are shown against the quorum, on the page, in mail and for the minutes"
    with scenarios, test_tabs {
  play(() => {
    (Club { secretary, ann, bo, cy, di }, since) = (club_of_five(quorum: 50), checkpoint())
    boat = ask(secretary, "Buy a boat?")
    expect mail_to("ann", since) is [posted] and posted.contains("it has 0 ballots (3 needed).")
    vote(ann, boat, :yes, bonus: 3)
    tab = ann.open_tab("/")
    expect tab.is_visible("1 sealed ballot (3 needed)")

    for voter in [bo, di] { vote(voter, boat, :no) }
    vote(cy, boat, :abstain)
    close_now(secretary, boat)
    expect mail_to("ann", since) is [_, closed]
      and closed.contains("Abstentions: 1.")
      and closed.contains("It had 4 ballots (3 needed).")

    tab.visit("/questions/{boat}")
    expect tab.is_visible("Closed Mar 1, 2027, with 4 ballots (3 needed)")
    tab.click("Copy for the minutes")
    expect tab.copied() is some(minute)
      and minute.ends_with("Abstentions: 1.\nIt had 4 ballots (3 needed).")
    tab.click("Turnarounds")
    expect tab.has_text(css("article"), "4 ballots (3 needed)") and tab.is_visible("1 abstention")
    tab.click("Decisions")
    expect tab.texts(css("tbody td"))[3] == "4 ballots (3 needed) 1 abstention"
  })
}

test "abstentions make a quorum, even a removed member's, and a secretary is warned of a lapse"
    with scenarios, test_tabs {
  play(() => {
    Club { secretary, ann, bo, cy, .. } = club_of_five(quorum: 50)
    boat = ask(secretary, "Buy a boat?")
    vote(ann, boat, :yes, bonus: 2)
    vote(ann, boat, :abstain)
    expect left(ann) == 5 and abstaining_with(bo, boat, 1).status() == 400
    for voter in [bo, cy] { vote(voter, boat, :abstain) }
    remove(secretary, "cy")
    close_now(secretary, boat)
    nobody = Support { ballots: 0, bonus: 0 }
    expect ann.send(Server.questions.one(boat)).status is :closed(decision)
      and decision.tally == Tally { yes: nobody, no: nobody, abstentions: 3 }
      and not decision.tally.passes()

    clubhouse = ask(secretary, "Sell the clubhouse?")
    vote(secretary, clubhouse, :yes)
    office = secretary.open_tab("/questions/{clubhouse}")
    office.click("Close and count")
    expect office.has_text(css("dialog"), "It has only 1 ballot (2 needed), so it will lapse")
    office.click("Let it lapse")
    expect office.texts(css(".headline")) == ["No quorum"]
  })
}

test "a newcomer's ballot counts toward the quorum, and bonus votes don't" with scenarios {
  play(() => {
    Club { secretary, ann, bo, .. } = club_of_five(quorum: 50)
    boat = ask(secretary, "Buy a boat?")
    for voter in [ann, bo] { vote(voter, boat, :yes, bonus: 5) }
    has_newcomer = each(false, true)
    if has_newcomer { vote(joined("ed"), boat, :no) }
    set_quorum(secretary, if has_newcomer { 100 } else { 0 })
    close_now(secretary, boat)
    expect (ann.send(Server.questions.one(boat)).status is :closed(_)) == has_newcomer
    expect left(ann) == if has_newcomer { 0 } else { 5 }
  })
}

test "a lapse is final, and shows only how many ballots it had and needed"
    with scenarios, test_tabs {
  play(() => {
    Club { secretary, ann, bo, .. } = club_of_five(quorum: 50)
    boat = ask(secretary, "Buy a boat?")
    vote(ann, boat, :yes, bonus: 5)
    vote(bo, boat, :no)
    wait(30s)
    since = checkpoint()
    close_now(secretary, boat)
    expect vote(ann, boat, :yes) fails e and e.message.contains("closed without a quorum")
    expect close_now(secretary, boat) fails e and e.message.contains("closed without a quorum")
    expect cancel_now(secretary, boat) fails e and e.message.contains("closed without a quorum")

    reason = "It had 2 ballots (3 needed), so it has neither passed nor failed."
    expect mail_to("ann", since) is [notice]
      and notice.contains("No quorum: Buy a boat?")
      and notice.contains(reason)
    tab = ann.open_tab("/questions/{boat}")
    expect tab.texts(css(".headline, .explanation")) == ["No quorum", reason]
    tab.click("Copy for the minutes")
    expect tab.copied() == "Question 1: Buy a boat?\nNo quorum on March 1, 2027. {reason}"
    tab.click("Vote")
    expect tab.texts(css(".recent small")) == ["No quorum"] and tab.is_visible("5 of 5 left")
    tab.click("Decisions")
    expect tab.texts(css("tbody td")).join(" | ")
      == "Buy a boat? | Mar 1, 2027 | No quorum | 2 ballots (3 needed) | — | — | —"
    expect ann.send(Server.questions.turned_around()).is_empty()
  })
}
