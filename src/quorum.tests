// How many ballots a question needs, and what happens if it has too few.
import calls { Edit }
import test_tabs { css }
import server/scenarios { TestClient, anonymous, checkpoint }
import ./account { mailed_code }
import ./agenda { ask, close_now }
import ./ballots { vote }
import ./club { Settings }
import ./main { play }
import ./notices { mail_to }
import ./people { as_secretary, joined, remove }
import ./questions
import ./reset
import ../share/quorum { Percent }

pub data Five {
  secretary: TestClient,
  ann: TestClient,
  bo: TestClient,
  cy: TestClient,
  di: TestClient,
}

// Five people can vote, and the quorum is 50%, so a question needs three ballots.
pub fn club_of_five() -> Five {
  secretary = as_secretary()
  set_quorum(secretary, 50)
  Five { secretary, ann: joined("ann"), bo: joined("bo"), cy: joined("cy"), di: joined("di") }
}

pub fn set_quorum(secretary: TestClient, percent: Percent) {
  saved = secretary.send(Server.club.overview()).settings
  wanted = Settings { ..saved, quorum: percent }
  _ = secretary.send(Server.club.change_settings(Edit.of(saved, wanted)))
}

test "posting fixes how many ballots a question needs, from those who can vote then"
    with scenarios {
  play(() => {
    (Five { secretary, ann, .. }, since) = (club_of_five(), checkpoint())
    secretary.send(Server.people.invite("ed", "ed@example.com"))
    for percent in [50, 60, 61] {
      set_quorum(secretary, percent)
      _ = ask(secretary, "Buy a boat?")
    }

    expect ann.send(Server.questions.open()).map(it => it.ballots_needed) == [3, 3, 4]
    anonymous().send(Server.reset.set_password(mailed_code("ed", since), "a-password"))
    for name in ["bo", "cy"] { remove(secretary, name) }
    set_quorum(secretary, 100)
    _ = ask(secretary, "Raise dues?")
    expect ann.send(Server.questions.open()).map(it => it.ballots_needed) == [3, 3, 4, 4]
  })
}

test "the quorum starts at 0, and only a secretary sets it, from 0 to 100"
    with scenarios, test_tabs {
  play(() => {
    (secretary, ann) = (as_secretary(), joined("ann"))
    expect set_quorum(ann, 50) fails e and e.kind is :forbidden

    wrong = each("101", "-1", "50.5")
    honest = Server.club.change_settings(Edit.of(Settings {}, Settings { quorum: 77 }))
    forged = secretary.new_call(honest).body.replace("77", wrong)
    expect secretary.post("/_calls/club/change_settings", forged).status() == 400

    office = secretary.open_tab("/settings")
    expect office.value("Quorum, in percent") == "0"
    office.type("Quorum, in percent", wrong)
    office.click("Save settings")
    expect office.has_text(css("form"), "whole number")
    office.type("Quorum, in percent", "100")
    office.click("Save settings")
    expect ann.send(Server.club.overview()).settings == Settings { quorum: 100 }
  })
}

test "ballots are shown against the quorum, on the page, in mail and for the minutes"
    with scenarios, test_tabs {
  play(() => {
    (Five { secretary, ann, bo, cy, di }, since) = (club_of_five(), checkpoint())
    boat = ask(secretary, "Buy a boat?")
    expect mail_to("ann", since) is [posted] and posted.contains("it has 0 ballots (3 needed).")
    vote(ann, boat, :yes, bonus: 3)
    tab = ann.open_tab("/")
    expect tab.is_visible("1 sealed ballot (3 needed)")

    for voter in [bo, di] { vote(voter, boat, :no) }
    vote(cy, boat, :abstain)
    close_now(secretary, boat)
    expect mail_to("ann", since) is [_, closed]
      and closed.contains("Abstentions: 1.")
      and closed.contains("It had 4 ballots (3 needed).")

    tab.visit("/questions/{boat}")
    expect tab.is_visible("Closed Mar 1, 2027, with 4 ballots (3 needed)")
    tab.click("Copy for the minutes")
    expect tab.copied() is some(minute)
      and minute.ends_with("Abstentions: 1.\nIt had 4 ballots (3 needed).")
    tab.click("Turnarounds")
    expect tab.has_text(css("article"), "4 ballots (3 needed)") and tab.is_visible("1 abstention")
    tab.click("Decisions")
    expect tab.texts(css("tbody td"))[3] == "4 ballots (3 needed) 1 abstention"
  })
}
