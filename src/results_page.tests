// Reads the results back from the page, and compares them with ones that were worked out by hand.
import test_tabs { BrowserTab, css }
import server/scenarios { becomes_true, day, wait }
import ./helpers { Club, as_secretary, ask, cancel_now, close_now, club_of_five, joined, vote }
import ./main { play }
import ./questions { Title }
import ../share/votes { Bonus }

// Posts a question, has the members vote in turn with these bonus votes, and closes it.
fn decide(club: Club, title: Title, yes: [Bonus], no: [Bonus]) {
  voters = [club.secretary, club.ann, club.bo, club.cy]
  number = ask(club.secretary, title)
  for i, bonus in yes { vote(voters[i], number, :yes, bonus) }
  for i, bonus in no { vote(voters[yes.size + i], number, :no, bonus) }
  close_now(club.secretary, number)
}

// The lengths of a bar's ordinary and bonus parts, in percent.
fn lengths(tab: BrowserTab, bar: Str) -> List<F64> {
  ["ordinary", "added"].map(part => {
    style = tab.attribute(css("{bar} .{part}"), "style") else panic("it has no style")
    style.replace("width:", "").cut('%').0.trim().to_float() else panic("it has no width")
  })
}

test "a result shows both counts, in figures, in bars and for the minutes"
    with scenarios, test_tabs {
  play(() => {
    club = club_of_five()
    decide(club, "Buy a boat?", yes: [4], no: [1, 0, 0])
    tab = club.ann.open_tab("/questions/1")
    expect tab.texts(css(".headline")) == ["Passed"] and tab.is_visible("Turned around")
    expect tab.texts(css(".caption"))
      == ["Without bonus votes Would have failed", "With bonus votes Passed"]
    expect tab.texts(css(".bar")) == ["Yes 1", "No 3", "Yes 5", "No 4"]
    expect tab.is_visible("Closed Mar 1, 2027, with 4 ballots")
    expect tab.is_visible("Bonus votes: 4 for Yes, 1 for No")
    expect lengths(tab, ".plain-count .bar.yes") == [20.0, 0.0]
    expect lengths(tab, ".plain-count .bar.no") == [60.0, 0.0]
    expect lengths(tab, ".full-count .bar.yes") == [20.0, 80.0]
    expect lengths(tab, ".full-count .bar.no") == [60.0, 20.0]
    expect tab.texts(css(".vote")) == ["No + 1 bonus vote"]

    tab.click("Copy for the minutes")
    expect tab.copied() == """
      Question 1: Buy a boat?
      Passed on March 1, 2027. More members said No, but bonus votes carried it.
      Without bonus votes: 1 for, 3 against.
      With bonus votes: 5 for, 4 against.
      Abstentions: 0.
      It had 4 ballots.
      """
  })
}

test "each kind of outcome is explained" with scenarios, test_tabs {
  play(() => {
    club = club_of_five()
    cases: List<(List<Bonus>, List<Bonus>, Text)> = [
      ([], [], "Failed: Nobody voted."),
      ([0], [0], "Failed: It was a tie, and a motion needs more votes for than against."),
      ([0, 0], [0], "Passed: Nobody added bonus votes."),
      ([0], [1, 0], "Failed: Bonus votes didn't change the outcome."),
      ([1], [0], "Passed: Members were evenly split, and bonus votes broke the tie."),
      (
        [0, 0],
        [1],
        "Failed: More members said Yes, but bonus votes made it a tie, and a tie fails.",
      ),
      ([0, 0], [2], "Failed: More members said Yes, but bonus votes defeated it."),
    ]

    tab = club.cy.open_tab("/")
    for i, (yes, no, expected) in cases {
      decide(club, "Buy a boat?", yes, no)
      tab.visit("/questions/{i + 1}")
      expect tab.texts(css(".headline, .explanation")).join(": ") == expected
    }
  })
}

test "a canceled question says so at once, and shows no count" with scenarios, test_tabs {
  play(() => {
    (secretary, ann) = (as_secretary(), joined("ann"))
    boat = ask(secretary, "Buy a boat?")
    vote(ann, boat, :yes, bonus: 2)
    tab = ann.open_tab("/questions/{boat}")
    cancel_now(secretary, boat)
    expect becomes_true(15s, () => tab.is_visible("Canceled on Mar 1, 2027"))
    expect not tab.has_text(css("main"), "Yes")
  })
}

// The first question ends last, and one more is left open.
fn a_busy_week() -> BrowserTab {
  club = club_of_five()
  gala = ask(club.secretary, "Hold a gala?")
  decide(club, "Buy a boat?", yes: [4], no: [1, 0, 0])
  wait(day)
  decide(club, "Raise dues?", yes: [1, 0], no: [0])
  wait(day)
  decide(club, "Ban dogs?", yes: [0], no: [])
  wait(day)
  decide(club, "Row at dawn?", yes: [0, 0], no: [1])
  wait(day)
  cancel_now(club.secretary, gala)
  _ = ask(club.secretary, "Paint the shed?")
  club.ann.open_tab("/")
}

test "the lists of results have the right questions, latest first" with scenarios, test_tabs {
  play(() => {
    tab = a_busy_week()
    expect tab.texts(css(".recent a")) == ["Hold a gala?", "Row at dawn?", "Ban dogs?"]
    expect tab.texts(css(".recent small"))
      == ["Canceled, and bonus votes returned", "Failed Turned around", "Passed"]

    tab.click("Turnarounds")
    expect tab.is_visible("Without bonus votes, 2 decisions would have gone the other way.")
    expect tab.texts(css("article h2")) == ["Row at dawn?", "Buy a boat?"]
    expect tab.texts(css(".bar strong")) == ["2", "1", "2", "2", "1", "3", "5", "4"]

    tab.click("Decisions")
    expect tab.texts(css("tbody td")).chunks(7).map(cells => cells.join(" | ")) == [
      "Hold a gala? | Mar 5, 2027 | Canceled | — | — | — | —",
      "Row at dawn? | Mar 4, 2027 | Failed Turned around | 3 ballots | Yes 2, No 1 | Yes 2, No 2 | Yes",
      "Ban dogs? | Mar 3, 2027 | Passed | 1 ballot | Yes 1, No 0 | Yes 1, No 0 | Didn't vote",
      "Raise dues? | Mar 2, 2027 | Passed | 3 ballots | Yes 2, No 1 | Yes 3, No 1 | Yes",
      "Buy a boat? | Mar 1, 2027 | Passed Turned around | 4 ballots | Yes 1, No 3 | Yes 5, No 4 | No + 1 bonus vote",
    ]
    tab.click(css("th button", text: "Outcome"))
    expect tab.texts(css(".row-link"))
      == ["Ban dogs?", "Raise dues?", "Buy a boat?", "Row at dawn?", "Hold a gala?"]
    tab.type("Search", "dues")
    expect tab.texts(css(".row-link")) == ["Raise dues?"]
  })
}

test "a new club's lists say that they're empty" with scenarios, test_tabs {
  play(() => {
    tab = joined("ann").open_tab("/decisions")
    expect tab.is_visible("Nothing has been decided yet.")
    tab.click("Turnarounds")
    expect tab.has_text(css(".empty"), "it will be listed here")
  })
}
