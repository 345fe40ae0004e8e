// Deadlines, as the page shows them.
import test_tabs { css, open_blank_tab }
import server/scenarios { becomes_true }
import ./helpers {
  as_secretary, ask, ides, joined, set_clock, set_quorum, sign_in_by_form, signed_in, vote,
}
import ./main { play, play_in_club_with_far_days }

test "the form says beforehand that a day binds, and then won't bring it forward"
    with scenarios, test_tabs {
  play(() => {
    office = as_secretary().open_tab("/new-question")
    warning = "You can move the day later, but never earlier, and can't clear it."
    expect office.has_text(css("form"), warning)
    office.type("Question", "Buy a boat?")
    office.type("Vote by", "2027-03-14")
    expect office.is_visible("Voting closes Mar 15, 2027, 12:00 PM, your time.")
    office.click("Post and open voting")
    expect office.is_visible("Cancel the question") and not office.is_visible("Close and count")

    office.click("Edit")
    expect office.has_text(css("form"), warning)
    office.type("Vote by", each("2027-03-13", ""))
    office.click("Save")
    expect office.is_visible("This day can be moved later, but not earlier, and can't be cleared.")
    office.type("Vote by", "2027-03-20")
    office.click("Save")
    expect office.is_visible("Closes Mar 21, 2027, 12:00 PM, your time")
  })
}

test "a deadline is shown in the reader's own time, and the page follows the closing"
    with scenarios, test_tabs {
  play(() => {
    (secretary, ann) = (as_secretary(), joined("ann"))
    (percent, outcome, turnout) = each((0, "Passed", ", with 1 ballot"), (100, "No quorum", ""))
    set_quorum(secretary, percent)
    boat = ask(secretary, "Buy a boat?", vote_by: "2027-03-14")
    vote(ann, boat, :yes)
    (zone, local) = each(
      ("Pacific/Auckland", "Mar 16, 2027, 1:00 AM, your time"),
      ("America/Los_Angeles", "Mar 15, 2027, 5:00 AM, your time"),
    )
    tab = open_blank_tab()
    tab.set_time_zone(zone)
    tab.visit("/")
    sign_in_by_form(tab, "ann", "a-password")
    expect tab.is_visible("Vote by Mar 14, 2027") and tab.is_visible("Closes {local}")
    tab.click("Buy a boat?")
    expect tab.is_visible("Closes {local}")

    set_clock(ides)
    expect becomes_true(15s, () => tab.texts(css(".headline")) == [outcome])
    expect tab.is_visible("Closed {local}{turnout}")
  })
}

test "a mistyped year is refused on the form, with the latest day allowed"
    with scenarios, test_tabs {
  play(() => {
    secretary = as_secretary()
    boat = ask(secretary, "Buy a boat?", vote_by: "2027-03-14")
    office = secretary.open_tab("/questions/{boat}/edit")
    office.type("Vote by", each("2072-03-14", "9999-12-31"))
    office.click("Save")
    expect office.has_text(css("form"), "The latest day allowed is February 24, 2028.")
    office.type("Vote by", "2028-02-24")
    office.click("Save")
    expect office.is_visible("Vote by Feb 24, 2028")
  })
}

test "the last day of the calendar is shown, if an earlier release saved it"
    with scenarios, test_tabs {
  play_in_club_with_far_days(() => {
    expect signed_in("ann").open_tab("/").is_visible("Closes Jan 1, 10000, 12:00 PM, your time")
  })
}
