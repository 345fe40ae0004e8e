// Editing and ending questions through the page.
import calls { Edit }
import test_tabs { css }
import server/scenarios { becomes_true, wait }
import ./agenda
import ./helpers { as_secretary, ask, casting, joined, left, promote, signed_in, vote }
import ./main { old_question, play, play_in_old_club }
import ./questions { Proposal }

fn rewording() -> Edit<Proposal> {
  Edit.of(Proposal { title: "Buy a boat?" }, Proposal { title: "Sell the boat?" })
}

test "nobody's ballot counts for a wording that they haven't seen" with scenarios, test_tabs {
  play(() => {
    (secretary, ann) = (as_secretary(), joined("ann"))
    boat = ask(secretary, "Buy a boat?")
    (office, tab) = (secretary.open_tab("/questions/{boat}"), ann.open_tab("/questions/{boat}"))
    from_old_screen = casting(ann, boat, :yes, 5)
    tab.click("Yes")
    office.click("Edit")
    office.type("Question", "Sell the boat?")
    office.click("Save")

    expect ann.send(from_old_screen) fails e and e.code == "changed_elsewhere"
    expect becomes_true(15s, () => tab.texts(css("h1")) == ["Sell the boat?"])
    tab.click("Seal my ballot")
    expect tab.has_text(css("body"), "changed since") and tab.is_visible("0 sealed ballots")
    tab.click("Seal my ballot")
    expect tab.is_visible("1 sealed ballot")
  })
}

test "once there's a ballot, only the date can be edited, and never by a member"
    with scenarios, test_tabs {
  play(() => {
    (secretary, ann) = (as_secretary(), joined("ann"))
    boat = ask(secretary, "Buy a boat?")
    expect not ann.open_tab("/questions/{boat}").is_visible("For the secretary")
    expect ann.send(Server.agenda.revise(boat, rewording())) fails e and e.kind is :forbidden
    vote(ann, boat, :yes)
    expect secretary.send(Server.agenda.revise(boat, rewording())) fails e
      and e.message.starts_with("Someone has already voted")

    office = secretary.open_tab("/questions/{boat}/edit")
    office.type("Vote by", "2027-04-02")
    office.click("Save")
    expect office.is_visible("Vote by Apr 2, 2027")
  })
}

test "if a ballot arrives during an edit, the wording can be put back and the date still saved"
    with scenarios, test_tabs {
  play(() => {
    (secretary, ann) = (as_secretary(), joined("ann"))
    boat = ask(secretary, "Buy a boat?")
    office = secretary.open_tab("/questions/{boat}/edit")
    office.type("Question", "Sell the boat?")
    vote(ann, boat, :yes)
    if each(false, true) {
      office.reload()  // The typing is then quoted in a notice.
    } else {
      wait(15s)
      office.click("Put the old wording back")
    }

    expect becomes_true(15s, () => office.value("Question") == "Buy a boat?")
    office.type("Vote by", "2027-04-02")
    office.click("Save")
    expect office.is_visible("Vote by Apr 2, 2027")
  })
}

test "a background that was being rewritten isn't lost when the first ballot arrives"
    with scenarios, test_tabs {
  play(() => {
    (secretary, ann) = (as_secretary(), joined("ann"))
    boat = ask(secretary, "Buy a boat?")
    office = secretary.open_tab("/questions/{boat}/edit")
    office.type("Background", "An hour of careful work")
    vote(ann, boat, :yes)
    expect becomes_true(15s, () => office.has_text(css("main"), "Someone has already voted"))
    expect office.screen().contains("An hour of careful work")
  })
}

test "closing asks first, and asks again if a ballot comes in meanwhile" with scenarios, test_tabs {
  play(() => {
    (secretary, ann) = (as_secretary(), joined("ann"))
    boat = ask(secretary, "Buy a boat?")
    office = secretary.open_tab("/questions/{boat}")
    office.click("Close and count")
    expect office.has_text(css("dialog"), "Nobody has voted, so the motion will fail.")
    vote(ann, boat, :yes)
    wait(5s)
    office.click("Close it")
    expect office.has_text(css("body"), "number of ballots has just changed")

    office.click("Close and count")
    expect office.has_text(css("dialog"), "count 1 ballot?")
      and office.has_text(css("dialog"), "With so few ballots")
    office.click("Close it")
    expect ann.send(Server.questions.one(boat)).status is :closed(_)
  })
}

test "a question isn't ended on the strength of a date or a background that has since been edited"
    with scenarios, test_tabs {
  // Only a question from before there were deadlines has a day, and can still be closed.
  play_in_old_club(() => {
    (secretary, ann, boat) = (as_secretary(), signed_in("ann"), old_question)
    promote(secretary, "ann")
    office = secretary.open_tab("/questions/{boat}")
    (button, answer) = each(("Close and count", "Close it"), ("Cancel the question", "Cancel it"))
    office.click(button)

    editor = ann.open_tab("/questions/{boat}/edit")
    (field, entry) = each(("Vote by", "2027-04-01"), ("Background", "It costs 900, not 9,000."))
    editor.type(field, entry)
    editor.click("Save")
    office.click(answer)
    expect ann.send(Server.questions.one(boat)).status is :open
    expect office.has_text(css("body"), "has just changed. Look again")

    wait(15s)
    office.click(button)
    office.click(answer)
    expect ann.send(Server.questions.one(boat)).status is not :open
  })
}

test "canceling asks first" with scenarios, test_tabs {
  play(() => {
    (secretary, ann) = (as_secretary(), joined("ann"))
    boat = ask(secretary, "Buy a boat?")
    vote(ann, boat, :yes, bonus: 2)
    office = secretary.open_tab("/questions/{boat}")
    office.click("Cancel the question")
    office.click("Keep it open")
    expect left(ann) == 3
    office.click("Cancel the question")
    office.click("Cancel it")
    expect left(ann) == 5
  })
}
