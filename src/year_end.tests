// A question that's still open when its year ends.
import test_tabs { css }
import time { Date }
import server/scenarios { anonymous, checkpoint, kill, start }
import ./helpers {
  as_secretary, ask, cancel_now, joined, left, let_back_in, mailed_code, remove, revise,
  send_invitation, set_clock, set_day, signed_in, vote, withdraw_invitation,
}
import ./main { play }
import ./questions { Proposal }
import ./reset

test "a question can be reworded until its year ends, and then only given another day"
    with scenarios {
  play(() => {
    number = ask(as_secretary(), "Placeholder?")
    set_clock("2027-12-31T23:59:00Z")
    secretary = as_secretary()
    revise(secretary, number, it => { it.title = "Buy a boat?" })

    set_clock("2028-01-01T00:00:00Z")
    expect revise(secretary, number, it => { it.title = "Sell the clubhouse?" }) fails e
      and e.message.contains("cancel the question and post a new one")
    expect revise(secretary, number, it => { it.background = "And sell the clubhouse." }) fails e
      and e.message.contains("cancel the question and post a new one")
    set_day(secretary, number, "2028-01-20")
    expect secretary.send(Server.questions.one(number)).proposal
      == Proposal { title: "Buy a boat?", vote_by: Date.parse("2028-01-20") }
  })
}

test "a secretary who is typing as the year ends is told what to do, and keeps their text"
    with scenarios, test_tabs {
  play(() => {
    number = ask(as_secretary(), "Placeholder?")
    set_clock("2027-12-31T23:59:00Z")
    office = as_secretary().open_tab("/questions/{number}/edit")
    office.type("Question", "Sell the clubhouse?")
    office.type("Background", "An hour of careful work")
    office.type("Vote by", "2028-01-20")
    set_clock("2028-01-01T00:00:00Z")
    office.click("Save")
    expect office.has_text(css("form"), "cancel the question and post a new one")
    expect office.value("Question") == "Sell the clubhouse?"
    expect office.value("Background") == "An hour of careful work"

    expect office.has_text(css(".alert.warning"), "year has ended, so your wording can't be saved")
    office.click("Put the old wording back")
    office.click("Save")
    expect office.texts(css("h1")) == ["Placeholder?"] and office.is_visible("Vote by Jan 20, 2028")
  })
}

test "the form for last year's question says that only its day can change"
    with scenarios, test_tabs {
  play(() => {
    number = ask(as_secretary(), "Placeholder?")
    set_clock("2028-04-01T09:00:00Z")
    office = as_secretary().open_tab("/questions/{number}/edit")
    expect office.has_text(css(".alert"), "To reword it, cancel this question and post a new one.")
    for field in ["Question", "Background"] {
      expect office.attribute(field, "readonly") is not none
    }
  })
}

test "someone invited after a year ended has only their ordinary vote on its questions"
    with scenarios {
  play(() => {
    _ = joined("ann")
    set_clock("2027-12-15T09:00:00Z")
    boat = ask(as_secretary(), "Buy a boat?")
    set_clock("2028-01-02T09:00:00Z")
    (secretary, ann, di) = (as_secretary(), signed_in("ann"), joined("di"))
    dues = ask(secretary, "Raise dues?")

    expect vote(di, boat, :yes, bonus: 1) fails e and e.message.contains("invited after 2027 ended")
    vote(di, boat, :yes)
    vote(di, dues, :yes, bonus: 5)
    for number in [boat, dues] { vote(ann, number, :yes, bonus: 5) }
    cancel_now(secretary, boat)
    expect left(ann) == 0 and left(di) == 0
  })
}

test "so has a secretary who is added by the server's settings after it ended" with scenarios {
  play(() => {
    boat = ask(as_secretary(), "Buy a boat?")
    set_clock("2028-01-02T09:00:00Z")
    kill()
    start(["ADMIN_EMAIL=di@example.com"])
    expect vote(signed_in("di"), boat, :yes, bonus: 1) fails e
      and e.message.contains("invited after 2027 ended")
    vote(as_secretary(), boat, :yes, bonus: 5)
  })
}

test "sending an invitation again doesn't change when they were invited" with scenarios {
  play(() => {
    boat = ask(as_secretary(), "Buy a boat?")
    var code = ""
    for moment in ["2027-12-31T23:59:00Z", "2028-01-02T09:00:00Z"] {
      set_clock(moment)
      since = checkpoint()
      send_invitation(as_secretary(), "ed")
      code = mailed_code("ed", since)
    }

    anonymous().send(Server.reset.set_password(code, "a-password"))
    vote(signed_in("ed"), boat, :yes, bonus: 5)
  })
}

test "nor does removing them and letting them back in" with scenarios {
  play(() => {
    (boat, _) = (ask(as_secretary(), "Buy a boat?"), joined("ann"))
    set_clock("2028-01-01T00:00:00Z")
    (secretary, _) = (as_secretary(), joined("di"))
    for name in ["ann", "di"] {
      remove(secretary, name)
      let_back_in(secretary, name)
    }

    vote(signed_in("ann"), boat, :yes, bonus: 5)
    expect vote(signed_in("di"), boat, :yes, bonus: 1) fails e
      and e.message.contains("invited after 2027 ended")
  })
}

test "a new invitation, after the first was withdrawn, counts from its own day" with scenarios {
  play(() => {
    boat = ask(as_secretary(), "Buy a boat?")
    send_invitation(as_secretary(), "ed")
    set_clock("2028-01-02T09:00:00Z")
    secretary = as_secretary()
    withdraw_invitation(secretary, "ed")
    expect vote(joined("ed"), boat, :yes, bonus: 1) fails e
      and e.message.contains("invited after 2027 ended")
  })
}

test "a newcomer's ballot says why it offers no bonus votes" with scenarios, test_tabs {
  play(() => {
    boat = ask(as_secretary(), "Buy a boat?")
    set_clock("2028-04-01T09:00:00Z")
    tab = joined("di").open_tab("/questions/{boat}")
    expect tab.has_text(css(".ballot"), "invited after 2027 ended, so you have no bonus votes")
    expect tab.count(css(".amount")) == 0 and tab.count(css(".supply")) == 0
    for label in ["Yes", "Seal my ballot"] { tab.click(label) }
    expect tab.texts(css(".vote")) == ["Yes"]
    tab.visit("/")
    expect tab.is_visible("Your bonus votes for 2028") and tab.is_visible("5 of 5 left")
  })
}
