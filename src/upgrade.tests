// Clubs that earlier releases saved.
import test_tabs { css }
import server/scenarios { checkpoint, day, wait }
import ./club
import ./helpers {
  absentees_sent_to, as_secretary, cancel_now, close_now, history_shown_to, left, revise,
  send_invitation, set_day, set_quorum, signed_in, take_name, vote,
}
import ./main { old_question, play_in_club_with_far_days, play_in_old_club }
import ./questions

test "an old question has no quorum, deadline or reminder, and old results stand"
    with scenarios, test_tabs {
  play_in_old_club(() => {
    (secretary, ann, since) = (as_secretary(), signed_in("ann"), checkpoint())
    expect ann.send(Server.club.overview()).settings.quorum == 0
    set_quorum(secretary, 50)
    wait(day)
    expect since.outgoing_calls("MAIL").is_empty()

    vote(ann, old_question, :yes)
    close_now(secretary, old_question)
    expect ann.open_tab("/decisions").texts(css("tbody td")).chunks(7).map(it => it.join(" | "))
      == [
        "Paint the shed? | Mar 2, 2027 | Passed | 1 ballot | Yes 1, No 0 | Yes 1, No 0 | Yes",
        "Raise dues? | Jan 8, 2027 | Failed | 0 ballots | Yes 0, No 0 | Yes 0, No 0 | Didn't vote",
        "Buy a boat? | Jan 8, 2027 | Passed Turned around | 3 ballots | Yes 1, No 2 | Yes 4, No 2 | Yes + 3 bonus votes",
      ]
    expect left(ann) == 2
  })
}

test "an old question's day stays a plan, wherever it's moved" with scenarios, test_tabs {
  play_in_old_club(() => {
    (secretary, since) = (as_secretary(), checkpoint())
    for plan in ["2027-03-20", "", "2072-03-14", "2027-03-10", "2027-03-05"] {
      set_day(secretary, old_question, plan)
    }

    office = secretary.open_tab("/questions/{old_question}")
    expect office.texts(css(".fact")) == ["Vote by Mar 5, 2027", "0 sealed ballots"]
    office.click("Edit")
    expect office.has_text(css("form"), "when you plan to close it")
    expect not office.has_text(css("form"), "Voting closes")
    office.close()

    wait(25 * day)
    vote(signed_in("ann"), old_question, :yes)
    expect since.outgoing_calls("MAIL").is_empty()
  })
}

test "the mail about an old question's result gives no time of closing" with scenarios {
  play_in_old_club(() => {
    since = checkpoint()
    vote(signed_in("ann"), old_question, :yes)
    close_now(as_secretary(), old_question)
    wait(30s)
    expect since.outgoing_calls("MAIL ann@example.com") is [mail]
      and mail.header("subject") == "Passed: Paint the shed?"
      and not mail.body.contains("Voting closed at")
  })
}

test "a saved club's entry gives a name that has changed since" with scenarios, test_tabs {
  play_in_club_with_far_days(() => {
    take_name(as_secretary(), "Sam")
    expect history_shown_to(signed_in("ann")) == ["bo | Was removed | Secretary (now Sam)"]
  })
}

test "a saved club keeps its history as it was, and a far day that doesn't block other edits"
    with scenarios, test_tabs {
  play_in_club_with_far_days(() => {
    (secretary, ann) = (as_secretary(), signed_in("ann"))
    send_invitation(secretary, "di")
    expect history_shown_to(ann) == ["bo | Was removed | Secretary"]
    expect ann.open_tab("/members").has_text(css(".history"), "Jan 8, 2027, 1:54 PM")
    expect absentees_sent_to(ann, 1) == ["bo"]

    expect set_day(secretary, 1, "2072-03-15") fails e and e.message.contains("February 24, 2028")
    revise(secretary, 1, it => { it.title = "Buy two boats?" })
    tab = ann.open_tab("/questions/1")
    expect tab.texts(css("h1")) == ["Buy two boats?"] and tab.is_visible("Vote by Mar 14, 2072")
    cancel_now(secretary, 1)
    expect ann.send(Server.questions.one(1)).status is :canceled(_)
  })
}
