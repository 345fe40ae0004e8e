import test_tabs
import server/scenarios { checkpoint, kill, set_peer, start, wait }
import ./helpers {
  as_secretary, ask, cancel_now, close_now, ides, joined, mail_to, remove, send_invitation,
  set_clock, vote,
}
import ./main { play }

test "members hear when a question is posted, and how it came out" with scenarios {
  play(() => {
    (secretary, ann, since) = (as_secretary(), joined("ann"), checkpoint())
    boat = ask(secretary, "Buy a boat?", vote_by: "2027-03-14")
    expect mail_to("ann", since) is [posted]
      and posted.contains("Please vote: Buy a boat?")
      and posted.contains("by 2027-03-14. Voting closes at 12:00 UTC on 2027-03-15.")
      and posted.contains("https://app.example/questions/1")

    vote(ann, boat, :yes, bonus: 2)
    vote(secretary, boat, :no)
    expect mail_to("secretary", since).is_empty()
    set_clock(ides)
    expect mail_to("ann", since) is [_, closed]
      and closed.contains("Passed: Buy a boat?")
      and closed.contains("Voting closed at 12:00 UTC on 2027-03-15.")
      and closed.contains("With bonus votes: 3 for, 1 against.")
      and closed.contains("Without bonus votes: 1 for, 1 against.")
  })
}

test "the mail about a question with no day and no quorum has neither" with scenarios {
  play(() => {
    (secretary, _, bo, since) = (as_secretary(), joined("ann"), joined("bo"), checkpoint())
    dues = ask(secretary, "Raise dues?")
    wait(30s)
    vote(bo, dues, :no)
    close_now(secretary, dues)
    wait(30s)

    mails = since.outgoing_calls("MAIL ann@example.com")
    expect mails.map(it => Text(it.header("subject")))
      == ["Please vote: Raise dues?", "Failed: Raise dues?"]
    expect mails.map(it => it.body.lines().join("\n")) == [
      """
        Raise dues?

        Voting is open.

        https://app.example/questions/1

        You can turn these emails off under Your account.
        """,
      """
        Raise dues?

        With bonus votes: 0 for, 1 against.
        Without bonus votes: 0 for, 1 against.
        Abstentions: 0.
        It had 1 ballot.

        https://app.example/questions/1

        You can turn these emails off under Your account.
        """,
    ]
  })
}

test "the secretary who closes a question isn't told so" with scenarios {
  play(() => {
    (secretary, _, since) = (as_secretary(), joined("ann"), checkpoint())
    close_now(secretary, ask(secretary, "Buy a boat?"))
    expect mail_to("ann", since).any(mail => mail.contains("Failed: Buy a boat?"))
    expect mail_to("secretary", since).is_empty()
  })
}

test "members hear of a cancellation, even if the title has a line break" with scenarios {
  play(() => {
    (secretary, _, since) = (as_secretary(), joined("ann"), checkpoint())
    cancel_now(secretary, ask(secretary, "Buy\na boat?"))
    expect mail_to("ann", since).last() is some(canceled)
      and canceled.contains("Canceled: Buy a boat?")
  })
}

test "after the relay has been down and the server has crashed, members get what's still news"
    with scenarios {
  play(() => {
    (secretary, _) = (as_secretary(), joined("ann"))
    set_peer("smtp", :down)
    close_now(secretary, ask(secretary, "Buy a boat?"))
    _ = ask(secretary, "Raise dues?")
    wait(1m)
    kill()
    start([])

    since = checkpoint()
    set_peer("smtp", :ok)
    wait(20m)
    mails = mail_to("ann", since)
    expect mails.size == 2
      and mails.any(it => it.contains("Failed: Buy a boat?"))
      and mails.any(it => it.contains("Please vote: Raise dues?"))
  })
}

test "someone who voted gets just the same mail as someone who didn't" with scenarios {
  play(() => {
    (secretary, ann, _, since) = (as_secretary(), joined("ann"), joined("bo"), checkpoint())
    boat = ask(secretary, "Buy a boat?")
    vote(ann, boat, :yes, bonus: 2)
    wait(30s)
    if each(true, false) { close_now(secretary, boat) } else { cancel_now(secretary, boat) }
    wait(30s)

    to_ann = since.outgoing_calls("MAIL ann@example.com").map(call => call.body)
    expect to_ann.size == 2
    expect to_ann == since.outgoing_calls("MAIL bo@example.com").map(call => call.body)
  })
}

test "nothing goes to someone who has turned it off, has left or hasn't yet accepted"
    with scenarios, test_tabs {
  play(() => {
    (secretary, tab, _) = (as_secretary(), joined("ann").open_tab("/account"), joined("bo"))
    switch = "Email me when a question is posted, closed or canceled, and remind me to vote"
    tab.click(switch)
    remove(secretary, "bo")
    send_invitation(secretary, "cy")
    wait(30s)

    since = checkpoint()
    boat = ask(secretary, "Buy a boat?")
    for name in ["ann", "bo", "cy"] { expect mail_to(name, since).is_empty() }
    tab.click(switch)
    close_now(secretary, boat)
    expect mail_to("ann", since).size == 1
  })
}
