import test_tabs { open_tab }
import server/scenarios { anonymous, checkpoint }
import ./account
import ./helpers {
  as_secretary, ask, history_sent_to, joined, mailed_code, send_invitation, sign_in_by_form,
}
import ./main { play, play_without_sender }
import ./people

test "a mailed link replaces a forgotten password, and works once" with scenarios, test_tabs {
  play(() => {
    (old_session, tab, since) = (joined("ann"), open_tab("/"), checkpoint())
    tab.click("Forgot your password?")
    tab.type("Email", "ann@example.com")
    tab.click("Send a link")
    code = mailed_code("ann", since)

    tab.visit("/reset#{code}")
    tab.type("Password", "another-password")
    tab.click("Set password")
    tab.click("Sign in with it")
    sign_in_by_form(tab, "ann", "another-password")
    expect tab.is_visible("Open questions")
    expect old_session.send(Server.account.me()) fails e and e.kind is :signed_out
    expect anonymous().send(Server.reset.set_password(code, "a-third-password")) fails _
  })
}

test "with no sender's address, nobody is promised a link, and questions can still be posted"
    with scenarios {
  play_without_sender(() => {
    (secretary, refusal) = (as_secretary(), "This site can't send email yet.")
    expect send_invitation(secretary, "ann") fails e and e.message == refusal
    expect secretary.send(Server.people.list()).map(it => it.name) == ["Secretary"]
    expect history_sent_to(secretary).is_empty()
    expect anonymous().send(Server.reset.send_link("secretary@example.com")) fails e
      and e.message == refusal
    expect ask(secretary, "Buy a boat?") == 1
  })
}
