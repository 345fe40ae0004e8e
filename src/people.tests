import test_tabs { css }
import server/scenarios { TestClient, anonymous, becomes_true, checkpoint }
import ./account { mailed_code, signed_in }
import ./main { play }
import ./people
import ./reset

// The settings in `play` add the secretary.
pub fn as_secretary() -> TestClient { signed_in("secretary") }

// Returns a member who has been invited, has chosen a password and has signed in.
pub fn joined(name: Str) -> TestClient {
  since = checkpoint()
  as_secretary().send(Server.people.invite(name, "{name}@example.com"))
  anonymous().send(Server.reset.set_password(mailed_code(name, since), "a-password"))
  signed_in(name)
}

pub fn id_of(secretary: TestClient, name: Str) -> Text {
  everyone = secretary.send(Server.people.list())
  copy (everyone.first_where(it => it.email == "{name}@example.com") else panic("not listed")).id
}

test "a secretary invites someone, promotes them, demotes them, and removes them"
    with scenarios, test_tabs {
  play(() => {
    (office, since) = (as_secretary().open_tab("/members"), checkpoint())
    office.click("Invite members")
    office.type("Their name", "ann")
    office.type("Their email", "ann@example.com")
    office.click("Invite")
    office.click("Done")
    expect office.is_visible("Invited") and office.is_visible("1 person can vote.")
    anonymous().send(Server.reset.set_password(mailed_code("ann", since), "a-password"))
    expect becomes_true(15s, () => office.is_visible("2 people can vote."))

    ann = signed_in("ann")
    for label in ["Manage ann", "Make a secretary", "Promote"] { office.click(label) }
    expect ann.send(Server.account.me()).is_secretary
    for label in ["Manage ann", "Make an ordinary member"] { office.click(label) }
    expect not ann.send(Server.account.me()).is_secretary
    for label in ["Manage ann", "Remove from the club", "Remove"] { office.click(label) }
    expect ann.send(Server.account.me()) fails e and e.kind is :signed_out
    expect office.is_visible("Removed") and office.is_visible("1 person can vote.")
    for label in ["Manage ann", "Let back in"] { office.click(label) }
    expect signed_in("ann").send(Server.account.me()).name == "ann"
  })
}

test "an invitation can be sent again, or withdrawn" with scenarios, test_tabs {
  play(() => {
    (secretary, start) = (as_secretary(), checkpoint())
    secretary.send(Server.people.invite("ann", "ann@example.com"))
    _ = mailed_code("ann", start)
    (office, since) = (secretary.open_tab("/members"), checkpoint())
    for label in ["Manage ann", "Send the invitation again"] { office.click(label) }
    code = mailed_code("ann", since)
    for label in ["Manage ann", "Withdraw the invitation"] { office.click(label) }
    expect office.texts(css(".member-name")) == ["Secretary"]
    expect anonymous().send(Server.reset.set_password(code, "a-password")) fails _
  })
}

test "a member sees who can vote, with no addresses and no buttons" with scenarios, test_tabs {
  play(() => {
    (_, tab) = (joined("bo"), joined("ann").open_tab("/members"))
    expect tab.texts(css(".member-name")) == ["ann", "bo", "Secretary"]
    expect not tab.received_text().contains("bo@example.com")
    expect not tab.is_visible("Invite members") and not tab.is_visible("Manage bo")
  })
}

test "a member can't invite, promote or remove anyone" with scenarios {
  play(() => {
    (ann, _) = (joined("ann"), joined("bo"))
    id = id_of(as_secretary(), each("ann", "bo", "secretary"))
    for call in [
      Server.people.invite("cy", "cy@example.com"),
      Server.people.set_role(id, :secretary),
      Server.people.set_disabled(id, true),
      Server.people.withdraw(id),
    ] {
      expect ann.send(call) fails e and e.kind is :forbidden
    }
  })
}

test "a secretary can remove another, even the first, but not themselves" with scenarios {
  play(() => {
    (ann, first) = (joined("ann"), as_secretary())
    ann_id = id_of(first, "ann")
    first.send(Server.people.set_role(ann_id, :secretary))
    ann.send(Server.people.set_disabled(id_of(ann, "secretary"), true))
    expect first.send(Server.people.list()) fails e and e.kind is :signed_out
    expect ann.send(Server.people.set_disabled(ann_id, true)) fails e and e.kind is :forbidden
  })
}
