import test_tabs
import server/scenarios { TestClient, anonymous, checkpoint }
import ./account { mailed_code, signed_in }
import ./main { play }
import ./people
import ./reset

// The settings in `play` add the secretary.
pub fn as_secretary() -> TestClient { signed_in("secretary") }

// Returns a member who has been invited, has chosen a password and has signed in.
pub fn joined(name: Str) -> TestClient {
  since = checkpoint()
  as_secretary().send(Server.people.invite(name, "{name}@example.com"))
  anonymous().send(Server.reset.set_password(mailed_code(name, since), "a-password"))
  signed_in(name)
}

pub fn id_of(secretary: TestClient, name: Str) -> Text {
  everyone = secretary.send(Server.people.list())
  copy (everyone.first_where(it => it.email == "{name}@example.com") else panic("not listed")).id
}

test "a secretary invites someone, promotes them, demotes them, and removes them"
    with scenarios, test_tabs {
  play(() => {
    (office, since) = (as_secretary().open_tab("/people"), checkpoint())
    office.type("Their name", "ann")
    office.type("Their email", "ann@example.com")
    office.click("Invite")
    anonymous().send(Server.reset.set_password(mailed_code("ann", since), "a-password"))

    ann = signed_in("ann")
    office.click("Make ann@example.com secretary")
    expect ann.send(Server.people.list()).size == 2
    office.click("Make ann@example.com member")
    expect ann.send(Server.people.list()) fails e and e.kind is :forbidden
    office.click("Disable ann@example.com")
    expect ann.send(Server.people.list()) fails e and e.kind is :signed_out
  })
}

test "a member can't invite, promote or remove anyone" with scenarios {
  play(() => {
    (ann, _) = (joined("ann"), joined("bo"))
    id = id_of(as_secretary(), each("ann", "bo", "secretary"))
    for call in [
      Server.people.invite("cy", "cy@example.com"),
      Server.people.set_role(id, :secretary),
      Server.people.set_disabled(id, true),
      Server.people.withdraw(id),
    ] {
      expect ann.send(call) fails e and e.kind is :forbidden
    }
  })
}

test "a secretary can remove another, even the first, but not themselves" with scenarios {
  play(() => {
    (ann, first) = (joined("ann"), as_secretary())
    ann_id = id_of(first, "ann")
    first.send(Server.people.set_role(ann_id, :secretary))
    ann.send(Server.people.set_disabled(id_of(ann, "secretary"), true))
    expect first.send(Server.people.list()) fails e and e.kind is :signed_out
    expect ann.send(Server.people.set_disabled(ann_id, true)) fails e and e.kind is :forbidden
  })
}
