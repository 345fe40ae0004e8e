import tasks
import test_tabs { css }
import server/scenarios { anonymous, becomes_true, checkpoint, kill, start, wait }
import ./ballots
import ./helpers {
  as_secretary, ask, cancel_now, casting, close_now, history_sent_to, id_of, joined, left,
  let_back_in, mailed_code, promote, remove, second_secretary, send_invitation, signed_in, vote,
  withdraw_invitation,
}
import ./main { play }
import ./people
import ./questions
import ./reset
import ../share/votes { Support, Tally, Vote }

test "a secretary invites someone, promotes them, demotes them, and removes them"
    with scenarios, test_tabs {
  play(() => {
    (office, since) = (as_secretary().open_tab("/members"), checkpoint())
    office.click("Invite members")
    office.type("Their name", "ann")
    office.type("Their email", "ann@example.com")
    office.click("Invite")
    office.click("Done")
    expect office.is_visible("Invited") and office.is_visible("1 person can vote.")
    anonymous().send(Server.reset.set_password(mailed_code("ann", since), "a-password"))
    expect becomes_true(15s, () => office.is_visible("2 people can vote."))

    ann = signed_in("ann")
    for label in ["Manage ann", "Make a secretary", "Promote"] { office.click(label) }
    expect ann.send(Server.account.me()).is_secretary
    for label in ["Manage ann", "Make an ordinary member"] { office.click(label) }
    expect not ann.send(Server.account.me()).is_secretary
    for label in ["Manage ann", "Remove from the club", "Remove"] { office.click(label) }
    expect ann.send(Server.account.me()) fails e and e.kind is :signed_out
    expect office.is_visible("Removed") and office.is_visible("1 person can vote.")
    for label in ["Manage ann", "Let back in"] { office.click(label) }
    expect signed_in("ann").send(Server.account.me()).name == "ann"
  })
}

test "an invitation can be sent again, or withdrawn" with scenarios, test_tabs {
  play(() => {
    (secretary, start) = (as_secretary(), checkpoint())
    send_invitation(secretary, "ann")
    _ = mailed_code("ann", start)
    (office, since) = (secretary.open_tab("/members"), checkpoint())
    for label in ["Manage ann", "Send the invitation again"] { office.click(label) }
    code = mailed_code("ann", since)
    for label in ["Manage ann", "Withdraw the invitation"] { office.click(label) }
    expect office.texts(css(".member-name")) == ["Secretary"]
    expect anonymous().send(Server.reset.set_password(code, "a-password")) fails _
  })
}

test "a second person can't be invited at an address that has an invitation pending"
    with scenarios {
  play(() => {
    (secretary, start) = (as_secretary(), checkpoint())
    secretary.send(Server.people.invite("Pat", "home@example.com"))
    code = mailed_code("home", start)
    (listed, since) = (secretary.send(Server.people.list()), checkpoint())
    for address in ["home@example.com", "HOME@Example.com"] {
      expect secretary.send(Server.people.invite(each("Sam", "pat"), address)) fails e
        and e.message.starts_with("Pat already has an invitation at that address.")
    }

    wait(1m)
    expect since.outgoing_calls("MAIL").is_empty()
    expect not since.log_lines().any(line => line.contains("invited"))
    expect secretary.send(Server.people.list()) == listed
    expect history_sent_to(secretary) == ["Pat invited by Secretary"]

    match each("accepted", "sent again", "withdrawn") {
      "accepted" => {
        anonymous().send(Server.reset.set_password(code, "a-password"))
        expect signed_in("home").send(Server.account.me()).name == "Pat"
      }
      "sent again" => {
        secretary.send(Server.people.invite("Pat", "HOME@Example.com"))
        anonymous().send(Server.reset.set_password(mailed_code("home", since), "a-password"))
        expect history_sent_to(signed_in("home")) == ["Pat invited by Secretary"]
      }
      else => {
        withdraw_invitation(secretary, "home")
        secretary.send(Server.people.invite("Sam", "home@example.com"))
        expect secretary.send(Server.people.list()).map(it => it.name).sorted()
          == ["Sam", "Secretary"]
      }
    }
  })
}

test "the form says whose invitation is at an address, and what to do" with scenarios, test_tabs {
  play(() => {
    office = as_secretary().open_tab("/members")
    office.click("Invite members")
    for name in ["Pat", "Sam"] {
      office.type("Their name", name)
      office.type("Their email", "home@example.com")
      office.click("Invite")
    }

    expect office.is_visible(
      "Pat already has an invitation at that address. Each member needs their own address. To correct a name, withdraw the invitation and make a new one."
    )
    expect not office.is_visible("An invitation is on its way to Sam.")
    office.click("Done")
    expect office.texts(css(".member-name")) == ["Pat", "Secretary"]
  })
}

test "of two people who are invited at one address at once, just one is" with scenarios {
  play(() => {
    (secretaries, names) = ([as_secretary(), second_secretary()], ["Pat", "Sam"])
    racing = List.filled_by(
      2,
      i => secretaries[i].new_call(Server.people.invite(names[i], "home@example.com")),
    )
    simulate(only: [], () => {
      worked = tasks.map_index(2, i => racing[i].send().status() == 200)
      expect worked[0] != worked[1]
      invited = secretaries[0].send(Server.people.list()).filter(it => it.standing is :invited)
      expect invited.map(it => it.name) == [if worked[0] { "Pat" } else { "Sam" }]
    })
  })
}

test "a member sees who can vote, with no addresses and no buttons" with scenarios, test_tabs {
  play(() => {
    (_, tab) = (joined("bo"), joined("ann").open_tab("/members"))
    expect tab.texts(css(".member-name")) == ["ann", "bo", "Secretary"]
    expect not tab.received_text().contains("bo@example.com")
    expect not tab.is_visible("Invite members") and not tab.is_visible("Manage bo")
  })
}

test "a member can't invite, promote or remove anyone" with scenarios {
  play(() => {
    (ann, _) = (joined("ann"), joined("bo"))
    id = id_of(as_secretary(), each("ann", "bo", "secretary"))
    for call in [
      Server.people.invite("cy", "cy@example.com"),
      Server.people.set_role(id, :secretary),
      Server.people.set_disabled(id, true),
      Server.people.withdraw(id),
    ] {
      expect ann.send(call) fails e and e.kind is :forbidden
    }
  })
}

test "a secretary can remove another, even the first, but not themselves" with scenarios {
  play(() => {
    (ann, first) = (joined("ann"), as_secretary())
    promote(first, "ann")
    remove(ann, "secretary")
    expect first.send(Server.people.list()) fails e and e.kind is :signed_out
    expect remove(ann, "ann") fails e and e.kind is :forbidden
    expect ann.send(Server.people.set_role(id_of(ann, "ann"), :member)) fails e
      and e.kind is :forbidden
  })
}

test "of two secretaries who oust each other at once, just one is left, even after a restart"
    with scenarios {
  play(() => {
    (first, ann, bo) = (as_secretary(), joined("ann"), joined("bo"))
    (first_id, ann_id) = (id_of(first, "secretary"), id_of(first, "ann"))
    promote(first, "ann")
    racing = [
      first.new_call(Server.people.set_disabled(ann_id, true)),
      ann.new_call(Server.people.set_role(first_id, :member)),
    ]
    simulate(only: [], () => {
      worked = tasks.map_index(2, i => racing[i].send().status() == 200)
      expect worked[0] != worked[1]
    })

    kill()
    start([])
    everyone = bo.send(Server.people.list())
    expect everyone.count(it => it.role is :secretary and it.standing is :active) == 1
  })
}

test "a removed member's ballot still counts, and they can't change it" with scenarios {
  play(() => {
    (secretary, ann) = (as_secretary(), joined("ann"))
    boat = ask(secretary, "Buy a boat?")
    vote(ann, boat, :no, bonus: 2)
    vote(secretary, boat, :yes, bonus: 1)
    second_thoughts = casting(ann, boat, :yes, 5)
    remove(secretary, "ann")
    expect ann.send(second_thoughts) fails e and e.kind is :signed_out

    close_now(secretary, boat)
    expect secretary.send(Server.questions.one(boat)).status is :closed(decision)
      and decision.tally
        == Tally { yes: Support { ballots: 1, bonus: 1 }, no: Support { ballots: 1, bonus: 2 } }
  })
}

test "someone who is let back in has the supply that they left, and anything canceled since"
    with scenarios {
  play(() => {
    (secretary, ann) = (as_secretary(), joined("ann"))
    (boat, dues) = (ask(secretary, "Buy a boat?"), ask(secretary, "Raise dues?"))
    vote(ann, boat, :yes, bonus: 1)
    vote(ann, dues, :no, bonus: 3)
    close_now(secretary, boat)

    remove(secretary, "ann")
    is_canceled = each(false, true)
    if is_canceled { cancel_now(secretary, dues) }
    let_back_in(secretary, "ann")

    back = signed_in("ann")
    supply = back.send(Server.ballots.supply())
    expect (supply.left, supply.held, supply.spent)
      == if is_canceled { (4, 0, 1) } else { (1, 3, 1) }
    expect back.send(Server.questions.one(boat)).my_vote == Vote { side: :yes, bonus: 1 }
    expect vote(back, ask(secretary, "Paint the shed?"), :yes, bonus: 5) fails e
      and e.message.starts_with("You have only {supply.left} bonus")
  })
}

test "a member can't be given a fresh supply by inviting their address again" with scenarios {
  play(() => {
    secretary = as_secretary()
    vote(joined("ann"), ask(secretary, "Buy a boat?"), :yes, bonus: 5)
    if each(false, true) { remove(secretary, "ann") } else { let_back_in(secretary, "ann") }
    expect withdraw_invitation(secretary, "ann") fails e and e.code == "in_use"
    for address in ["ann@example.com", "Ann@Example.com"] {
      expect secretary.send(Server.people.invite("ann", address)) fails e and e.code == "taken"
    }

    let_back_in(secretary, "ann")
    expect left(signed_in("ann")) == 0
  })
}

test "a secretary who is removed and let back in is an ordinary member" with scenarios {
  play(() => {
    (secretary, _) = (as_secretary(), joined("cy"))
    promote(secretary, "cy")
    remove(secretary, "cy")
    let_back_in(secretary, "cy")

    cy = signed_in("cy")
    expect cy.send(Server.people.list()).first_where(it => it.name == "cy")?.role == Role.member
    vote(cy, ask(secretary, "Buy a boat?"), :yes)
    expect ask(cy, "Free beer?") fails e and e.kind is :forbidden
  })
}

type Treatment = promote | demote | remove | let_back_in | restart

// This is done to the first secretary, whom the server's settings name again at each start.
test "someone is a secretary just if they've been made one since they last came back"
    with scenarios {
  set_time_limit(5m)
  treatments = List.filled_by(3, _ => Treatment.all[each(0..Treatment.all.size)])
  play(() => {
    (colleague, id) = (second_secretary(), id_of(as_secretary(), "secretary"))
    var role = Role.secretary, is_out = false
    for treatment in treatments {
      match treatment {
        :promote | :demote => {
          role = if treatment is :promote { :secretary } else { :member }
          colleague.send(Server.people.set_role(id, role))
        }
        :remove | :let_back_in => {
          if is_out { role = :member }
          is_out = treatment is :remove
          colleague.send(Server.people.set_disabled(id, is_out))
        }
        :restart => {
          kill()
          start([])
        }
      }

      if not is_out {
        expect as_secretary().send(Server.account.me()).is_secretary == (role is :secretary)
      }
    }
  })
}
