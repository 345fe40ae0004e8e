import calls { Edit }
import tasks
import server/scenarios { anonymous, checkpoint, kill, move_clock, start }
import ./club { Settings }
import ./helpers {
  absentees_sent_to, as_secretary, ask, cancel_now, close_now, history_sent_to, id_of, joined,
  let_back_in, remove, second_secretary, send_invitation, take_name, withdraw_invitation,
}
import ./main { play }
import ./people
import ../share/quorum { Percent }

test "a removal is entered once, under the names of the time, and outlasts a restart"
    with scenarios {
  play(() => {
    (secretary, ann, _, _) = (as_secretary(), joined("ann"), joined("bo"), joined("cy"))
    invitations = ["cy", "bo", "ann"].map(name => "{name} invited")
    expect history_sent_to(ann) == invitations.map(deed => "{deed} by Secretary")
    earliest = checkpoint().at
    for _ in 0..2 { remove(secretary, "bo") }
    latest = checkpoint().at
    expect ann.send(Server.people.set_disabled(id_of(secretary, "cy"), true)) fails e
      and e.kind is :forbidden
    take_name(secretary, "Sam")
    kill()
    start([])

    expect history_sent_to(ann)
      == (["bo removed"] + invitations).map(deed => "{deed} by Secretary (now Sam)")
    expect earliest <= ann.send(Server.history.list())[0].at.ms() <= latest
    expect not secretary.post_call(Server.history.list()).contains("example.com")
    expect history_sent_to(anonymous()) fails e and e.kind is :signed_out
  })
}

test "a secretary's request that's refused, or changes nothing, adds no entry" with scenarios {
  play(() => {
    (secretary, ann) = (as_secretary(), joined("ann"))
    let_back_in(secretary, "ann")
    expect remove(secretary, "secretary") fails e and e.kind is :forbidden
    expect secretary.send(Server.people.set_disabled("nobody", each(true, false))) fails e
      and e.kind is :not_found
    expect secretary.send(Server.people.invite("ann", each("ann@example.com", "ann"))) fails _
    expect withdraw_invitation(secretary, "ann") fails _
    expect history_sent_to(ann) == ["ann invited by Secretary"]
  })
}

test "two secretaries who remove the same people at once make one entry for each" with scenarios {
  play(() => {
    (first, second, _, _) = (as_secretary(), second_secretary(), joined("ann"), joined("cy"))
    removals = ["ann", "cy"].map(name => Server.people.set_disabled(id_of(first, name), true))
    racing = removals.map(it => first.new_call(it)) + removals.map(it => second.new_call(it))
    simulate(only: [], () => {
      expect tasks.map_index(racing.size, i => racing[i].send().status()).all(it => it == 200)
      deeds = history_sent_to(first).map(line => Text(line.cut_text(" by ").0))
      expect deeds.filter(it => not it.ends_with("invited")).sorted()
        == ["ann removed", "cy removed"]
    })
  })
}

test "of two secretaries who change the quorum at once, just the one who succeeds is entered"
    with scenarios {
  play(() => {
    (first, second) = (as_secretary(), second_secretary())
    racing = [first.new_call(setting_quorum(25)), second.new_call(setting_quorum(75))]
    simulate(only: [], () => {
      worked = tasks.map_index(2, i => racing[i].send().status() == 200)
      expect worked[0] != worked[1]
      expect history_sent_to(first).filter(it => it.contains("%"))
        == [if worked[0] { "0% to 25% by Secretary" } else { "0% to 75% by bo" }]
    })
  })
}

fn setting_quorum(quorum: Percent) -> calls.ExportCall<Settings> {
  Server.club.change_settings(Edit.of(Settings {}, Settings { quorum }))
}

test "a removal and its entry are saved together, even if the server crashes or its disk fails"
    with scenarios {
  play(() => {
    (secretary, _) = (as_secretary(), joined("ann"))
    removal = Server.people.set_disabled(id_of(secretary, "ann"), true)
    _ = simulate(() => secretary.post_call(removal))
    kill()
    start([])
    expect history_sent_to(secretary).size - 1
      == secretary.send(Server.people.list()).count(it => it.standing is :removed)
    secretary.send(removal)
    expect history_sent_to(secretary) == ["ann removed by Secretary", "ann invited by Secretary"]
  })
}

test "an entry stays when its member's invitation is withdrawn" with scenarios {
  play(() => {
    secretary = as_secretary()
    send_invitation(secretary, "ed")
    remove(secretary, "ed")
    withdraw_invitation(secretary, "ed")
    expect history_sent_to(secretary)
      == ["ed withdrawn by Secretary", "ed removed by Secretary", "ed invited by Secretary"]
  })
}

test "an invitation and its entry are saved together, and so are a withdrawal and its own"
    with scenarios {
  play(() => {
    secretary = as_secretary()
    send_invitation(secretary, "ed")
    (call, entry): (calls.ExportCall<()>, Str) = each(
      (Server.people.invite("flo", "flo@example.com"), "flo invited by Secretary"),
      (Server.people.withdraw(id_of(secretary, "ed")), "ed withdrawn by Secretary"),
    )
    _ = simulate(() => secretary.post_call(call))
    kill()
    start([])
    is_saved = secretary.send(Server.people.list()).size != 2
    expect history_sent_to(secretary)
      == if is_saved { [entry, "ed invited by Secretary"] } else { ["ed invited by Secretary"] }
  })
}

test "an address that's typed as a name isn't shown" with scenarios {
  play(() => {
    (secretary, ann) = (as_secretary(), joined("ann"))
    secretary.send(Server.people.invite("eve@example.com", "eve@example.com"))
    withdraw_invitation(secretary, "eve")
    take_name(ann, "Ann @ home, ann@example.com")
    expect history_sent_to(ann) == [
      "eve@… withdrawn by Secretary",
      "eve@… invited by Secretary",
      "ann (now Ann @ home, ann@…) invited by Secretary",
    ]
  })
}

type Scrap = Text where it.char_count() <= 20

test "nobody's name shows an address in the history, whatever is around it" (
  before: Scrap,
  after: Scrap,
) with scenarios {
  name: account.UserName = "{before}eve@example.com{after}"
  play(() => {
    (secretary, ann) = (as_secretary(), joined("ann"))
    for member in [secretary, ann] { take_name(member, name) }
    remove(secretary, "ann")
    secretary.send(Server.people.invite(name, "eve@example.com"))
    expect not secretary.post_call(Server.history.list()).contains("@example.com")
  })
}

test "a question names those who were out while it was open, even if the clock is set back"
    with scenarios {
  play(() => {
    (secretary, _, _) = (as_secretary(), joined("bo"), joined("cy"))
    remove(secretary, "bo")
    move_clock(-1h)
    boat = ask(secretary, "Buy a boat?")
    if each(false, true) { cancel_now(secretary, boat) } else { close_now(secretary, boat) }
    move_clock(-1h)
    remove(secretary, "cy")
    expect absentees_sent_to(secretary, boat).is_empty()
    for name in ["cy", "bo"] { let_back_in(secretary, name) }
    expect absentees_sent_to(secretary, boat) == ["bo"]
  })
}

test "a question names a newcomer who is removed, though their invitation came first"
    with scenarios {
  play(() => {
    secretary = as_secretary()
    (boat, _) = (ask(secretary, "Buy a boat?"), joined("bo"))
    expect absentees_sent_to(secretary, boat).is_empty()
    remove(secretary, "bo")
    expect absentees_sent_to(secretary, boat) == ["bo"]
  })
}

test "two people who share a name are both named" with scenarios {
  play(() => {
    (secretary, _, cy) = (as_secretary(), joined("bo"), joined("cy"))
    take_name(cy, "bo")
    boat = ask(secretary, "Buy a boat?")
    for name in ["bo", "cy"] { remove(secretary, name) }
    expect absentees_sent_to(secretary, boat) == ["bo", "bo"]
  })
}

test "someone who was removed before there was a history is named only where it's known that they were out" {
  returned = HistoryEntry {
    event: :membership(:let_back_in, Party { id: "bo", name: "Bo" }),
    secretary: Party { id: "sec", name: "Sam" },
    at: Moment.epoch(),
  }

  still_open = Question {
    wording: state.Wording { title: "Buy a boat?" },
    year: 1970,
    posted_at: Moment.epoch(),
  }

  ended_earlier = Question { ..still_open, status: :canceled(Moment.epoch()) }
  ended_since = Question { ..ended_earlier, history_when_ended: 0 }

  expect absent_from(each(still_open, ended_since), [(1, returned)])
    == [Absentee { id: "bo", name: "Bo" }]
  expect absent_from(ended_earlier, [(1, returned)]).is_empty()
}
