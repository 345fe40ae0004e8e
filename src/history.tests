import calls { Edit }
import tasks
import server/scenarios { TestClient, anonymous, checkpoint, kill, start }
import ./main { play }
import ./people { as_secretary, id_of, joined, let_back_in, remove }
import ./secretary_page { second_secretary }
import ./account

fn read_by(member: TestClient) -> List<Text> {
  member.send(Server.history.list()).map(it => "{it.member} {it.move.name} by {it.secretary}")
}

test "a removal is entered once, under the names of the time, and outlasts a restart"
    with scenarios {
  play(() => {
    (secretary, ann, _, _) = (as_secretary(), joined("ann"), joined("bo"), joined("cy"))
    expect read_by(ann).is_empty()
    earliest = checkpoint().at
    for _ in 0..2 { remove(secretary, "bo") }
    latest = checkpoint().at
    expect ann.send(Server.people.set_disabled(id_of(secretary, "cy"), true)) fails e
      and e.kind is :forbidden
    _ = secretary.send(Server.account.rename(Edit<account.UserName>.of("Secretary", "Sam")))
    kill()
    start([])

    expect read_by(ann) == ["bo removed by Secretary"]
    expect earliest <= ann.send(Server.history.list())[0].at.ms() <= latest
    expect not secretary.post_call(Server.history.list()).contains("example.com")
    expect read_by(anonymous()) fails e and e.kind is :signed_out
  })
}

test "a secretary's request that's refused, or changes nothing, adds no entry" with scenarios {
  play(() => {
    (secretary, ann) = (as_secretary(), joined("ann"))
    let_back_in(secretary, "ann")
    expect remove(secretary, "secretary") fails e and e.kind is :forbidden
    expect secretary.send(Server.people.set_disabled("nobody", each(true, false))) fails e
      and e.kind is :not_found
    expect read_by(ann).is_empty()
  })
}

test "two secretaries who remove the same people at once make one entry for each" with scenarios {
  play(() => {
    (first, second, _, _) = (as_secretary(), second_secretary(), joined("ann"), joined("cy"))
    removals = ["ann", "cy"].map(name => Server.people.set_disabled(id_of(first, name), true))
    racing = removals.map(it => first.new_call(it)) + removals.map(it => second.new_call(it))
    simulate(only: [], () => {
      expect tasks.map_index(racing.size, i => racing[i].send().status()).all(it => it == 200)
      expect first.send(Server.history.list()).map(it => it.member).sorted() == ["ann", "cy"]
    })
  })
}

test "a removal and its entry are saved together, even if the server crashes or its disk fails"
    with scenarios {
  play(() => {
    (secretary, _) = (as_secretary(), joined("ann"))
    removal = Server.people.set_disabled(id_of(secretary, "ann"), true)
    _ = simulate(() => secretary.post_call(removal))
    kill()
    start([])
    expect read_by(secretary).size
      == secretary.send(Server.people.list()).count(it => it.standing is :removed)
    secretary.send(removal)
    expect read_by(secretary) == ["ann removed by Secretary"]
  })
}

test "an entry stays when its member's invitation is withdrawn" with scenarios {
  play(() => {
    secretary = as_secretary()
    secretary.send(Server.people.invite("ed", "ed@example.com"))
    remove(secretary, "ed")
    secretary.send(Server.people.withdraw(id_of(secretary, "ed")))
    expect read_by(secretary) == ["ed removed by Secretary"]
  })
}
