import server/access_test { Customer }
import server/scenarios { anonymous }
import server/two_worlds
import ./agenda { ask }
import ./ballots { paper, vote }
import ./main { play }
import ./people { as_secretary, id_of, joined }

// This fails if a member can see or change what's another's, or use what's only for a secretary. It
// finds each export by itself. What the club is meant to share is listed here.
test "each route keeps members apart" with scenarios {
  set_time_limit(5m)
  access_test.run(play, set_up_members, [
    :shared("/_calls/reset/*"),
    :shared("/_calls/club/overview"),
    :shared("/_calls/people/list"),
    :shared("/_calls/questions/*"),
  ])
}

// The test above lets a `:shared` route send anything. Those below play a scene twice, changing
// only a secret, and fail if any route then sends an outsider something different.
test "only a secretary can tell what a member's email address is" with scenarios {
  set_time_limit(5m)
  two_worlds.run(play, worlds => {
    (secretary, bo) = (as_secretary(), joined("bo"))
    _ = worlds.secretly_either(
      owner: secretary,
      outsiders: [bo, anonymous()],
      () => secretary.post_call(Server.people.invite("Ann", "ann@example.com")),
      () => secretary.post_call(Server.people.invite("Ann", "amy@example.com")),
    )
  })
}

// This is called for each of two members, on one server.
fn set_up_members(name: Str) -> Customer {
  (member, signed_out, secretary) = (joined(name), joined("old-{name}"), as_secretary())
  expect signed_out.post("/_calls/sign_out", "").status() == 204
  number = ask(secretary, "Buy a boat?")
  vote(member, number, :no)
  member.send(Server.ballots.withdraw(paper(member, number)))
  vote(member, number, :yes, bonus: 2)
  leaver = joined("left-{name}")
  removal = Server.people.set_disabled(id_of(secretary, "left-{name}"), true)
  Customer {
    people: [member],
    staff: [copy secretary],
    staff_only: [
      "/_calls/people/* except /_calls/people/list",
      "/_calls/agenda/*",
      "/_calls/club/change_settings",
    ],
    refused: [
      (
        signed_out,
        "/_calls/account/me /_calls/ballots/* /_calls/club/* /_calls/people/* /_calls/questions/*",
      ),
    ],
    leavers: [(leaver, secretary.new_call(removal))],
  }
}
