import server/access_test { Customer }
import server/scenarios { TestClient, anonymous, served_routes, wait }
import server/two_worlds
import ./account
import ./ballots
import ./helpers {
  as_secretary, ask, cancel_now, casting, close_now, id_of, joined, left, let_back_in, move, moving,
  paper, remove, set_clock, set_quorum, vote,
}
import ./main { play }
import ./people
import ./questions
import ../share/quorum { Percent }

// This fails if a member can see or change what's another's, or use what's only for a secretary. It
// finds each export by itself. What the club is meant to share is listed here.
test "each route keeps members apart" with scenarios {
  set_time_limit(5m)
  access_test.run(play, set_up_members, [
    :shared("/_calls/reset/*"),
    :shared("/_calls/club/overview"),
    :shared("/_calls/history/*"),
    :shared("/_calls/people/list"),
    :shared("/_calls/questions/*"),
    :shared_input("/_calls/ballots/*", "number"),  // Every member votes on the same questions.
  ])
}

// The test above lets a `:shared` route send anything. Those below play a scene twice, changing
// only a secret, and fail if any route then sends an outsider something different.
test "only a secretary can tell what a member's email address is" with scenarios {
  set_time_limit(5m)
  two_worlds.run(play, worlds => {
    (secretary, bo) = (as_secretary(), joined("bo"))
    _ = worlds.secretly_either(
      owner: secretary,
      outsiders: [bo, anonymous()],
      () => secretary.post_call(Server.people.invite("Ann", "ann@example.com")),
      () => secretary.post_call(Server.people.invite("Ann", "amy@example.com")),
    )
    boat = ask(secretary, "Buy a boat?")
    try_voting([bo], boat)
    expect cancel_now(bo, boat) fails e and e.kind is :forbidden
  })
}

test "nobody, not even the secretary, can tell what's on my ballot or what I have left"
    with scenarios {
  set_time_limit(5m)
  is_canceled = each(false, true)

  // Closing a question is meant to show its totals.
  two_worlds.run(
    play,
    worlds => {
      (secretary, ann, bo) = (as_secretary(), joined("ann"), joined("bo"))
      boat = ask(secretary, "Buy a boat?")
      _ = worlds.secretly_either(
        owner: ann,
        outsiders: [bo, secretary, anonymous()],
        () => ann.post_call(casting(ann, boat, :yes, 4)),
        () => ann.post_call(casting(ann, boat, :no, 0)),
      )
      try_voting([bo, secretary], boat)
      _ = left(ann)  // Canceling destroys the secret, so Ann has to read it first.
      cancel_now(secretary, if is_canceled { boat } else { ask(secretary, "Raise dues?") })
    },
    except: ["POST /_calls/agenda/close"],
  )
}

test "nobody else can tell that I've moved bonus votes" with scenarios {
  set_time_limit(5m)

  // Closing a question is meant to show its totals.
  two_worlds.run(
    play,
    worlds => {
      (secretary, ann, bo) = (as_secretary(), joined("ann"), joined("bo"))
      (boat, dues) = (ask(secretary, "Buy a boat?"), ask(secretary, "Raise dues?"))
      vote(ann, boat, :yes, bonus: 4)
      vote(ann, dues, :no)
      call = moving(ann, 1, from: boat, to: dues)
      _ = worlds.secretly(
        owner: ann,
        outsiders: [bo, secretary, anonymous()],
        () => ann.post_call(call),
      )
      try_voting([bo, secretary], boat)
      cancel_now(secretary, boat)
    },
    except: ["POST /_calls/agenda/close"],
  )
}

test "a result doesn't say who voted, or whose bonus votes were spent" with scenarios {
  set_time_limit(5m)
  two_worlds.run(play, worlds => {
    (secretary, ann, bo, cy) = (as_secretary(), joined("ann"), joined("bo"), joined("cy"))
    boat = ask(secretary, "Buy a boat?")
    _ = worlds.secretly_either(
      owner: ann,
      outsiders: [bo, secretary, anonymous()],
      () => ann.post_call(casting(ann, boat, :yes, 4)),
      () => cy.post_call(casting(cy, boat, :yes, 4)),
    )
    try_voting([bo, secretary], boat)
    close_now(secretary, boat)
  })
}

test "removing people doesn't show which of them voted" with scenarios {
  set_time_limit(5m)
  two_worlds.run(play, worlds => {
    (secretary, ann, bo, cy) = (as_secretary(), joined("ann"), joined("bo"), joined("cy"))
    boat = ask(secretary, "Buy a boat?")
    _ = worlds.secretly_either(
      owner: bo,
      outsiders: [ann, secretary, anonymous()],
      () => bo.post_call(casting(bo, boat, :no, 2)),
      () => cy.post_call(casting(cy, boat, :no, 2)),
    )
    try_voting([ann, secretary], boat)
    _ = left(bo)  // He can't read his secret once he's out.
    for name in ["bo", "cy"] { remove(secretary, name) }
    let_back_in(secretary, "cy")
    close_now(secretary, boat)
  })
}

test "a deadline and its reminders don't show who voted" with scenarios {
  set_time_limit(5m)
  percent: Percent = each(0, 100)
  two_worlds.run(play, worlds => {
    (secretary, ann, bo, cy) = (as_secretary(), joined("ann"), joined("bo"), joined("cy"))
    set_quorum(secretary, percent)
    boat = ask(secretary, "Buy a boat?", vote_by: "2027-03-03")

    // One more person is reminded if it's Cy who votes.
    cy.send(Server.account.set_notices(false))
    _ = worlds.secretly_either(
      owner: ann,
      outsiders: [bo, secretary, anonymous()],
      () => ann.post_call(casting(ann, boat, :yes, 4)),
      () => cy.post_call(casting(cy, boat, :yes, 4)),
    )
    try_voting([bo, secretary], boat)
    _ = left(ann)  // A lapse destroys the secret, so Ann has to read it first.
    for moment in ["2027-03-02T12:00:00Z", "2027-03-04T12:00:00Z"] {
      set_clock(moment)
      wait(10s)
    }

    expect bo.send(Server.questions.open()).all(question => question.number != boat)
  })
}

// The proofs cover only the calls that they name, and the tests above pass over a call whose
// arguments they can't make up. So add a new call to secrecy.stet before you list it here.
test "every call has a secrecy proof, or has nothing to do with ballots" with scenarios {
  proved_secret = """
    account/me account/rename account/set_notices
    agenda/post agenda/revise agenda/close agenda/cancel
    ballots/supply ballots/supply_for ballots/cast ballots/withdraw
    ballots/move_sources ballots/move_bonus
    club/overview club/change_settings
    history/list history/shut_out_of
    questions/open questions/ended questions/recently_ended questions/turned_around questions/one
    """
  about_accounts = """
    account/has_secretary account/sign_in account/change_password
    people/list people/invite people/withdraw people/set_role people/set_disabled
    reset/send_link reset/set_password
    """
  from_the_library = "live session sign_out"
  listed = [proved_secret, about_accounts, from_the_library].join(" ")

  play(() => {
    paths = served_routes().map(((_, path)) => copy path)
    expect paths.filter(path => path.starts_with("/_calls/")).sorted()
      == listed.words().list().map(name => "/_calls/{name}").sorted()
  })
}

// The tests above can't make up a ballot paper by themselves.
fn try_voting(outsiders: [TestClient], number: Int) {
  other = ask(as_secretary(), "Hire a band?")
  for outsider in outsiders {
    vote(outsider, number, :no, bonus: 5)
    vote(outsider, other, :yes)
    move(outsider, 2, from: number, to: other)
    for question in [number, other] {
      outsider.send(Server.ballots.withdraw(paper(outsider, question)))
    }
  }
}

// This is called for each of two members, on one server.
fn set_up_members(name: Str) -> Customer {
  (member, signed_out, secretary) = (joined(name), joined("old-{name}"), as_secretary())
  expect signed_out.post("/_calls/sign_out", "").status() == 204
  try_voting([member], ask(secretary, "Buy a boat?"))
  vote(member, ask(secretary, "Raise dues?"), :yes)
  vote(member, ask(secretary, "Paint the shed?"), :abstain)
  leaver = joined("left-{name}")
  removal = Server.people.set_disabled(id_of(secretary, "left-{name}"), true)
  Customer {
    people: [member],
    staff: [copy secretary],
    staff_only: [
      "/_calls/people/* except /_calls/people/list",
      "/_calls/agenda/*",
      "/_calls/club/change_settings",
    ],
    refused: [
      (
        signed_out,
        "/_calls/account/me /_calls/ballots/* /_calls/club/* /_calls/history/* /_calls/people/* /_calls/questions/*",
      ),
    ],
    leavers: [(leaver, secretary.new_call(removal))],
  }
}
