// What the server's log says. Every member can match an id to a name, from the list of members.
import server/scenarios { checkpoint, wait }
import ./agenda { ask }
import ./ballots { vote }
import ./main { play }
import ./people { as_secretary, id_of, joined }

test "the log doesn't say who voted" with scenarios {
  play(() => {
    (secretary, ann) = (as_secretary(), joined("ann"))
    (boat, ann_id) = (ask(secretary, "Buy a boat?"), id_of(secretary, "ann"))
    since = checkpoint()
    vote(ann, boat, :yes)
    wait(1m)
    expect not since.was_logged(ann_id)
  })
}
