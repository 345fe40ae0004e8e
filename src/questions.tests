import test_tabs { open_tab }
import server/scenarios { anonymous }
import ./main { play }
import ./people { joined }

test "a new club has nothing to vote on, and a visitor isn't shown even that"
    with scenarios, test_tabs {
  play(() => {
    expect joined("ann").open_tab("/").is_visible("Nothing to vote on right now")
    expect open_tab("/", browser: "visitor").is_visible("Sign in")
    expect anonymous().send(Server.questions.open()) fails e and e.kind is :signed_out
  })
}
