import test_tabs { css, open_tab }
import server/scenarios { anonymous }
import ./helpers { as_secretary, ask, joined }
import ./main { play }

test "a new club has nothing to vote on, and a visitor isn't shown even that"
    with scenarios, test_tabs {
  play(() => {
    expect joined("ann").open_tab("/").is_visible("Nothing to vote on right now")
    expect open_tab("/", browser: "visitor").is_visible("Sign in")
    expect anonymous().send(Server.questions.open()) fails e and e.kind is :signed_out
  })
}

test "the questions that are due soonest come first" with scenarios, test_tabs {
  play(() => {
    secretary = as_secretary()
    _ = ask(secretary, "Some day?")
    _ = ask(secretary, "In April?", vote_by: "2027-04-01")
    _ = ask(secretary, "Today?", vote_by: "2027-03-01")
    tab = joined("ann").open_tab("/")
    expect tab.texts(css("article h2")) == ["Today?", "In April?", "Some day?"]
    tab.visit("/questions/4")
    expect tab.is_visible("There's no question with that number.")
  })
}
