import test_tabs { css }
import server/scenarios { TestClient, wait }
import ./main { play }
import ./people { as_secretary, joined }

// Posts a question, and returns its number.
pub fn ask(secretary: TestClient, title: questions.Title, vote_by: Str = "") -> Int {
  secretary.send(Server.agenda.post(Proposal { title, vote_by: Date.parse(vote_by) }))
}

test "the secretary posts a question, after correcting a blank title and a past date"
    with scenarios, test_tabs {
  play(() => {
    tab = as_secretary().open_tab("/")
    tab.click("Post a question")
    tab.type("Question", " ")
    tab.type("Background", "The old one leaks.")
    tab.type("Vote by", "2027-02-27")
    tab.click("Post and open voting")
    expect tab.is_visible("Ask a question of up to 160 characters.")
    tab.type("Question", "Buy a boat?")
    tab.click("Post and open voting")
    expect tab.is_visible("That day has already passed.")
    tab.type("Vote by", "2027-03-14")
    tab.click("Post and open voting")

    expect tab.address() == "/questions/1"
    expect tab.texts(css("h1")) == ["Buy a boat?"]
    expect tab.is_visible("The old one leaks.") and tab.is_visible("Vote by Mar 14, 2027")
  })
}

test "a question is posted once, whatever the network does" with scenarios, test_tabs {
  play(() => {
    secretary = as_secretary()
    tab = secretary.open_tab("/new-question")
    tab.type("Question", "Buy a boat?")
    tab.set_network(each(:lost_request(1), :lost_reply(1), :repeat(5s)))
    tab.click("Post and open voting")
    wait(45s)
    expect secretary.send(Server.questions.open()).size == 1
  })
}

test "a member can't post a question" with scenarios, test_tabs {
  play(() => {
    ann = joined("ann")
    expect not ann.open_tab("/").is_visible("Post a question")
    expect ask(ann, "Free beer?") fails e and e.kind is :forbidden
  })
}
