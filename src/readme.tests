// The example in README.md, step by step.
import test_tabs { BrowserTab, css, open_tab }
import server/scenarios { checkpoint }
import ./helpers { mailed_code, sign_in_by_form }
import ./main { play }

test "the README's example ends in a decision that bonus votes turned around"
    with scenarios, test_tabs {
  play(() => {
    (tab, since) = (open_tab("/"), checkpoint())
    sign_in_by_form(tab, "secretary", "a-password")
    click_each(tab, ["Members", "Invite members"])
    for (name, email) in [("Ann", "ann@example.com"), ("Bo", "bo@example.com")] {
      tab.type("Their name", name)
      tab.type("Their email", email)
      tab.click("Invite")
    }

    codes = ["ann", "bo"].map(name => mailed_code(name, since))
    click_each(tab, ["Done", "Vote", "Post a question"])
    tab.type("Question", "Buy a boat?")
    click_each(tab, ["Post and open voting", "No", "Seal my ballot"])

    accept_invitation(tab, "ann", codes[0])
    click_each(tab, ["Buy a boat?", "Yes", "2 bonus votes", "Seal my ballot"])
    accept_invitation(tab, "bo", codes[1])
    click_each(tab, ["Buy a boat?", "No", "Seal my ballot", "Account menu", "Sign out"])

    sign_in_by_form(tab, "secretary", "a-password")
    click_each(tab, ["Buy a boat?", "Close and count", "Close it"])
    expect tab.texts(css(".headline, .turned, .explanation"))
      == ["Passed", "Turned around", "More members said No, but bonus votes carried it."]
    expect tab.texts(css(".bar")) == ["Yes 1", "No 2", "Yes 3", "No 2"]
    tab.click("Turnarounds")
    expect tab.texts(css("article h2")) == ["Buy a boat?"]
  })
}

fn accept_invitation(tab: BrowserTab, name: Str, code: Str) {
  tab.visit("/reset#{code}")
  tab.type("Password", "a-password")
  click_each(tab, ["Set password", "Sign in with it"])
  sign_in_by_form(tab, name, "a-password")
}

fn click_each(tab: BrowserTab, labels: [Str]) {
  for label in labels { tab.click(label) }
}
