// How long each text may be. An "é" takes two bytes, and counts as one character.
import test_tabs
import server/scenarios
import ./club
import ./helpers { as_secretary, history_sent_to }
import ./main { play }
import ./questions

test "a question may have 160 characters, and its background 4,000" with scenarios, test_tabs {
  (field, limit, refusal) = each(
    ("Question", 160, "Ask a question of up to 160 characters."),
    ("Background", 4_000, "Keep this to 4,000 characters."),
  )
  play(() => {
    secretary = as_secretary()
    office = secretary.open_tab("/new-question")
    office.type("Question", "Buy a boat?")
    office.type(field, "é".repeat(limit + 1))
    office.click("Post and open voting")
    expect office.is_visible(refusal) and secretary.send(Server.questions.open()).is_empty()

    office.type(field, "é".repeat(limit))
    office.click("Post and open voting")
    saved = secretary.send(Server.questions.one(1)).proposal
    expect (if field == "Question" { saved.title } else { saved.background }) == "é".repeat(limit)
  })
}

test "an invitee's name may have 100 characters" with scenarios, test_tabs {
  play(() => {
    secretary = as_secretary()
    office = secretary.open_tab("/members")
    office.click("Invite members")
    office.type("Their email", "eve@example.com")
    office.type("Their name", "é".repeat(101))
    office.click("Invite")
    expect office.is_visible("Enter a name of up to 100 characters.")
    expect history_sent_to(secretary).is_empty()

    office.type("Their name", "é".repeat(100))
    office.click("Invite")
    expect history_sent_to(secretary) == ["{"é".repeat(100)} invited by Secretary"]
  })
}

test "a club's name may have 60 characters" with scenarios, test_tabs {
  play(() => {
    secretary = as_secretary()
    office = secretary.open_tab("/settings")
    office.type("Club name", "é".repeat(61))
    office.click("Save settings")
    expect office.is_visible("Enter a name of up to 60 characters.")
    expect secretary.send(Server.club.overview()).settings.name == "Our club"

    office.type("Club name", "é".repeat(60))
    office.click("Save settings")
    expect secretary.send(Server.club.overview()).settings.name == "é".repeat(60)
  })
}
