import test_tabs { css }
import server/scenarios
import ./helpers { as_secretary, ask, joined }
import ./main { play }

test "a new club's secretary is told how to begin, until a question has been posted"
    with scenarios, test_tabs {
  play(() => {
    secretary = as_secretary()
    expect secretary.open_tab("/members").is_visible(
      "When a secretary invites or removes someone, or changes the quorum, every member can read it here."
    )

    is_new = each(true, false)
    if not is_new { _ = ask(secretary, "Buy a boat?") }
    warning = "This is the first question of 2027. Posting it fixes the year's dates, and its supply at 5 bonus votes each."
    expect secretary.open_tab("/").is_visible("Get your club ready to vote") == is_new
    expect secretary.open_tab("/new-question").has_text(css("main"), warning) == is_new
  })
}

test "the secretary names the club and chooses its year" with scenarios, test_tabs {
  play(() => {
    tab = as_secretary().open_tab("/")
    tab.click("Set up the club")
    tab.type("Club name", "Riverside Rowing")
    tab.type("The club's year starts in", "September")
    tab.type("Bonus votes for each member, each year", each("0", "21"))
    tab.click("Save settings")
    expect tab.is_visible("Choose a number from 1 to 20.")

    tab.type("Bonus votes for each member, each year", "3")
    tab.click("Save settings")
    expect tab.texts(css("hgroup p"))
      == ["This is the year 2026–27. The next starts on September 1, 2027."]
    expect joined("ann").send(Server.club.overview()).settings
      == Settings { name: "Riverside Rowing", first_month: :september, allowance: 3 }
  })
}

test "a member can't change the settings" with scenarios, test_tabs {
  play(() => {
    ann = joined("ann")
    expect ann.open_tab("/settings").is_visible("Only a secretary can do that.")
    change = Edit.of(Settings {}, Settings { allowance: 20 })
    expect ann.send(Server.club.change_settings(change)) fails e and e.kind is :forbidden
  })
}

test "a question fixes the year's start, and this year's supply" with scenarios, test_tabs {
  play(() => {
    secretary = as_secretary()
    tab = secretary.open_tab("/settings")
    tab.type("The club's year starts in", "March")
    _ = ask(secretary, "Buy a boat?")
    expect scenarios.becomes_true(15s, () => tab.is_disabled("The club's year starts in"))
    moving = Edit.of(Settings {}, Settings { first_month: :march })
    expect secretary.send(Server.club.change_settings(moving)) fails e
      and e.message == "The year's start can't move once a question has been posted."

    tab.type("Bonus votes for each member, each year", "8")
    tab.click("Save settings")
    expect tab.is_visible("The supply for 2027 is fixed at 5, so a change applies from next year.")
    expect secretary.send(Server.club.overview()).settings == Settings { allowance: 8 }
  })
}
