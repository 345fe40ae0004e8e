import test_tabs { css, open_tab }
import server/scenarios
import ./helpers { joined, sign_in_by_form }
import ./main { play, play_without_settings }

test "signing in takes the right password, which its owner can change" with scenarios, test_tabs {
  play(() => {
    (_, tab) = (joined("ann"), open_tab("/"))
    sign_in_by_form(tab, "ann", "a-wrong-one")
    expect tab.is_visible("Those details don't match an account.")
    sign_in_by_form(tab, "ann", "a-password")
    tab.visit("/account")
    tab.type("Current password", "a-password")
    tab.type("New password", "another-password")
    tab.click("Change password")
    expect tab.is_visible("Your password has been changed.")
  })
}

test "a member changes their name, and signing out clears every tab" with scenarios, test_tabs {
  play(() => {
    ann = joined("ann")
    (tab, other_tab) = (ann.open_tab("/account"), ann.open_tab("/"))
    tab.type("Your name", "Ann Okafor")
    tab.click("Change name")
    expect tab.texts(css(".own-name")) == ["Ann Okafor"]
    tab.click("Account menu")
    tab.click("Sign out")
    expect tab.is_visible("Sign in") and other_tab.is_visible("Sign in")
  })
}

test "a server with no settings starts, and says how to add a secretary" with scenarios, test_tabs {
  play_without_settings(() => {
    expect open_tab("/").has_text(css(".alert"), "This club has no secretary yet.")
  })
}
