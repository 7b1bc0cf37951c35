import test_tabs { open_tab }
import server/scenarios { anonymous, checkpoint }
import ./helpers { join_by_form, joined, mailed_code, post_join, sign_in_by_form }
import ./main { play }

test "signing in takes the right password, which its owner can change" with scenarios, test_tabs {
  play(() => {
    (_, tab) = (joined("ann"), open_tab("/account"))
    sign_in_by_form(tab, "ann", "a-wrong-one")
    expect tab.is_visible("Those details don't match an account.")
    sign_in_by_form(tab, "ann", "a-password")
    tab.visit("/account")
    tab.type("Current password", "a-password")
    tab.type("New password", "another-password")
    tab.click("Change password")
    expect tab.is_visible("Your password has been changed.")
  })
}

test "nobody joins without the code that was mailed to their address" with scenarios {
  play(() => {
    since = checkpoint()
    _ = post_join("ann", "ann", none)
    expect post_join("bo", "bo", mailed_code("ann", since)).contains("That code is wrong")
    expect anonymous().send(Server.account.sign_in("bo@example.com", "a-password")) fails _
  })
}

test "joining leads to the stores, and signing out leaves a visitor" with scenarios, test_tabs {
  play(() => {
    tab = open_tab("/")
    tab.click("Sign in or join")
    join_by_form(tab, "ann")
    expect tab.address() == "/"
    tab.click("Account")
    expect tab.is_visible("You're signed in as ann.") and not tab.is_visible("Manage people")
    tab.click("Sign out")
    expect tab.is_visible("Sign in or join") and not tab.is_visible("Account")
  })
}
