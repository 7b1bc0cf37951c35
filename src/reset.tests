import test_tabs { css, open_tab }
import server/scenarios { anonymous, checkpoint }
import ./account
import ./helpers { joined, link_from, mailed_code, sign_in_by_form, signed_in }
import ./main { play }

test "a mailed link replaces a forgotten password, and works once" with scenarios, test_tabs {
  play(() => {
    (old_session, tab, since) = (joined("ann"), open_tab("/account"), checkpoint())
    tab.click("Forgot your password?")
    tab.type("Email", "ann@example.com")
    tab.click("Send a link")
    code = mailed_code("ann", since)

    tab.visit("/reset#{code}")
    tab.type("Password", "another-password")
    tab.click("Set password")
    tab.click("Sign in with it")
    sign_in_by_form(tab, "ann", "another-password")
    expect tab.is_visible("Account")
    expect old_session.send(Server.account.my_name()) fails e and e.kind is :signed_out
    expect anonymous().send(Server.reset.set_password(code, "a-third-password")) fails _
  })
}

fn reset_code(name: Str) -> Text {
  (_, since) = (joined(name), checkpoint())
  anonymous().send(Server.reset.send_link("{name}@example.com"))
  mailed_code(name, since)
}

test "skipping to the content leaves an invitation or a reset link good, for one use"
    with scenarios, test_tabs {
  play(() => {
    is_invited = each(true, false)
    code = if is_invited { link_from(signed_in("admin"), "di") } else { reset_code("di") }
    tab = open_tab("/reset#{code}")
    tab.press_in("Skip to the content", "enter")
    tab.type("Password", "another-password")
    tab.click("Set password")
    expect tab.is_visible("Your password has been set.")

    tab.press_in("Skip to the content", "enter")
    expect tab.is_visible("Your password has been set.")
    tab.click("Sign in with it")
    sign_in_by_form(tab, "di", "another-password")
    expect tab.is_visible("Account")

    again = open_tab("/reset#{code}", browser: "phone")
    again.type("Password", "a-third-password")
    again.click("Set password")
    expect again.has_text(css("main"), "This link has been used or has expired")
  })
}
