// What every screen has, from site/src/layout.stet: the skip link and a heading that takes the
// focus.
import test_tabs { css, open_tab }
import server/scenarios
import ./helpers { filed, joined, listed_store, signed_in }
import ./main { play }

with scenarios, test_tabs

test "on every screen, skipping moves the focus to the content and changes nothing else" {
  set_time_limit(2m)
  play(() => {
    (admin, quill) = (signed_in("admin"), listed_store("Quill"))
    report = filed(admin, quill, :nvda, "easy - - -")
    tab = if each(true, false) { admin.open_tab("/suggest") } else { open_tab("/suggest") }
    for path in [
      "/",
      "/?using=nvda&search=quill",
      "/account",
      "/following",
      "/forgot-password",
      "/manage",
      "/manage/reports",
      "/manage/stores/{quill}",
      "/nowhere",
      "/people",
      "/reports",
      "/reports/{report}",
      "/reset",
      "/reset#code",
      "/sign-in",
      "/stores/{quill}?using=nvda",
      "/stores/{quill}/report",
      "/stores/{quill}/reports",
      "/suggest",
    ] {
      tab.visit(path)
      (address, screen) = (tab.address(), tab.screen())
      tab.press_in("Skip to the content", "enter")
      expect (tab.address(), tab.screen()) == (address, screen)
      expect tab.is_focused(css("main"))
      expect tab.count(css("main h1")) == 1 and tab.count(css("main nav[aria-label=Main]")) == 0

      // The server draws a screen before its script comes, and until then no handler can keep such
      // a link from changing the address.
      expect tab.count(css("a[href^='#']")) == 0
    }
  })
}

test "following a link takes the focus to the new screen's heading" {
  play(() => {
    tab = joined("ann").open_tab("/")
    tab.click("Account")
    expect tab.is_focused(css("h1", text: "Your account"))
    expect tab.title() == "Your account – Can I Reach Checkout"
  })
}
