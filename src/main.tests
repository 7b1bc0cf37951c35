// Scenes run the real main on a simulated network, disk and clock.
import test_tabs { css, open_tab }
import server/scenarios
import ./helpers { joined, rate, sign_in_by_form }  // `joined` is here so that stet eval has it.

// Starts the server and runs a scene.
pub fn play(scene: fn()) {
  settings: [Str] = [
    "ADMIN_EMAIL=admin@example.com",
    "ADMIN_PASSWORD=a-password",
    "SMTP={scenarios.mail_relay_address("smtp")}",
    "MAIL_FROM=app@example.com",
    "SITE_URL=https://app.example",
  ]

  scenarios.run(main, settings: settings, scene)
}

test "the example in README.md goes as it says" with scenarios, test_tabs {
  play(() => {
    tab = open_tab("/")
    tab.click("Sign in or join")
    sign_in_by_form(tab, "admin", "a-password")
    tab.click("Manage")
    tab.type("Store name", "Quill Books")
    tab.type("Website", "quill.example")
    tab.click("Add store")
    tab.click("Quill Books")
    tab.click("Report on this store")
    tab.type("The screen reader you used", "NVDA")
    rate(tab, "search", "easy")
    rate(tab, "product", "awkward")
    rate(tab, "basket", "easy")
    rate(tab, "payment", "impossible")
    tab.type("Workaround for payment (optional)", "Ring 555 0100")
    tab.click("File report")
    expect tab.texts(css(".answer p")) == [
      "With NVDA, the first barrier is payment. You can expect to get through search, the product page and the basket. The product page is awkward. Payment is impossible.",
      "Workaround for payment, from you on March 1, 2027: Ring 555 0100",
    ]

    tab.click("Stores")
    expect tab.texts(css("main :is(h2, h3)")) == ["You'll meet a barrier: 1 store", "Quill Books"]
  })
}
