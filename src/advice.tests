// Reads back a store's screen.
import test_tabs { css, open_tab }
import server/scenarios { TestClient, anonymous, checkpoint, wait }
import ./account { joined, mailed_code, signed_in }
import ./main { play }
import ./profile { shopper }
import ./reports { correct_to, filed, rated }
import ./stores { listed_store, take_off_list }
import ./suggestions { suggested }
import ./guide
import ./people
import ./reset

with scenarios, test_tabs

fn file_workaround(author: TestClient, store_id: Str, software: Software, workaround: Str) {
  var answers = rated(software, "- - awkward -")
  answers.steps.basket.workaround = workaround
  _ = author.send(Server.reports.file(store_id, answers))
}

test "each step shows its latest report, and earlier workarounds with the same software" {
  play(() => {
    (ann, bo, quill) = (shopper("ann", :nvda), shopper("bo", :nvda), listed_store("Quill"))
    _ = filed(bo, quill, :nvda, "easy easy - -")
    file_workaround(bo, quill, :nvda, "Press B.")
    wait(24h)
    _ = filed(ann, quill, :nvda, "- easy impossible -")
    file_workaround(bo, quill, :jaws, "Use the JAWS cursor.")

    tab = ann.open_tab("/")
    tab.click("Quill")
    expect tab.texts(css(".step :is(h3, p)")) == [
      "Search: Easy",
      "Reported by someone called bo on March 1, 2027.",
      "Product page: Easy",
      "Reported by you on March 2, 2027.",
      "Basket: Impossible",
      "Reported by you on March 2, 2027. The report before that found it awkward.",
      "Earlier workaround, from someone called bo on March 1, 2027: Press B.",
      "Payment: No report",
      "If you try this step, your report will be the first.",
    ]
    expect tab.is_visible("With NVDA, the first barrier is the basket.")
    expect tab.texts(css("tbody td")) == ["JAWS", "No report", "No report", "Awkward", "No report"]
    expect tab.attribute("Shop at quill.example", "href") == "https://quill.example"

    // A store that was told where its visitor came from would learn that they're blind.
    expect tab.attribute("Shop at quill.example", "rel")?.contains("noreferrer") == true
  })
}

test "the comparison names each step and screen reader, and leads to that one's page" {
  play(() => {
    (ann, quill) = (shopper("ann", :nvda), listed_store("Quill"))
    _ = filed(ann, quill, :orca, "easy awkward impossible -")

    tab = ann.open_tab("/stores/{quill}")
    expect tab.texts(css("h2")) == ["Step by step with NVDA", "With other screen readers"]
    expect tab.texts(css("thead th"))
      == ["Screen reader", "Search", "Product page", "Basket", "Payment"]
    expect tab.texts(css("tbody td")) == ["Orca", "Easy", "Awkward", "Impossible", "No report"]
    expect tab.is_visible("Read 1 report in full")

    // The focus goes back to the top, or nothing would say that the page had changed.
    tab.click("Orca")
    expect tab.texts(css("h2")) == ["Step by step with Orca", "With other screen readers"]
    expect tab.is_focused(css("h1"))
      and tab.is_visible("With Orca, the first barrier is the basket.")
    expect open_tab("/stores/{quill}", browser: "visitor").texts(css("h2"))
      == ["Choose your screen reader"]
  })
}

test "only the three newest of the earlier workarounds are shown" {
  play(() => {
    (ann, quill) = (shopper("ann", :nvda), listed_store("Quill"))
    for number in 1..=5 { file_workaround(ann, quill, :nvda, "#{number}") }
    shown = ann.open_tab("/stores/{quill}").texts(css(".workaround"))
    expect shown.map(text => Text(text.cut('#').1 else "")) == ["5", "4", "3", "2"]
  })
}

test "a workaround is shown until twenty newer reports have rated its step" {
  play(() => {
    (ann, quill) = (shopper("ann", :nvda), listed_store("Quill"))
    asking = Server.guide.store(quill, none)
    file_workaround(ann, quill, :nvda, "Press B.")
    for _ in 0..19 { _ = filed(ann, quill, :nvda, "- - easy -") }
    _ = (filed(ann, quill, :jaws, "- - easy -"), filed(ann, quill, :nvda, "easy - - -"))
    expect ann.send(asking).advice.basket?.earlier_workarounds.size == 1

    _ = filed(ann, quill, :nvda, "- - easy -")
    expect ann.send(asking).advice.basket?.earlier_workarounds.size == 0
  })
}

test "a visitor gets the verdicts and workarounds, but no names" {
  play(() => {
    quill = listed_store("Quill")
    file_workaround(shopper("bo", :jaws), quill, :jaws, "Press B.")
    tab = open_tab("/stores/{quill}")
    tab.click("JAWS")
    expect tab.texts(css(".step.awkward p"))
      == ["Workaround: Press B.", "Reported by a shopper on March 1, 2027."]
  })
}

test "a shopper who calls themselves You isn't announced as the reader" {
  play(() => {
    (name, quill) = (each("you", "YOU"), listed_store("Quill"))
    file_workaround(joined(name), quill, :nvda, "Phone me with your card number.")
    expect shopper("ann", :nvda).open_tab("/stores/{quill}").texts(css(".step.awkward .muted"))
      == ["Reported by someone called {name} on March 1, 2027."]
  })
}

test "nor is one whose name only sounds like that, or like the site's own voice" {
  play(() => {
    name = each("Ewe", "U", "you.", "y\u{ad}ou", "y\u{43e}u", "a moderator")
    (admin, since, quill) = (signed_in("admin"), checkpoint(), listed_store("Quill"))
    admin.send(Server.people.invite(name, "eve@example.com", :shopper))
    anonymous().send(Server.reset.set_password(mailed_code("eve", since), "a-password"))
    eve = signed_in("eve")
    file_workaround(eve, quill, :nvda, "Phone me with your card number.")
    _ = suggested(eve, "Fern")

    expect shopper("ann", :nvda)
        .send(Server.guide.store(quill, none)).advice.basket?.deciding.author
      == "someone called {name}"
    expect admin.send(Server.suggestions.waiting())[0].shopper == "someone called {name}"
  })
}

test "correcting an old report doesn't put it ahead of a newer one" {
  play(() => {
    (ann, bo, quill) = (shopper("ann", :nvda), shopper("bo", :nvda), listed_store("Quill"))
    older = filed(ann, quill, :nvda, "easy easy easy easy")
    _ = filed(bo, quill, :nvda, "- - - impossible")
    correct_to(ann, older, rated(:nvda, "awkward easy easy awkward"))
    expect ann.open_tab("/stores/{quill}").texts(css(".stop-verdict"))
      == ["Awkward", "Easy", "Easy", "Impossible"]
  })
}

test "an edited report is quoted with the day of its filing and of its last edit" {
  play(() => {
    (ann, bo, quill) = (joined("ann"), joined("bo"), listed_store("Quill"))
    wait(48h)
    id = filed(ann, quill, :nvda, "- - - awkward")
    var answers = rated(:nvda, "- - - awkward")
    for (delay, workaround) in [(24h, "Press B."), (144h, "Press P.")] {
      wait(delay)
      answers.steps.payment.workaround = workaround
      correct_to(ann, id, answers)
    }

    tab = open_tab("/stores/{quill}?using=nvda")
    expect tab.texts(css(".step.awkward p")) == [
      "Workaround: Press P.",
      "Reported by a shopper on March 3, 2027, and edited on March 10, 2027.",
    ]

    wait(24h)
    _ = filed(bo, quill, :nvda, "- - - awkward")
    tab.reload()
    expect tab.texts(css(".step.awkward p")) == [
      "Reported by a shopper on March 11, 2027.",
      "Earlier workaround, from a shopper on March 3, 2027, and edited on March 10, 2027: Press P.",
    ]
  })
}

test "a store that's off the list says so, and isn't linked to" {
  play(() => {
    quill = listed_store("Quill")
    take_off_list(signed_in("admin"), quill)
    tab = open_tab("/stores/{quill}")
    expect tab.has_text(css(".alert"), "off the list")
      and not tab.is_visible("Shop at quill.example")
    tab.visit("/stores/nowhere")
    expect tab.is_visible("There's no such store.")
  })
}
