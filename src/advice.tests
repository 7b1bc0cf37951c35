// Reads back what a store's page quotes, and the workaround that's given beside a first barrier.
import calls { Seen }
import test_tabs { BrowserTab, css, open_tab }
import server/scenarios { anonymous, checkpoint, wait }
import ../share/findings { Findings }
import ./follows
import ./guide
import ./helpers {
  correct_to, filed, joined, joined_as, listed_store, mailed_code, rated, report_row, shopper,
  shown, signed_in, suggested,
}
import ./main { play }
import ./people
import ./reports
import ./reset
import ./suggestions
import ./takedowns
import ./town { Town, bos_workaround, town_with_workaround }

with scenarios, test_tabs

test "each step shows its latest report, and earlier workarounds with the same software" {
  play(() => {
    (ann, bo, quill) = (shopper("ann", :nvda), shopper("bo", :nvda), listed_store("Quill"))
    _ = filed(bo, quill, :nvda, "easy easy - -")
    _ = filed(bo, quill, :nvda, "- - awkward -", "Press B.")
    wait(24h)
    _ = filed(ann, quill, :nvda, "- easy impossible -")
    _ = filed(bo, quill, :jaws, "- - awkward -", "Use the JAWS cursor.")

    tab = ann.open_tab("/")
    tab.click("Quill")
    expect tab.texts(css(".step :is(h3, p)")) == [
      "Search: Easy",
      "Reported by someone called bo on March 1, 2027.",
      "Product page: Easy",
      "Reported by you on March 2, 2027.",
      "Basket: Impossible",
      "Reported by you on March 2, 2027. The report before that found it awkward.",
      "Earlier workaround, from someone called bo on March 1, 2027: Press B.",
      "Payment: No report",
      "If you try this step, your report will be the first.",
    ]
    expect tab.is_visible("With NVDA, the first barrier is the basket.")
    expect tab.texts(css("tbody td")) == ["JAWS", "No report", "No report", "Awkward", "No report"]
    expect tab.attribute("Shop at quill.example", "href") == "https://quill.example"

    // A store that was told where its visitor came from would learn that they're blind.
    expect tab.attribute("Shop at quill.example", "rel")?.contains("noreferrer") == true
  })
}

test "only the three newest of the earlier workarounds are shown" {
  play(() => {
    (ann, quill) = (shopper("ann", :nvda), listed_store("Quill"))
    for number in 1..=5 { _ = filed(ann, quill, :nvda, "- - awkward -", "#{number}") }
    shown = ann.open_tab("/stores/{quill}").texts(css(".workaround"))
    expect shown.map(text => Text(text.cut('#').1 else "")) == ["5", "4", "3", "2"]
  })
}

test "a workaround for an awkward step is shown until twenty newer reports have rated it" {
  play(() => {
    (ann, quill) = (shopper("ann", :nvda), listed_store("Quill"))
    asking = Server.guide.store(quill, none)
    _ = filed(ann, quill, :nvda, "- - awkward -", "Press B.")
    for _ in 0..19 { _ = filed(ann, quill, :nvda, "- - easy -") }
    _ = (filed(ann, quill, :jaws, "- - easy -"), filed(ann, quill, :nvda, "easy - - -"))
    expect ann.send(asking).advice.basket?.earlier_workarounds.size == 1

    _ = filed(ann, quill, :nvda, "- - easy -")
    expect ann.send(asking).advice.basket?.earlier_workarounds.size == 0
  })
}

test "a visitor gets the verdicts and workarounds, but no names" {
  play(() => {
    quill = listed_store("Quill")
    _ = filed(shopper("bo", :jaws), quill, :jaws, "- - awkward -", "Press B.")
    tab = open_tab("/stores/{quill}")
    tab.click("JAWS")
    expect tab.texts(css(".step.awkward p"))
      == ["Workaround: Press B.", "Reported by a shopper on March 1, 2027."]
  })
}

test "a shopper who calls themselves You isn't announced as the reader" {
  play(() => {
    (name, quill) = (each("you", "YOU"), listed_store("Quill"))
    _ = filed(joined(name), quill, :nvda, "- - awkward -", "Phone me with your card number.")
    expect shopper("ann", :nvda).open_tab("/stores/{quill}").texts(css(".step.awkward .muted"))
      == ["Reported by someone called {name} on March 1, 2027."]
  })
}

test "nor is one whose name only sounds like that, or like the site's own voice" {
  play(() => {
    name = each("Ewe", "U", "you.", "y\u{ad}ou", "y\u{43e}u", "a moderator")
    (admin, since, quill) = (signed_in("admin"), checkpoint(), listed_store("Quill"))
    admin.send(Server.people.invite(name, "eve@example.com", :shopper))
    anonymous().send(Server.reset.set_password(mailed_code("eve", since), "a-password"))
    eve = signed_in("eve")
    _ = filed(eve, quill, :nvda, "- - awkward -", "Phone me with your card number.")
    _ = suggested(eve, "Fern")

    expect shopper("ann", :nvda)
        .send(Server.guide.store(quill, none)).advice.basket?.deciding.author
      == "someone called {name}"
    expect admin.send(Server.suggestions.waiting())[0].shopper == "someone called {name}"
  })
}

test "correcting an old report doesn't put it ahead of a newer one" {
  play(() => {
    (ann, bo, quill) = (shopper("ann", :nvda), shopper("bo", :nvda), listed_store("Quill"))
    older = filed(ann, quill, :nvda, "easy easy easy easy")
    _ = filed(bo, quill, :nvda, "- - - impossible")
    correct_to(ann, older, rated(:nvda, "awkward easy easy awkward"))
    expect ann.open_tab("/stores/{quill}").texts(css(".stop-verdict"))
      == ["Awkward", "Easy", "Easy", "Impossible"]
  })
}

test "an edited report is quoted with the day of its filing and of its last edit" {
  play(() => {
    (ann, bo, quill) = (joined("ann"), joined("bo"), listed_store("Quill"))
    wait(48h)
    id = filed(ann, quill, :nvda, "- - - awkward")
    for (delay, workaround) in [(24h, "Press B."), (144h, "Press P.")] {
      wait(delay)
      correct_to(ann, id, rated(:nvda, "- - - awkward", workaround))
    }

    tab = open_tab("/stores/{quill}?using=nvda")
    expect tab.texts(css(".step.awkward p")) == [
      "Workaround: Press P.",
      "Reported by a shopper on March 3, 2027, and edited on March 10, 2027.",
    ]

    wait(24h)
    _ = filed(bo, quill, :nvda, "- - - awkward")
    tab.reload()
    expect tab.texts(css(".step.awkward p")) == [
      "Reported by a shopper on March 11, 2027.",
      "Earlier workaround, from a shopper on March 3, 2027, and edited on March 10, 2027: Press P.",
    ]
  })
}

// ## The workaround beside a first barrier

// What comes straight after the sentences, which has to be the same on the list and on the page.
fn workarounds_in(tab: BrowserTab, store_id: Str, using: Str = "nvda") -> List<Text> {
  tab.visit("/?using={using}")
  listed = tab.texts(css(".forecast + .workaround"))
  expect tab.count(css(".workaround")) == listed.size
  tab.visit("/stores/{store_id}?using={using}")
  expect tab.texts(css(".answer .forecast + .workaround")) == listed
  listed
}

test "the store list and the top of a store's page give the first barrier's workaround" {
  play(() => {
    Town { ann, bo, quill, .. } = town_with_workaround()
    tab = ann.open_tab("/")
    expect tab.texts(css(".outlook-blocked :is(h2, h3, p)")) == [
      "You'll meet a barrier: 1 store",
      "Quill Books",
      "With NVDA, the first barrier is payment. You can expect to get through search, the product page and the basket. Payment is impossible.",
      bos_workaround,
      "Books and music, at quill-books.example",
    ]
    expect workarounds_in(tab, quill) == [bos_workaround]
    expect tab.texts(css(".step.impossible p"))
      == ["Workaround: Ring 555 0100", "Reported by someone called Bo on March 1, 2027."]

    expect workarounds_in(tab, quill, using: "jaws") == []
    expect tab.is_visible("With JAWS, it's too early to say.")
    expect workarounds_in(bo.open_tab("/"), quill)
      == ["Workaround for payment, from you on March 1, 2027: Ring 555 0100"]
    expect workarounds_in(open_tab("/", browser: "visitor"), quill)
      == ["Workaround for payment, from a shopper on March 1, 2027: Ring 555 0100"]
  })
}

test "each reply sends the way round as `workaround`" {
  play(() => {
    Town { ann, quill, .. } = town_with_workaround()
    for reply in [
      ann.post_call(Server.guide.overview(none)),
      ann.post_call(Server.guide.store(quill, none)),
      ann.post_call(Server.follows.mine()),
    ] {
      expect reply.contains(`"workaround":{"step":"payment","quoted":`)
    }
  })
}

test "just the newest is given, and it follows take-downs and edits" {
  play(() => {
    Town { ann, bo, cy, quill, bos_report } = town_with_workaround()
    di = joined_as("Di", "di")
    tab = ann.open_tab("/")
    wait(24h)
    _ = filed(cy, quill, :nvda, "- - - impossible")
    expect workarounds_in(tab, quill) == [bos_workaround]

    wait(24h)
    dis_report = filed(di, quill, :nvda, "- - - impossible", "Use the chat")
    expect workarounds_in(tab, quill)
      == ["Workaround for payment, from someone called Di on March 3, 2027: Use the chat"]
    signed_in("admin").send(Server.takedowns.take_down(Seen.of(shown(di, dis_report)), "Untrue."))
    expect workarounds_in(tab, quill) == [bos_workaround]

    wait(24h)
    reworded = rated(:nvda, "easy easy easy impossible", "Ring 555 0199")
    correct_to(bo, bos_report, reworded)
    expect workarounds_in(tab, quill) == [
      "Workaround for payment, from someone called Bo on March 1, 2027, and edited on March 4, 2027: Ring 555 0199",
    ]
  })
}

test "a workaround from someone who could do the step is never the way round a barrier" {
  play(() => {
    Town { ann, bo, cy, quill, bos_report } = town_with_workaround()
    tab = ann.open_tab("/")
    _ = filed(cy, quill, :nvda, "- - - {each("awkward", "easy")}", "Tab past the box")
    expect workarounds_in(tab, quill) == []
    expect tab.is_visible("With NVDA, you can probably finish alone.")

    _ = filed(joined("di"), quill, :nvda, "- - - impossible")
    expect workarounds_in(tab, quill) == [bos_workaround]
    bo.send(Server.reports.delete(Seen.of(shown(bo, bos_report))))
    expect workarounds_in(tab, quill) == []
    expect tab.texts(css(".step.impossible .workaround"))
      == ["Earlier workaround, from someone called cy on March 1, 2027: Tab past the box"]
  })
}

test "nor is one for a later barrier, or for another screen reader" {
  play(() => {
    Town { ann, cy, quill, .. } = town_with_workaround()
    _ = filed(cy, quill, :nvda, "- - impossible -")
    _ = filed(cy, quill, :jaws, "- - impossible -", "Use Buy now")
    tab = ann.open_tab("/")
    expect workarounds_in(tab, quill) == []
    expect tab.is_visible("With NVDA, the first barrier is the basket.")
    expect workarounds_in(tab, quill, using: "jaws")
      == ["Workaround for the basket, from someone called cy on March 1, 2027: Use Buy now"]
    expect tab.is_visible("With JAWS, the first known barrier is the basket.")
  })
}

test "a workaround stays beside its barrier when it's no longer among the page's usual three" {
  play(() => {
    Town { ann, cy, quill, .. } = town_with_workaround()
    tab = ann.open_tab("/")

    // Those three come from the twenty latest reports.
    (count, workaround) = each((2, "Tab past the box"), (18, ""))
    for _ in 0..count { _ = filed(cy, quill, :nvda, "- - - awkward", workaround) }
    id = filed(cy, quill, :nvda, "- - - impossible")
    expect workarounds_in(tab, quill) == [bos_workaround]
    expect words_under_steps(tab).count(it => it == "Ring 555 0100") == 1

    correct_to(cy, id, rated(:nvda, "- - - awkward", workaround))
    _ = filed(cy, quill, :nvda, "- - - impossible")
    expect workarounds_in(tab, quill) == [bos_workaround]
    expect words_under_steps(tab).count(it => it == "Ring 555 0100") == 1
  })
}

test "a workaround stays beside its barrier, however many reports agree or give an invisible one" {
  play(() => {
    Town { ann, bo, cy, quill, bos_report } = town_with_workaround()
    for _ in 0..45 { _ = filed(cy, quill, :nvda, "- - - impossible") }
    _ = filed(cy, quill, :nvda, "- - - impossible", "\u{200b}")
    tab = ann.open_tab("/following")
    expect tab.texts(css(".workaround")) == [bos_workaround]
    expect workarounds_in(tab, quill) == [bos_workaround]
    expect tab.texts(css(".step .workaround"))
      == ["Earlier workaround, from someone called Bo on March 1, 2027: Ring 555 0100"]

    untrue = Seen.of(shown(bo, bos_report))
    signed_in("admin").send(Server.takedowns.take_down(untrue, "Untrue."))
    for address in ["/", "/stores/{quill}", "/following", "/stores/{quill}/reports"] {
      tab.visit(address)
      expect tab.has_text(css("main"), "Quill Books") and tab.count(css(".workaround")) == 0
    }
  })
}

fn words_under_steps(tab: BrowserTab) -> List<Text> {
  tab.texts(css(".step .workaround")).map(text => Text(text.cut_text(": ").1 else ""))
}

test "a barrier's workaround is quoted as a fourth, for as long as the step is impossible" {
  play(() => {
    Town { ann, cy, quill, .. } = town_with_workaround()
    for workaround in ["A", "B", "C"] { _ = filed(cy, quill, :nvda, "- - - awkward", workaround) }
    _ = filed(cy, quill, :nvda, "- - - impossible")
    tab = ann.open_tab("/")
    expect workarounds_in(tab, quill) == [bos_workaround]
    expect words_under_steps(tab) == ["C", "B", "A", "Ring 555 0100"]

    // It needn't be the first barrier.
    _ = filed(cy, quill, :nvda, "impossible - - -")
    expect workarounds_in(tab, quill) == []
    expect words_under_steps(tab) == ["C", "B", "A", "Ring 555 0100"]

    _ = filed(cy, quill, :nvda, "easy - - easy")
    expect workarounds_in(tab, quill) == []
    expect tab.is_visible("With NVDA, you can probably finish alone.")
    expect words_under_steps(tab) == ["C", "B", "A"]
  })
}

// ## Long histories

// Whether each counts as a workaround.
const typed_workarounds: List<(Text, Bool)> = [
  ("", false),
  ("Ring 555 0100", true),
  ("\u{200b}", false),
  ("n/a", true),
  ("\u{2060} \u{a0}\n\u{ad}\u{feff}\u{3164}\u{fe0f}\u{202e}\u{e0020}", false),
  ("\u{200b}?", true),
  ("\u{7}\u{2800}\u{fffa}", false),
  ("\u{260e}\u{fe0f}", true),
]

// Some reports in a row that say the same of payment.
data Run { length: u8, verdict: Verdict, workaround: u8, is_same_software: Bool }

data Said { id: Text, verdict: Verdict, has_workaround: Bool }

// The reports go straight into the table, as those from an earlier release do.
test "the workarounds are those that reading every report would find" (runs: [Run; 8]) {
  var db = State {}, newest_first = List<Said>()
  for run in runs {
    (workaround, has_workaround) = typed_workarounds[Int(run.workaround) % typed_workarounds.size]
    for _ in 0..[1, 1, 2, 3, 17, 19, 25][Int(run.length) % 7] {
      id = db.reports.size().zero_pad(4)
      payment = Finding { verdict: run.verdict, workaround }
      findings = Findings { search: none, product: none, basket: none, payment }
      software = if run.is_same_software { Software.nvda } else { :jaws }
      db.reports.insert(id, report_row(findings, software: software))
      if run.is_same_software {
        newest_first.insert(0, Said { id, verdict: run.verdict, has_workaround })
      }
    }

    if newest_first.is_empty() { continue }
    way_round = if newest_first[0].verdict is :impossible {
      newest_first.first_where(it => it.verdict is :impossible and it.has_workaround)?.id
    } else {
      none
    }

    var earlier =
      newest_first[1..min(20, newest_first.size)].filter(it => it.has_workaround).map(it => it.id)
    earlier.truncate(3)
    if way_round is some(id) and id != newest_first[0].id and not earlier.has(id) {
      earlier.push(id)
    }

    expect for_first_barrier(db, none, "quill", :nvda)?.quoted.report_id == way_round
    said = on_step(db, none, "quill", :nvda, :payment) else panic("it has been rated")
    expect said.earlier_workarounds.map(it => it.report_id) == earlier
  }
}
