import test_tabs { BrowserTab, css, open_tab }
import server/scenarios { TestClient, anonymous, wait }
import ../share/findings { Answer, Finding }
import ../share/journey { Verdict }
import ./account
import ./helpers {
  choice, correct_to, filed, joined, listed_store, rate, rated, shopper, shown, sign_in_by_form,
  signed_in, take_off_list,
}
import ./history
import ./main { play }

test "only its author can open, correct or delete a report, and not even an admin" with scenarios {
  play(() => {
    ann = joined("ann")
    id = filed(ann, listed_store("Quill"), :nvda, "easy - - -")
    before = shown(ann, id)
    correcting =
      Server.reports.correct(id, Edit.of(rated(:nvda, "easy - - -"), rated(:nvda, "awkward - - -")))
    deleting = Server.reports.delete(Seen.of(before))
    for other in [joined("bo"), signed_in("admin")] {
      expect other.send(Server.reports.own(id)) fails e and e.kind is :forbidden
      expect other.send(correcting) fails e and e.message == "You can only change your own reports."
      expect other.send(deleting) fails e and e.kind is :forbidden
    }

    expect shown(ann, id) == before
    ann.send(deleting)
    expect ann.send(correcting) fails e
      and e.message == "That report has been deleted or taken down."
  })
}

test "a report needs an account, a rated step and a store that's on the list" with scenarios {
  play(() => {
    (ann, quill) = (joined("ann"), listed_store("Quill"))
    expect filed(anonymous(), quill, :nvda, "easy - - -") fails e and e.kind is :signed_out
    expect filed(ann, quill, :nvda, "- - - -") fails e
      and e.message.starts_with("Rate at least one")
    expect filed(ann, "nowhere", :nvda, "easy - - -") fails e and e.kind is :not_found

    id = filed(ann, quill, :nvda, "easy - - -")
    expect correct_to(ann, id, rated(:nvda, "- - - -")) fails e
      and e.message.starts_with("Rate at least one")
    take_off_list(signed_in("admin"), quill)
    expect filed(ann, quill, :nvda, "easy - - -") fails e
      and e.message == "Quill has been taken off the list, so it takes no new reports."
    correct_to(ann, id, rated(:nvda, "awkward - - -"))
  })
}

test "a correction keeps the report's date, and only counts if it changes something"
    with scenarios {
  play(() => {
    ann = joined("ann")
    id = filed(ann, listed_store("Quill"), :nvda, "easy - - -")
    before = shown(ann, id)
    wait(1h)
    correct_to(ann, id, rated(:nvda, "easy - - -"))
    expect shown(ann, id) == before

    correct_to(ann, id, rated(:jaws, "easy - - -"))
    after = shown(ann, id)
    expect after.software is :jaws and after.filed_at == before.filed_at
    expect after.corrected_at is some(moment) and moment - before.filed_at >= 1h
    expect ann.send(Server.reports.delete(Seen.of(before))) fails e
      and e.code == "changed_elsewhere"
  })
}

// Fifty is a long day's work for the keenest tester, at ten minutes a store.
test "a shopper can file fifty reports in any 24 hours, and no more" with scenarios {
  play(() => {
    (ann, bo, quill) = (joined("ann"), joined("bo"), listed_store("Quill"))
    first = filed(ann, quill, :nvda, "easy - - -")
    wait(23h)
    for _ in 1..50 { _ = filed(ann, quill, :nvda, "easy - - -") }
    expect filed(ann, listed_store("Fern"), :jaws, "easy - - -") fails e
      and e.message
        == "You've filed 50 reports in the last 24 hours. Please file this one tomorrow."

    // That stops nobody else, and Ann can still mend what she has written.
    _ = filed(bo, quill, :nvda, "easy - - -")
    correct_to(ann, first, rated(:nvda, "awkward - - -"))

    wait(1h)
    _ = filed(ann, quill, :nvda, "easy - - -")
    expect filed(ann, quill, :nvda, "easy - - -") fails e and e.kind is :invalid
  })
}

test "text is trimmed, and is dropped from a step that wasn't tried" {
  var answers = rated(:nvda, "awkward - - -", " Press B.\n")
  answers.steps.basket.note = "Never mind."
  findings = answers.findings()
  expect findings.search == Finding { verdict: :awkward, workaround: "Press B." }
  expect findings.basket is none
}

// ## Through the page

test "a shopper reports on a store, and hears the new verdict" with scenarios, test_tabs {
  play(() => {
    tab = shopper("ann", :nvda).open_tab("/stores/{listed_store("Quill")}")
    tab.click("Report on this store")
    expect tab.is_checked(choice("search", "untried"))
    tab.click("File report")
    expect tab.is_visible("Rate at least one step as easy, awkward or impossible.")

    rate(tab, "search", "easy")
    rate(tab, "product", "awkward")
    tab.type("What happened at the product page? (optional)", "Sizes have no labels.")
    tab.type("Workaround for the product page (optional)", "Count them.")
    rate(tab, "basket", "impossible")
    rate(tab, "payment", "easy")
    rate(tab, "payment", "untried")
    tab.click("File report")
    expect tab.texts(css(".stop-verdict")) == ["Easy", "Awkward", "Impossible", "No report"]
    expect tab.texts(css(".step.awkward .typed"))
      == ["Sizes have no labels.", "Workaround: Count them."]
    expect tab.is_visible("With NVDA, the first barrier is the basket.")
  })
}

// The other tests find a choice by its class, which a shopper never hears.
test "each choice is saved as the step and the verdict that its words name"
    with scenarios, test_tabs {
  play(() => {
    ann = shopper("ann", :jaws)
    tab = open_form(ann, each(Form.filing, :correcting))
    for (step, words) in [
      ("Search: finding what you wanted", "Easy. It just worked."),
      (
        "Product page: getting the price and choosing options",
        "Didn't try. Leave this step out of my report.",
      ),
      ("Basket: checking and changing your order", "Awkward. I managed alone, with effort."),
      ("Payment: giving your address and paying", "Impossible. I couldn't without sighted help."),
    ] {
      position = tab.texts(css("legend")).find(step) else panic("no step is called {step}")
      group = "fieldset:nth-of-type({position + 1})"
      tab.click(css("{group} label", text: words))

      // One name makes the four a group, for the arrow keys and for "2 of 4".
      name = tab.attribute(css("{group} input:checked"), "name") else ""
      expect tab.count(css("input[name={name}]")) == 4
    }

    tab.click(css("form .primary"))
    expect ann.send(Server.history.mine(none)).items is [only]
      and only.report.software is :jaws
      and only.report.findings == rated(:jaws, "easy - awkward impossible").findings()
  })
}

test "canceling a report saves nothing, and leaves no draft" with scenarios, test_tabs {
  play(() => {
    ann = shopper("ann", :nvda)
    tab = ann.open_tab("/stores/{listed_store("Quill")}/report")
    rate(tab, "search", "awkward")
    wait(2s)
    tab.click("Cancel")
    tab.click("Report on this store")
    expect tab.is_checked(choice("search", "untried"))
    expect ann.send(Server.history.mine(none)).items.is_empty()
  })
}

test "a correction can be canceled, and a saved one leads to the verdict for its screen reader"
    with scenarios, test_tabs {
  play(() => {
    (ann, quill) = (shopper("ann", :nvda), listed_store("Quill"))
    id = filed(ann, quill, :orca, "easy - - -")
    before = shown(ann, id)
    tab = ann.open_tab("/reports/{id}")
    expect tab.attribute("file a new report", "href") == "/stores/{quill}/report"
    rate(tab, "search", "awkward")
    wait(2s)
    tab.click("Cancel")
    expect tab.address() == "/reports" and shown(ann, id) == before

    tab.visit("/reports/{id}")
    expect tab.is_checked(choice("search", "easy"))
    rate(tab, "search", "impossible")
    tab.click("Save changes")
    expect tab.is_visible("With Orca, the first barrier is search.")
  })
}

test "a visitor signs in to report, and can name other software than their own"
    with scenarios, test_tabs {
  play(() => {
    (_, tab) = (shopper("ann", :nvda), open_tab("/stores/{listed_store("Quill")}"))
    tab.click("Report on this store")
    sign_in_by_form(tab, "ann", "a-password")
    tab.type("The screen reader you used", "TalkBack")
    rate(tab, "search", "impossible")
    tab.click("File report")
    expect tab.is_visible("With TalkBack, the first barrier is search.")
  })
}

test "a half-written report outlasts a reload, and a text that's too long is explained"
    with scenarios, test_tabs {
  play(() => {
    tab = shopper("ann", :nvda).open_tab("/stores/{listed_store("Quill")}/report")
    rate(tab, "search", "awkward")
    tab.type("Workaround for search (optional)", "x".repeat(1_001))
    wait(2s)
    tab.reload()
    expect tab.is_checked(choice("search", "awkward"))
    tab.click("File report")
    expect tab.is_visible("Keep this to 1,000 characters.")
    expect tab.is_focused("Workaround for search (optional)")
  })
}

test "a text that's too long doesn't hold a report up once its step is left out"
    with scenarios, test_tabs {
  play(() => {
    tab = shopper("ann", :nvda).open_tab("/stores/{listed_store("Quill")}/report")
    rate(tab, "search", "impossible")
    rate(tab, "basket", "awkward")
    tab.paste("Workaround for the basket (optional)", "x".repeat(1_001))
    rate(tab, "basket", "untried")
    tab.click("File report")
    expect tab.is_visible("With NVDA, the first barrier is search.")
  })
}

test "a half-written report outlasts closing its tab" with scenarios, test_tabs {
  play(() => {
    (ann, quill) = (shopper("ann", :nvda), listed_store("Quill"))
    first = ann.open_tab("/stores/{quill}/report")
    rate(first, "basket", "awkward")
    wait(2s)
    first.close()
    tab = ann.open_tab("/stores/{quill}/report")
    expect tab.is_checked(choice("basket", "awkward"))
  })
}

test "a half-made correction outlasts a reload" with scenarios, test_tabs {
  play(() => {
    ann = shopper("ann", :nvda)
    tab = ann.open_tab("/reports/{filed(ann, listed_store("Quill"), :nvda, "easy easy - -")}")
    rate(tab, "product", "untried")
    rate(tab, "basket", "awkward")
    tab.type("Workaround for the basket (optional)", "Press B.")
    wait(2s)
    tab.reload()
    expect tab.is_checked(choice("product", "untried"))
    expect tab.value("Workaround for the basket (optional)") == "Press B."
  })
}

test "edits from two devices are both kept" with scenarios, test_tabs {
  play(() => {
    ann = shopper("ann", :nvda)
    id = filed(ann, listed_store("Quill"), :nvda, "easy easy - -")
    (laptop, phone) =
      (ann.open_tab("/reports/{id}"), ann.open_tab("/reports/{id}", browser: "phone"))
    rate(laptop, "search", "untried")
    rate(phone, "basket", "awkward")
    laptop.click("Save changes")
    phone.click("Save changes")
    expect phone.has_text(css("form"), "while you were editing")
    wait(1s)
    phone.click("Save changes")
    expect shown(ann, id).findings == rated(:nvda, "- easy awkward -").findings()
  })
}

// ## Any way of filling in either form

type Form = filing | correcting
type Interruption = reload | reopen

// A verdict is chosen for a step, and then something may be typed under it.
data Entry { step: Step, verdict: Verdict?, has_note: Bool, has_workaround: Bool }

// Opens a form whose search and product page are easy, with nothing else filled in.
fn open_form(author: TestClient, form: Form) -> BrowserTab {
  quill = listed_store("Quill")
  if form is :correcting {
    software = author.send(Server.account.me())?.software else panic("it's been recorded")
    return author.open_tab("/reports/{filed(author, quill, software, "easy easy - -")}")
  }

  tab = author.open_tab("/stores/{quill}/report")
  for step in ["search", "product"] { rate(tab, step, "easy") }
  tab
}

// Makes the entry on the page, and in what its author means to say of that step.
fn enter(tab: BrowserTab, entry: Entry, edit meant: Answer) {
  rate(tab, entry.step.name, entry.verdict?.name else "untried")
  meant.verdict = entry.verdict
  if entry.verdict is none { return }
  if entry.has_note {
    meant.note = "It's silent."
    tab.type("What happened at {entry.step.phrase}? (optional)", meant.note)
  }

  if entry.has_workaround {
    meant.workaround = "Press B."
    tab.type("Workaround for {entry.step.phrase} (optional)", meant.workaround)
  }
}

fn interrupted(author: TestClient, tab: BrowserTab, how: Interruption) -> BrowserTab {
  wait(2s)
  if how is :reload {
    tab.reload()
    return tab
  }

  address = tab.address()
  tab.close()
  author.open_tab(address)
}

test "a report is saved as it was filled in, however that was interrupted" (
  form: Form,
  earlier: [Entry; 4],
  interruption: Interruption,
  last: Entry,
) with scenarios, test_tabs {
  set_time_limit(2m)
  play(() => {
    ann = shopper("ann", :nvda)
    first_tab = open_form(ann, form)
    easy = Answer { verdict: :easy }
    var meant: List<Answer> = [easy, easy, Answer {}, Answer {}]
    for entry in earlier { enter(first_tab, entry, edit meant[Int(entry.step)]) }
    tab = interrupted(ann, first_tab, interruption)
    enter(tab, last, edit meant[Int(last.step)])

    tab.click(css("form .primary"))
    is_blank = meant.all(it => it.verdict is none)
    expect tab.is_visible("Rate at least one step as easy, awkward or impossible.") == is_blank
    if is_blank { return }

    expect tab.texts(css("h1")) == ["Quill"]
    saved = ann.send(Server.history.mine(none)).items[0].report.findings
    for step in Step.all {
      Answer { verdict, note, workaround } = meant[Int(step)]
      expect saved.at(step) == verdict.map(chosen => Finding { verdict: chosen, note, workaround })
    }
  })
}

test "a field holds up either form just while it's on the page" with scenarios, test_tabs {
  set_time_limit(2m)
  play(() => {
    ann = shopper("ann", :nvda)
    tab = open_form(ann, each(Form.filing, :correcting))
    step = Step.all[each(0..4)]
    field =
      each("What happened at {step.phrase}? (optional)", "Workaround for {step.phrase} (optional)")
    rate(tab, step.name, "awkward")
    tab.paste(field, "x".repeat(1_001))

    // The arrow keys pass through "Didn't try", so that alone mustn't lose the text.
    for verdict in ["untried", "awkward"] { rate(tab, step.name, verdict) }
    tab.click(css("form .primary"))
    expect tab.is_focused(field) and tab.value(field).size == 1_001

    rate(tab, step.name, "untried")
    tab.click(css("form .primary"))
    expect tab.texts(css("h1")) == ["Quill"]
    expect ann.send(Server.history.mine(none)).items[0].report.findings.at(step) is none
  })
}
