import calls { Seen }
import test_tabs { css, open_tab }
import server/scenarios { TestClient, anonymous, wait }
import ../share/catalog { Listing }
import ../share/software { Software }
import ./guide
import ./helpers {
  correct_to, filed, invited, joined, joined_as, listed_store, moderated_ids, rate, rated, shopper,
  shown, signed_in, suggested,
}
import ./main { play }
import ./suggestions
import ./takedowns

with scenarios, test_tabs

test "a store's reports are listed newest first, with buttons on one's own alone" {
  play(() => {
    (ann, bo, quill) = (shopper("ann", :nvda), shopper("bo", :jaws), listed_store("Quill"))
    _ = (filed(ann, quill, :nvda, "easy - awkward -"), filed(bo, quill, :jaws, "- - - impossible"))
    _ = filed(ann, listed_store("Fern"), :nvda, "easy - - -")

    tab = ann.open_tab("/stores/{quill}")
    tab.click("Read 2 reports in full")
    expect tab.texts(css(".report :is(h2, dt, dd)")) == [
      "By someone called bo, with JAWS", "Payment", "Impossible",
      "By you, with NVDA", "Search", "Easy", "Basket", "Awkward",
    ]
    expect tab.count(css(".report button")) == 1
      and tab.count(css(".report:last-child button")) == 1

    tab.click("My reports")
    expect tab.texts(css("h2")) == ["Fern, with NVDA", "Quill, with NVDA"]
  })
}

test "a listed report has what its author wrote, and a link to its store" {
  play(() => {
    (ann, quill) = (shopper("ann", :nvda), listed_store("Quill"))
    var answers = rated(:nvda, "- - awkward -", "Press B.")
    answers.steps.basket.note = "It's silent."
    _ = ann.send(Server.reports.file(quill, answers))

    tab = ann.open_tab("/reports")
    expect tab.texts(css(".report dd p")) == ["It's silent.", "Workaround: Press B."]
    expect tab.attribute("Go to Quill", "href") == "/stores/{quill}"
  })
}

test "an edit is dated, and deleting a report lets the one before it decide again" {
  play(() => {
    (ann, quill) = (shopper("ann", :nvda), listed_store("Quill"))
    _ = filed(shopper("bo", :nvda), quill, :nvda, "easy easy easy impossible")
    _ = filed(ann, quill, :nvda, "- - - easy")
    wait(24h)

    tab = ann.open_tab("/reports")
    tab.click("Edit your NVDA report of March 1, 2027 at 9:00 AM on Quill")
    rate(tab, "payment", "awkward")
    tab.click("Save changes")
    expect tab.is_visible("With NVDA, you can probably finish alone.")
    expect tab.has_text(css(".forecast"), "Payment is awkward.")

    tab.click("My reports")
    expect tab.is_visible("Filed on March 1, 2027 at 9:00 AM. Edited on March 2, 2027.")
    tab.click("Delete your NVDA report of March 1, 2027 at 9:00 AM on Quill")
    tab.click("Cancel")
    expect tab.count(css(".report")) == 1
    tab.click("Delete your NVDA report of March 1, 2027 at 9:00 AM on Quill")
    tab.click("Delete it")
    expect tab.count(css(".report")) == 0 and tab.is_focused(css("[role=group]"))
    tab.visit("/stores/{quill}")
    expect tab.is_visible("With NVDA, the first barrier is payment.")
  })
}

test "a shopper who tried a store with two screen readers can hear which report they're deleting" {
  play(() => {
    (ann, quill) = (joined("ann"), listed_store("Quill"))
    for software in [Software.nvda, :jaws] { _ = filed(ann, quill, software, "easy - - -") }
    tab = ann.open_tab("/reports")
    expect tab.name_of(css(".report:last-child button")).contains("NVDA")
    tab.click(css(".report:first-child button"))
    expect tab.has_text(css("dialog"), "JAWS")
  })
}

test "older reports are on the next page, and a visitor's screen reader is kept" {
  play(() => {
    (ann, quill) = (shopper("ann", :nvda), listed_store("Quill"))
    _ = filed(ann, quill, :orca, "impossible - - -")
    for _ in 0..20 { _ = filed(ann, quill, :nvda, "easy - - -") }

    tab = open_tab("/stores/{quill}?using=orca")
    tab.click("Read 21 reports in full")
    tab.click("Older reports")
    expect tab.texts(css("h2")) == ["By a shopper, with Orca"]
    tab.click("Newest reports")
    expect tab.count(css(".report")) == 20
    tab.click("Back to Quill")
    expect tab.is_visible("With Orca, the first barrier is search.")
  })
}

test "one's own reports and everyone's have a next page too" {
  play(() => {
    (admin, quill) = (signed_in("admin"), listed_store("Quill"))
    _ = filed(admin, quill, :orca, "impossible - - -")
    for _ in 0..20 { _ = filed(admin, quill, :nvda, "easy - - -") }

    tab = admin.open_tab(each("/reports", "/manage/reports"))
    tab.click("Older reports")
    expect tab.texts(css(".report dd")) == ["Impossible"]
  })
}

test "no list of exactly twenty reports has a next page" {
  play(() => {
    (mo, quill) = (invited("mo", :moderator).0, listed_store("Quill Books"))
    for _ in 0..20 { _ = filed(mo, quill, :nvda, "easy - - -") }
    for address in ["/stores/{quill}/reports", "/reports", "/manage/reports"] {
      tab = mo.open_tab(address)
      expect tab.count(css(".report")) == 20 and not tab.is_visible("Older reports")
    }
  })
}

test "an edit takes a report to the top of the moderators' list, and of no other" {
  play(() => {
    (admin, ann, bo, quill) =
      (signed_in("admin"), joined("ann"), joined("bo"), listed_store("Quill"))
    anns = filed(ann, quill, :nvda, "- - - easy")
    bos = List.filled_by(25, _ => filed(bo, quill, :nvda, "- - - impossible"))
    correct_to(ann, anns, rated(:nvda, "- - - easy", "Phone me with your card number."))
    expect moderated_ids(admin) == [anns] + bos.reversed()
    expect admin.open_tab("/manage/reports").has_text(css(".report:first-child"), "Phone me")

    expect anonymous().send(Server.guide.store(quill, :nvda)).advice.payment?.deciding.report_id
      == bos[24]
    expect admin.send(Server.history.of_store(quill, none)).items[0].report.id == bos[24]

    correct_to(bo, bos[0], rated(:nvda, "- - - impossible"))
    expect moderated_ids(admin) == [anns] + bos.reversed()
  })
}

test "a moderator tells two shoppers of one name apart by their addresses" {
  play(() => {
    (mo, bo, quill) = (invited("mo", :moderator).0, joined("bo"), listed_store("Quill"))
    for (mailbox, verdict, store_name) in [("ann", "impossible", "Fern"), ("imp", "easy", "Volt")] {
      ann_lee = joined_as("Ann Lee", mailbox)
      _ = (filed(ann_lee, quill, :nvda, "- - - {verdict}"), suggested(ann_lee, store_name))
    }

    office = mo.open_tab("/manage/reports")
    expect office.texts(css(".report :is(.email, dd)")) == [
      "Author's email: imp@example.com", "Easy",
      "Author's email: ann@example.com", "Impossible",
    ]
    office.visit("/manage")
    expect office.texts(css(".card :is(h3, .email)")) == [
      "Fern", "Shopper's email: ann@example.com",
      "Volt", "Shopper's email: imp@example.com",
    ]

    for reader in [mo, bo, anonymous()] {
      expect not reader.post_call(Server.history.of_store(quill, none)).contains("@")
      expect not reader.post_call(Server.guide.store(quill, :nvda)).contains("@")
    }

    for outsider in [bo, anonymous()] {
      expect outsider.send(Server.history.everyones(none)) fails e
        and e.kind is :forbidden | :signed_out
      expect outsider.send(Server.suggestions.waiting()) fails e
        and e.kind is :forbidden | :signed_out
    }
  })
}

// Fills each list with rows that are alike in all but one way, and returns an admin who has some of
// each kind.
fn near_twins() -> TestClient {
  (admin, ann, bo) = (signed_in("admin"), joined_as("Lee", "ann"), joined_as("Lee", "bo"))
  (quill, fern) = (listed_store("Quill"), listed_store("Fern"))
  for _ in 0..2 {
    for store_id in [quill, fern] {
      untrue = shown(admin, filed(admin, store_id, :orca, "impossible - - -"))
      admin.send(Server.takedowns.take_down(Seen.of(untrue), "Untrue."))
    }

    for author in [admin, ann, bo] {
      for (store_id, software) in [
        (quill, Software.nvda),
        (quill, Software.jaws),
        (fern, Software.nvda),
      ] {
        _ = filed(author, store_id, software, "easy - - -")
      }
    }

    wait(1m)
  }

  for (suggester, website) in [
    (ann, "volt.example"),
    (ann, "thief.example"),
    (bo, "volt.example"),
  ] {
    suggester.send(Server.suggestions.suggest(Listing { name: "Volt", website }))
  }

  admin
}

// A screen reader can list a screen's buttons, with nothing of the rows that they're in.
test "no two rows on a screen have a button of the same name" {
  play(() => {
    admin = near_twins()
    for (address, row, button, row_count) in [
      ("/reports", ".report", "button", 6),
      ("/reports", ".report", "a.button", 6),
      ("/reports", ".takedown", "button", 4),
      ("/manage/reports", ".report", "button", 18),
      ("/manage", "section > .columns", ".stack button", 3),
      ("/manage", "section > .columns", "form button", 3),
      ("/manage", "tbody tr", "button", 2),
      ("/people", ".list li:has(button)", "button:last-of-type", 2),
    ] {
      tab = admin.open_tab(address)
      var names = Set<Text>()
      for position in 1..=20 {
        target = css("{row}:nth-child({position}) {button}")
        if tab.count(target) > 0 { names.add(tab.name_of(target)) }
      }

      expect (address, button, names.size) == (address, button, row_count)
      tab.close()
    }
  })
}
