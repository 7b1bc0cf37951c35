import test_tabs { css }
import server/scenarios { becomes_true, kill, start }
import ./helpers {
  correct_to, filed, id_of, invited, joined, joined_as, listed_store, rated, shopper, shown,
  signed_in, take_off_list,
}
import ./history
import ./main { play }
import ./people
import ./roles { Role }

with scenarios, test_tabs

test "a report that's taken down stops counting, and only its author is told why" {
  play(() => {
    (ann, bo, quill) = (shopper("ann", :nvda), joined("bo"), listed_store("Quill"))
    _ = (
      filed(ann, quill, :nvda, "easy easy easy impossible"),
      filed(bo, quill, :nvda, "- - - easy"),
    )

    office = invited("mo", :moderator).0.open_tab("/manage")
    office.click("Read the latest reports")
    expect office.texts(css("h2"))
      == ["Quill by someone called bo, with NVDA", "Quill by someone called ann, with NVDA"]
    office.click(
      "Take down the NVDA report of March 1, 2027 at 9:00 AM on Quill by someone called bo (bo@example.com)"
    )
    office.type(css("dialog textarea"), "On second thoughts, no.")
    office.click("Cancel")
    expect office.count(css(".report")) == 2 and office.count(css("dialog")) == 0

    office.click(
      "Take down the NVDA report of March 1, 2027 at 9:00 AM on Quill by someone called bo (bo@example.com)"
    )
    office.type(css("dialog textarea"), "It's an advert.")
    office.click("Take it down")
    expect office.texts(css("h2")) == ["Quill by someone called ann, with NVDA"]
    expect ann.open_tab("/").is_visible("With NVDA, the first barrier is payment.")
    expect ann.send(Server.takedowns.mine()).is_empty()

    tab = bo.open_tab("/reports")
    expect tab.texts(css(".takedown p")) == [
      "A moderator took down your report of March 1, 2027 at 9:00 AM on Quill, and said: It's an advert.",
    ]
    tab.click("Dismiss the notice about your report of March 1, 2027 at 9:00 AM on Quill")
    expect tab.count(css(".takedown")) == 0
  })
}

test "an author is told of each report that's taken down, and dismisses one notice at a time" {
  play(() => {
    (admin, ann) = (signed_in("admin"), joined("ann"))
    for name in ["Quill", "Fern"] {
      report = shown(ann, filed(ann, listed_store(name), :nvda, "easy - - -"))
      admin.send(Server.takedowns.take_down(Seen.of(report), "{name} has no search."))
    }

    tab = ann.open_tab("/reports")
    expect tab.count(css(".takedown")) == 2
    tab.click("Dismiss the notice about your report of March 1, 2027 at 9:00 AM on Quill")
    expect tab.texts(css(".takedown p")) is [only]
      and only.ends_with("on Fern, and said: Fern has no search.")
  })
}

test "a shopper can't take a report down, and nor can a moderator who hasn't read its correction" {
  play(() => {
    (ann, bo, quill) = (joined("ann"), joined("bo"), listed_store("Quill"))
    id = filed(ann, quill, :nvda, "easy - - -")
    taking_down = Server.takedowns.take_down(Seen.of(shown(ann, id)), "Untrue.")
    expect bo.open_tab("/stores/{quill}/reports").count(css(".report button")) == 0
    expect bo.send(taking_down) fails e and e.kind is :forbidden

    correct_to(ann, id, rated(:nvda, "awkward - - -"))
    expect signed_in("admin").send(taking_down) fails e and e.code == "changed_elsewhere"
  })
}

test "either dialog starts at the reason, refuses a blank one, and is left by Escape" {
  play(() => {
    bo = joined("bo")
    _ = filed(bo, listed_store("Quill"), :nvda, "easy - - -")
    (address, words, confirmation) = each(
      ("/manage/reports", "Take down", "Take it down"),
      ("/people", "Take down all reports", "Take them down"),
    )
    office = invited("mo", :moderator).0.open_tab(address)
    (opener, reason) = (css("button", text: words), css("dialog textarea"))
    office.click(opener)
    expect office.is_focused(reason)
    office.type(reason, "   ")
    office.click(confirmation)
    expect office.has_text(css("dialog"), "Give a reason, in up to 500 characters.")
    expect office.is_focused(reason)

    office.press("escape")
    expect office.count(css("dialog")) == 0 and office.is_focused(opener)
    expect bo.send(Server.history.mine(none)).items.size == 1
    expect bo.send(Server.takedowns.mine()).is_empty()
  })
}

// ## All of one person's reports

test "a moderator takes down all of a vandal's reports at once, for one reason" {
  play(() => {
    (ann, imp) = (shopper("ann", :nvda), joined_as("Ann Lee", "imp"))
    (mo, quill, fern) = (invited("mo", :moderator).0, listed_store("Quill"), listed_store("Fern"))
    anns = shown(ann, filed(ann, quill, :nvda, "easy easy easy impossible"))
    _ = (filed(imp, quill, :nvda, "- - - easy"), filed(imp, quill, :jaws, "easy - - -"))
    _ = filed(imp, fern, :nvda, "easy - - -")
    take_off_list(mo, fern)
    expect ann.open_tab("/").is_visible("With NVDA, you can probably finish alone.")

    office = mo.open_tab("/people")
    office.click("Take down all reports by imp@example.com")
    expect office.name_of(css("dialog"))
      == "Take down the 3 reports by someone called Ann Lee (imp@example.com)"
    office.type(css("dialog textarea"), "On second thoughts, no.")
    office.click("Cancel")
    expect imp.send(Server.history.mine(none)).items.size == 3 and office.count(css("dialog")) == 0

    office.click("Take down all reports by imp@example.com")
    office.type(css("dialog textarea"), "These are false.")
    office.click("Take them down")
    expect office.is_visible("You took down 3 reports by imp@example.com.")
    expect not office.is_visible("Take down all reports by imp@example.com")
    expect office.is_focused(css(".list li:nth-child(3)"))
      and office.has_text(css(".list li:nth-child(3)"), "imp@")

    if each(false, true) {
      kill()
      start([])
    }

    expect ann.open_tab("/").is_visible("With NVDA, the first barrier is payment.")
    expect shown(ann, anns.id) == anns
    tab = signed_in("imp").open_tab("/reports")
    expect tab.count(css(".report")) == 0
    expect tab.texts(css(".takedown p")) == ["Quill", "Quill", "Fern"].map(name => {
      "A moderator took down your report of March 1, 2027 at 9:00 AM on {name}, and said: These are false."
    })
  })
}

test "that's offered for just those who have reports and whom the reader may disable" {
  play(() => {
    (own_role, their_role) = (each(Role.moderator, :admin), Role.all[each(0..3)])
    ((mo, _), (imp, imp_id), _) =
      (invited("mo", own_role), invited("imp", their_role), invited("quiet"))
    quill = listed_store("Quill")
    _ = (filed(mo, quill, :nvda, "easy - - -"), filed(imp, quill, :nvda, "easy - - -"))
    if each(false, true) {
      signed_in("admin").send(Server.people.set_disabled(imp_id, true))
    }

    office = mo.open_tab("/people")
    offered = ["admin", "mo", "imp", "quiet"].filter(
      name => office.is_visible("Take down all reports by {name}@example.com")
    )
    was_accepted = mo.post_call(Server.takedowns.take_down_all(imp_id, "Untrue.")).status() == 200
    may_disable = mo.post_call(Server.people.set_disabled(imp_id, true)).status() == 200
    expect was_accepted == may_disable
    expect offered.join(" ") == if may_disable { "imp" } else { "" }
  })
}

test "it's refused without a reason, to a shopper, and to a moderator for an admin or themselves" {
  play(() => {
    (admin, (mo, mo_id), (ann, ann_id)) =
      (signed_in("admin"), invited("mo", :moderator), invited("ann"))
    (everyone, quill) = ([admin, mo, ann], listed_store("Quill"))
    for author in everyone { _ = filed(author, quill, :nvda, "easy - - -") }
    before = admin.send(Server.history.everyones(none))

    office = mo.open_tab("/people")
    office.click("Take down all reports by ann@example.com")
    office.type(css("dialog textarea"), "  ")
    office.click("Take them down")
    expect office.is_visible("Give a reason, in up to 500 characters.")
    for reason in ["", " "] {
      body = "\{\"id\":\"{ann_id}\",\"reason\":\"{reason}\"}"
      expect mo.post("/_calls/takedowns/take_down_all", body).contains("Give a reason")
    }

    for (asker, id) in [
      (joined("bo"), ann_id),
      (ann, ann_id),
      (mo, id_of(mo, "admin")),
      (mo, mo_id),
      (admin, id_of(mo, "admin")),
    ] {
      expect asker.send(Server.takedowns.take_down_all(id, "Untrue.")) fails e
        and e.kind is :forbidden
    }

    expect mo.send(Server.takedowns.take_down_all("nobody", "Untrue.")) fails e
      and e.kind is :not_found
    expect admin.send(Server.history.everyones(none)) == before
    expect everyone.all(it => it.send(Server.takedowns.mine()).is_empty())
  })
}

test "a report that was filed while the moderator typed goes too, and is counted just once" {
  play(() => {
    (imp, quill) = (joined("imp"), listed_store("Quill"))
    _ = filed(imp, quill, :nvda, "easy - - -")
    office = signed_in("admin").open_tab("/people")
    office.click("Take down all reports by imp@example.com")
    expect office.has_text(css("dialog h2"), "Take down the 1 report by")
    office.type(css("dialog textarea"), "These are false.")
    _ = filed(imp, quill, :nvda, "- easy - -")

    office.set_network(each(:ok, :lost_reply(1)))
    office.click("Take them down")
    expect becomes_true(45s, () => office.is_visible("You took down 2 reports by imp@example.com."))
    expect imp.send(Server.history.mine(none)).items.is_empty()
  })
}
