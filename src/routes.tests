// What happens between people, and when the network or the server lets them down.
import calls { Edit, Seen }
import tasks
import test_tabs { css }
import server/scenarios { anonymous, kill, power_loss, set_disk_fault, start, wait }
import ./helpers {
  filed, invited, joined, listed_store, listing_for, rate, rated, shopper, shown, signed_in,
  take_off_list,
}
import ./main { play }

with scenarios, test_tabs

test "a report is filed once, whatever the network does" {
  play(() => {
    ann = shopper("ann", :nvda)
    tab = ann.open_tab("/stores/{listed_store("Quill")}/report")
    rate(tab, "search", "easy")
    tab.set_network(each(:lost_request(1), :lost_reply(1), :repeat(5s)))
    tab.click("File report")
    wait(45s)
    expect ann.send(Server.history.mine(none)).items.size == 1
    expect tab.texts(css("h1")) == ["Quill"]
  })
}

test "reports that are filed at once are all kept, and the one that's listed first decides" {
  play(() => {
    simulate(only: [], () => {
      (quill, verdicts) = (listed_store("Quill"), ["easy", "awkward", "impossible"])
      shoppers = ["ann", "bo", "cy"].map(name => shopper(name, :nvda))
      _ = tasks.map_index(3, i => filed(shoppers[i], quill, :nvda, "- - - {verdicts[i]}"))
      listed = anonymous().send(Server.history.of_store(quill, none)).items
      told = anonymous().send(Server.guide.store(quill, :nvda))
      expect listed.size == 3
      expect told.forecast?.verdicts.payment == listed[0].report.findings.payment?.verdict
    })
  })
}

test "of a correction and a take-down that are sent at once, just one is saved" {
  play(() => {
    simulate(only: [], () => {
      (admin, ann) = (signed_in("admin"), joined("ann"))
      id = filed(ann, admin.send(Server.stores.add(listing_for("Quill"))), :nvda, "easy - - -")
      taking_down = Server.takedowns.take_down(Seen.of(shown(ann, id)), "Untrue.")
      correcting = Server.reports.correct(
        id,
        Edit.of(rated(:nvda, "easy - - -"), rated(:nvda, "awkward - - -")),
      )
      replies = tasks.map_index(2, i => if i == 0 {
        admin.post_call(taking_down)
      } else {
        ann.post_call(correcting)
      })

      // A moderator never takes down words that they haven't read, and a correction never brings a
      // report back.
      was_taken_down = ann.send(Server.takedowns.mine()).size == 1
      expect replies[0].contains("changed_elsewhere") == not was_taken_down
      expect replies[1].contains("deleted or taken down") == was_taken_down
      left = ann.send(Server.history.mine(none)).items.map(it => it.report.findings.search?.verdict)
      expect if was_taken_down { left.is_empty() } else { left is [some(:awkward)] }
    })
  })
}

test "if two moderators take down all of someone's reports at once, each is counted once" {
  play(() => {
    simulate(only: [], () => {
      (admin, (mo, _), (imp, imp_id)) =
        (signed_in("admin"), invited("mo", :moderator), invited("imp"))
      (moderators, quill) = ([admin, mo], listed_store("Quill"))
      for _ in 0..2 { _ = filed(imp, quill, :nvda, "easy - - -") }
      counts = tasks.map_index(3, i => {
        if i < 2 {
          return moderators[i].send(Server.takedowns.take_down_all(imp_id, "Untrue."))
        }

        _ = filed(imp, quill, :jaws, "easy - - -")
        0
      })

      // Only the new one can be left, if it came last.
      left = imp.send(Server.history.mine(none)).items.map(it => it.report.software)
      expect left is [] | [:jaws]
      expect counts.sum() == 3 - left.size
      expect imp.send(Server.takedowns.mine()).size == counts.sum()
    })
  })
}

test "if the disk fails as all of someone's reports are taken down, all go or none does" {
  play(() => {
    (admin, (imp, imp_id), quill) = (signed_in("admin"), invited("imp"), listed_store("Quill"))
    for _ in 0..3 { _ = filed(imp, quill, :nvda, "easy - - -") }
    set_disk_fault(:error_after(each(0..4)), optional: true)
    reply = admin.post_call(Server.takedowns.take_down_all(imp_id, "Untrue."))
    power_loss()
    set_disk_fault(:ok)
    start([])

    counts =
      (imp.send(Server.history.mine(none)).items.size, imp.send(Server.takedowns.mine()).size)
    expect counts == (0, 3) or (counts == (3, 0) and reply.status() != 200)
  })
}

test "a store that's added three times at once is listed once" {
  play(() => {
    simulate(only: [], () => {
      admin = signed_in("admin")
      spellings = ["Quill", "QUILL", "quill"]
      replies =
        tasks.map_index(3, i => admin.post_call(Server.stores.add(listing_for(spellings[i]))))
      expect replies.count(it => it.contains("already has that name")) == 2
      expect admin.send(Server.stores.all()).size == 1
    })
  })
}

test "reports outlast a crash, and one that's filed afterward is the latest" {
  play(() => {
    (ann, quill) = (shopper("ann", :nvda), listed_store("Quill"))
    _ = filed(ann, quill, :nvda, "easy easy easy easy")
    kill()
    start([])
    _ = filed(ann, quill, :nvda, "- - impossible -")
    expect ann.open_tab("/").texts(css(".stop-verdict")) == ["Easy", "Easy", "Impossible", "Easy"]
  })
}

test "a shopper is told if the store left the list while they were writing" {
  play(() => {
    (ann, quill) = (shopper("ann", :nvda), listed_store("Quill"))
    tab = ann.open_tab("/stores/{quill}/report")
    rate(tab, "search", "easy")
    take_off_list(signed_in("admin"), quill)
    tab.click("File report")
    expect tab.has_text(css("body"), "Quill has been taken off the list")
    expect ann.send(Server.history.mine(none)).items.is_empty()
  })
}
