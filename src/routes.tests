// What happens between people, and when the network or the server lets them down.
import tasks
import test_tabs { css }
import server/scenarios { anonymous, kill, start, wait }
import ./account { signed_in }
import ./main { play }
import ./profile { shopper }
import ./reports { filed, rate }
import ./stores { listed_store, take_off_list }

with scenarios, test_tabs

test "a report is filed once, whatever the network does" {
  play(() => {
    ann = shopper("ann", :nvda)
    tab = ann.open_tab("/stores/{listed_store("Quill")}/report")
    rate(tab, "search", "easy")
    tab.set_network(each(:lost_request(1), :lost_reply(1), :repeat(5s)))
    tab.click("File report")
    wait(45s)
    expect ann.send(Server.history.mine(none)).items.size == 1
    expect tab.texts(css("h1")) == ["Quill"]
  })
}

test "reports that are filed at once are all kept, and the one that's listed first decides" {
  play(() => {
    simulate(only: [], () => {
      (quill, verdicts) = (listed_store("Quill"), ["easy", "awkward", "impossible"])
      shoppers = ["ann", "bo", "cy"].map(name => shopper(name, :nvda))
      _ = tasks.map_index(3, i => filed(shoppers[i], quill, :nvda, "- - - {verdicts[i]}"))
      listed = anonymous().send(Server.history.of_store(quill, none)).items
      told = anonymous().send(Server.guide.store(quill, :nvda))
      expect listed.size == 3
      expect told.forecast?.verdicts.payment == listed[0].report.findings.payment?.verdict
    })
  })
}

test "reports outlast a crash, and one that's filed afterward is the latest" {
  play(() => {
    (ann, quill) = (shopper("ann", :nvda), listed_store("Quill"))
    _ = filed(ann, quill, :nvda, "easy easy easy easy")
    kill()
    start([])
    _ = filed(ann, quill, :nvda, "- - impossible -")
    expect ann.open_tab("/").texts(css(".stop-verdict")) == ["Easy", "Easy", "Impossible", "Easy"]
  })
}

test "a shopper is told if the store left the list while they were writing" {
  play(() => {
    (ann, quill) = (shopper("ann", :nvda), listed_store("Quill"))
    tab = ann.open_tab("/stores/{quill}/report")
    rate(tab, "search", "easy")
    take_off_list(signed_in("admin"), quill)
    tab.click("File report")
    expect tab.has_text(css("body"), "Quill has been taken off the list")
    expect ann.send(Server.history.mine(none)).items.is_empty()
  })
}
