import tasks
import test_tabs { css }
import server/scenarios { TestClient }
import ./helpers { invited, joined, listed_store, signed_in, suggested }
import ./main { play }
import ./stores

fn outcomes(shopper: TestClient) -> List<Outcome?> {
  shopper.send(Server.suggestions.mine()).map(it => it.outcome)
}

test "two shoppers suggest one store, and it's added once, by a moderator alone" with scenarios {
  play(() => {
    (admin, ann, bo) = (signed_in("admin"), joined("ann"), joined("bo"))
    ids = [suggested(ann, "Quill"), suggested(bo, "Quill")]
    expect ann.send(Server.suggestions.accept(ids[0])) fails e and e.kind is :forbidden
    expect ann.send(Server.suggestions.decline(ids[1], "No.")) fails e and e.kind is :forbidden

    for id in ids { admin.send(Server.suggestions.accept(id)) }
    expect admin.send(Server.stores.all()) is [only]
      and outcomes(ann) == [some(Outcome.added(only.id))]
      and outcomes(bo) == outcomes(ann)
  })
}

test "a shopper can't suggest a listed store, the same one twice, or an eleventh" with scenarios {
  play(() => {
    (ann, _) = (joined("ann"), listed_store("Quill"))
    expect suggested(ann, "Quill") fails e and e.message == "Quill already has that name."
    first = suggested(ann, "Shop 1")
    expect suggested(ann, "Shop 1") fails e
      and e.message == "You've already suggested that website."

    for number in 2..=10 { _ = suggested(ann, "Shop {number}") }
    expect suggested(ann, "Shop 11") fails e and e.message.starts_with("You have 10 suggestions")
    signed_in("admin").send(Server.suggestions.decline(first, "It has closed."))
    _ = suggested(ann, "Shop 11")
  })
}

test "of two moderators who answer at once, one decides and the other is told" with scenarios {
  play(() => {
    simulate(only: [], () => {
      (admin, mo, ann) = (signed_in("admin"), invited("mo", :moderator).0, joined("ann"))
      id = suggested(ann, "Quill")
      replies = tasks.map_index(2, i => {
        if i == 0 {
          admin.post_call(Server.suggestions.accept(id))
        } else {
          mo.post_call(Server.suggestions.decline(id, "No."))
        }
      })

      was_added = outcomes(ann) is [some(:added(_))]
      expect replies.map(it => it.contains("already been answered")) == [not was_added, was_added]
      expect admin.send(Server.stores.all()).is_empty() != was_added
    })
  })
}

test "a shopper suggests stores, and reads what became of each" with scenarios, test_tabs {
  play(() => {
    ann = joined("ann")
    _ = (suggested(ann, "Quill"), suggested(ann, "Fern"), suggested(joined("bo"), "Paws"))
    tab = ann.open_tab("/suggest")
    tab.type("Store name", "Volt")
    tab.type("Website", "volt.example")
    tab.click("Send suggestion")
    expect tab.value("Store name") == ""

    office = signed_in("admin").open_tab("/manage")
    expect office.texts(css("h3")) == ["Quill", "Fern", "Paws", "Volt"]
    expect office.is_visible("Books and music, at paws.example. Suggested by someone called bo.")
    office.click("Add Quill at quill.example, from someone called ann (ann@example.com)")
    office.type("Reason to decline Fern", "It has closed.")
    office.click("Decline Fern at fern.example, from someone called ann (ann@example.com)")
    expect office.is_visible("Suggestions: 2 waiting")

    tab.reload()
    expect tab.texts(css(".list li")) == [
      "Volt is waiting for a moderator.",
      "Fern wasn't added. The moderator said: It has closed.",
      "Quill was added.",
    ]
    tab.click("Quill")
    expect tab.texts(css("h1")) == ["Quill"]
  })
}
