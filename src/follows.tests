import tasks
import test_tabs { css, open_tab }
import server/scenarios { TestClient, anonymous }
import ./helpers { follow, joined, listed_store, shopper, signed_in, take_off_list }
import ./main { play }
import ./profile

with scenarios, test_tabs

fn followed_with(client: TestClient, store_id: Str) -> Text {
  (client.send(Server.follows.on_store(store_id)) else []).map(it => it.name).join(" ")
}

test "a shopper follows a store with the screen reader that its page shows, and stops again" {
  play(() => {
    (ann, quill) = (shopper("ann", :nvda), listed_store("Quill Books"))
    tab = ann.open_tab("/stores/{quill}")
    tab.click("Follow Quill Books with NVDA")
    expect tab.is_focused("Stop following Quill Books with NVDA")
    expect tab.is_visible("You now follow Quill Books with NVDA. Any news will be under Following.")
    tab.visit("/stores/{quill}?using=voiceover_iphone")
    tab.click("Follow Quill Books with VoiceOver on iPhone")
    ann.send(Server.profile.set_software(:jaws))
    expect followed_with(ann, quill) == "nvda voiceover_iphone"

    tab.click("Stop following Quill Books with VoiceOver on iPhone")
    expect tab.is_focused("Follow Quill Books with VoiceOver on iPhone")
    expect tab.is_visible("You no longer follow Quill Books with VoiceOver on iPhone.")
    expect followed_with(ann, quill) == "nvda"
    expect followed_with(signed_in("admin"), quill) == ""
  })
}

test "following needs an account, a screen reader and a store that's on the list" {
  play(() => {
    (ann, cy, quill) = (shopper("ann", :nvda), shopper("cy", :nvda), listed_store("Quill"))
    expect open_tab("/stores/{quill}?using=nvda").count(css("main button")) == 0
    expect joined("bo").open_tab("/stores/{quill}").count(css("main button")) == 0
    expect follow(anonymous(), quill) fails e and e.kind is :signed_out
    expect ann.send(Server.follows.begin("nowhere", :nvda, :passable)) fails e
      and e.kind is :not_found

    follow(ann, quill)
    old_tab = cy.open_tab("/stores/{quill}")
    take_off_list(signed_in("admin"), quill)
    old_tab.click("Follow Quill with NVDA")
    expect old_tab.has_text(
      css("body"),
      "Quill has been taken off the list, so you can't follow it.",
    )
    expect followed_with(cy, quill) == ""
    expect cy.open_tab("/stores/{quill}").count(css("main button")) == 0

    follow(ann, quill)
    expect ann.open_tab("/stores/{quill}").is_visible("Stop following Quill with NVDA")
  })
}

test "a shopper can have 100 follows, even if the last few are sent at once" {
  play(() => {
    ann = joined("ann")
    ids = List.filled_by(12, i => listed_store("Store {i}"))
    for id in ids[..11] {
      for software in Software.all { follow(ann, id, software) }
    }

    replies = tasks.map_index(
      3,
      i => ann.post_call(Server.follows.begin(ids[11], Software.all[i], :too_early)),
    )
    expect replies.count(it => it.contains("You can only have 100 follows.")) == 2
    expect ann.send(Server.follows.on_store(ids[11]))?.size == 1

    // That stops nobody else, and isn't held against a follow that she has.
    follow(joined("bo"), ids[11])
    follow(ann, ids[0])
    ann.send(Server.follows.stop(ids[0], :nvda))
    follow(ann, ids[11], :orca)
  })
}

test "a follow of a store that's off the list counts toward the 100, until it's stopped" {
  play(() => {
    ann = joined("ann")
    ids = List.filled_by(13, i => listed_store("Store {i}"))
    for i in 0..100 { follow(ann, ids[i / 9], Software.all[i % 9]) }
    take_off_list(signed_in("admin"), ids[0])
    expect follow(ann, ids[12]) fails e
      and e.message == "You can only have 100 follows. Stop one under Following first."

    ann.open_tab("/following").click("Stop following Store 0 with NVDA")
    follow(ann, ids[12])
    expect followed_with(ann, ids[12]) == "nvda"
  })
}
