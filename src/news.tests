import calls { Seen }
import test_tabs { BrowserTab, css }
import server/scenarios { kill, start, wait }
import ../share/findings { Remark }
import ../share/software { Software }
import ./follows
import ./helpers {
  correct_to, delete_by_page, filed, follow, invited, joined, listed_store, news_of, rate, rated,
  shown, signed_in, take_off_list,
}
import ./main { play }
import ./profile
import ./reports
import ./stores
import ./takedowns
import ./town { Town, bos_workaround, passable_by_ann, town_with_workaround }

with scenarios, test_tabs

fn cards(tab: BrowserTab) -> List<Text> { tab.texts(css(".follow :is(h2, p)")) }

test "only a change in the answer for my screen reader is news, and it lasts until I've got it" {
  play(() => {
    Town { ann, cy, quill, .. } = Town()
    _ = (filed(cy, quill, :jaws, "easy easy easy easy"), filed(cy, quill, :nvda, "- - awkward -"))
    tab = ann.open_tab("/")
    expect not tab.has_text(css("main"), "news")
    tab.click("Following")
    expect cards(tab) == [
      "Quill Books with NVDA",
      "With NVDA, the first barrier is payment. You can expect to get through search, the product page and the basket. The basket is awkward. Payment is impossible.",
    ]
    expect tab.texts(css(".follow button")) == ["Stop following"]

    _ = filed(cy, quill, :nvda, "- - - easy")
    if each(false, true) {
      kill()
      start([])
    }

    tab.click("Stores")
    tab.click("1 follow has news")
    expect cards(tab) == [
      "News: Quill Books with NVDA",
      "With NVDA, you can probably finish alone. The basket is awkward.",
      "Before, the first barrier was payment.",
    ]
    tab.click("Got it: Quill Books with NVDA")
    expect tab.is_focused("Your follows, with news first")
    expect cards(tab).size == 2 and news_of(ann) == []
  })
}

test "a change that's undone before I'm told is no news" {
  play(() => {
    (Town { ann, quill, .. }, (imp, imp_id)) = (Town(), invited("imp"))
    _ = filed(imp, quill, :nvda, "- - - easy")
    (tab, is_told) = (ann.open_tab("/following"), each(false, true))
    if is_told { tab.click("Got it: Quill Books with NVDA") }
    _ = signed_in("admin").send(Server.takedowns.take_down_all(imp_id, "Untrue."))
    expect news_of(ann) == if is_told { [(:passable, :barrier(:payment))] } else { [] }
  })
}

test "I'm told the answer that was on my screen, even if there's a newer one" {
  play(() => {
    Town { ann, bo, cy, quill, .. } = Town()
    _ = filed(cy, quill, :nvda, "- - - easy")
    (anns, bos) = (ann.open_tab("/following"), bo.open_tab("/stores/{quill}?using=nvda"))
    _ = filed(cy, quill, :nvda, "- - impossible -")
    anns.click("Got it: Quill Books with NVDA")
    expect anns.is_focused("Your follows, with news first")
    expect cards(anns) == [
      "News: Quill Books with NVDA",
      "With NVDA, the first barrier is the basket. You can expect to get through search and the product page. The basket is impossible.",
      "Before, you could probably finish alone.",
    ]

    bos.click("Follow Quill Books with NVDA")
    expect news_of(bo) == [(:passable, :barrier(:basket))]
  })
}

test "what my own report changes for its screen reader is news to others, and not to me" {
  play(() => {
    Town { ann, cy, quill, .. } = Town()
    old_tab = cy.open_tab("/stores/{quill}")
    follow(cy, quill)
    follow(ann, quill, :voiceover_iphone)
    ann.send(Server.profile.set_software(:jaws))
    expect ann.send(Server.follows.mine()).map(it => it.entry.answer)
      == [:barrier(:payment), :too_early]

    id = filed(ann, quill, :nvda, "- - - easy")
    old_tab.click("Follow Quill Books with NVDA")
    expect cy.send(Server.follows.mine()).size == 1
    expect news_of(ann) == [] and news_of(cy) == [(:barrier(:payment), :passable)]

    // This edit changes both of her answers, and she's shown just the iPhone's.
    correct_to(ann, id, rated(:voiceover_iphone, "impossible - - -"))
    expect ann.send(Server.follows.mine()).map(it => it.entry.answer)
      == [:barrier(:payment), :barrier(:search)]
    expect news_of(ann) == [(:passable, :barrier(:payment))]
    ann.send(Server.reports.delete(Seen.of(shown(ann, id))))
    expect news_of(ann) == [(:passable, :barrier(:payment)), (:barrier(:search), :too_early)]
  })
}

test "what my deletion changes is news to me" {
  play(() => {
    tab = delete_by_page(passable_by_ann().0.ann)
    tab.click("Stores")
    tab.click("1 follow has news")
    expect cards(tab) == [
      "News: Quill Books with NVDA",
      "With NVDA, the first barrier is payment. You can expect to get through search, the product page and the basket. Payment is impossible.",
      "Before, you could probably finish alone.",
    ]
  })
}

test "my edit tells me just the answer for the screen reader that the report now names" {
  play(() => {
    (Town { ann, quill, .. }, id) = passable_by_ann()
    follow(ann, quill, :jaws)
    tab = ann.open_tab("/reports/{id}")
    if each(true, false) {
      tab.type("The screen reader you used", "JAWS")
      tab.click("Save changes")
      expect tab.is_visible("With JAWS, you can probably finish alone.")
      expect news_of(ann) == [(:passable, :barrier(:payment))]
      tab.click("Following")
      expect tab.texts(css(".follow :is(h2, strong)")) == [
        "News: Quill Books with NVDA",
        "With NVDA, the first barrier is payment.",
        "Quill Books with JAWS",
        "With JAWS, you can probably finish alone.",
      ]
    } else {
      rate(tab, "payment", "impossible")
      tab.click("Save changes")
      expect tab.is_visible("With NVDA, the first barrier is payment.") and news_of(ann) == []
    }
  })
}

test "saving a report tells me of a follow only if the form then goes to its page" {
  set_time_limit(2m)
  play(() => {
    (Town { ann, quill, .. }, id) = passable_by_ann()
    follow(ann, quill, :jaws)
    (is_new, used) = (each(true, false), each(Software.nvda, Software.jaws))
    tab = ann.open_tab(if is_new { "/stores/{quill}/report" } else { "/reports/{id}" })
    tab.type("The screen reader you used", used.label)
    rate(tab, "search", "impossible")

    // On her phone she may record another screen reader, before the press or before its reply.
    ann.send(Server.profile.set_software(each(Software.nvda, Software.jaws)))
    tab.set_network(each(:late_reply(1s), :lost_reply(1)))
    tab.click(if is_new { "File report" } else { "Save changes" })
    ann.send(Server.profile.set_software(each(Software.nvda, Software.jaws)))
    wait(1m)
    expect tab.texts(css(".answer .forecast strong"))
      == ["With {used.label}, the first barrier is search."]
    is_moved = used is :jaws and not is_new
    expect news_of(ann) == if is_moved { [(:passable, :barrier(:payment))] } else { [] }
  })
}

test "saving a report tells me, even if the page after it never comes" {
  play(() => {
    (Town { ann, quill, .. }, id) = passable_by_ann()
    tab = ann.open_tab(each("/stores/{quill}/report", "/reports/{id}"))
    rate(tab, "search", "impossible")
    tab.set_network(:late_reply(10s))
    tab.click(css("main form .primary"))
    wait(1s)
    expect tab.count(css(".answer")) == 0
    if each(true, false) { tab.close() } else { tab.set_network(:offline) }
    wait(1m)
    expect ann.send(Server.follows.mine()).map(it => it.entry.answer) == [:barrier(:search)]
    expect news_of(ann) == []
  })
}

test "a report of mine that leaves the answer alone leaves my news too" {
  play(() => {
    Town { ann, cy, quill, .. } = Town()
    _ = (filed(cy, quill, :nvda, "- - - easy"), filed(ann, quill, :nvda, "awkward - - -"))
    expect news_of(ann) == [(:barrier(:payment), :passable)]
  })
}

test "an old tab can't bring back a follow that I've stopped" {
  play(() => {
    Town { ann, cy, quill, .. } = Town()
    _ = filed(cy, quill, :nvda, "- - - easy")
    (old_tab, tab) = (ann.open_tab("/following"), ann.open_tab("/following", browser: "phone"))
    tab.click("Stop following Quill Books with NVDA")
    expect tab.is_visible("You no longer follow Quill Books with NVDA.")
    expect tab.is_focused("Your follows, with news first")
    old_tab.click("Got it: Quill Books with NVDA")
    expect old_tab.is_visible("Find one, and follow it from its page.")
  })
}

test "leaving the list and coming back are news, and nothing in between is" {
  play(() => {
    (Town { ann, bo, quill, bos_report, .. }, admin) = (Town(), signed_in("admin"))
    take_off_list(admin, quill)
    tab = ann.open_tab("/following")
    expect cards(tab) == [
      "News: Quill Books with NVDA",
      "A moderator has taken this store off the list.",
      "Before, the first barrier was payment.",
    ]
    tab.click("Got it: Quill Books with NVDA")
    correct_to(bo, bos_report, rated(:nvda, "easy easy easy awkward"))
    tab.reload()
    expect cards(tab) == ["Quill Books with NVDA", "A moderator has taken this store off the list."]

    admin.send(Server.stores.set_listed(Seen.of(admin.send(Server.stores.one(quill))), true))
    tab.reload()
    expect cards(tab) == [
      "News: Quill Books with NVDA",
      "With NVDA, you can probably finish alone. Payment is awkward.",
      "Before, it was off the list.",
    ]
  })
}

test "editing my report on a store that's off the list leaves that as my news" {
  play(() => {
    Town { bo, quill, bos_report, .. } = Town()
    follow(bo, quill)
    take_off_list(signed_in("admin"), quill)
    tab = bo.open_tab("/reports/{bos_report}")
    rate(tab, "basket", "impossible")
    tab.click("Save changes")
    expect tab.address() == "/stores/{quill}?using=nvda"
    expect tab.is_visible("A moderator has taken this store off the list. It takes no new reports.")
    expect tab.is_visible("With NVDA, the first barrier is the basket.")

    tab.click("Following")
    expect cards(tab) == [
      "News: Quill Books with NVDA",
      "A moderator has taken this store off the list.",
      "Before, the first barrier was payment.",
    ]
  })
}

test "follows with news come first, and then they go by store and screen reader" {
  play(() => {
    (ann, bo) = (joined("ann"), joined("bo"))
    [volt, quill, fern] =
      ["Volt", "Quill", "fern"].map(name => listed_store(name)) else panic("there are three")
    for id in [volt, quill, fern] {
      for software in [Software.nvda, Software.narrator] { follow(ann, id, software) }
    }

    for id in [volt, quill] { _ = filed(bo, id, :nvda, "- impossible - -") }

    // Ann hasn't recorded a screen reader, so this is the welcome.
    tab = ann.open_tab("/")
    tab.click("2 follows have news")
    expect tab.texts(css(".follow h2")) == [
      "News: Quill with NVDA",
      "News: Volt with NVDA",
      "fern with Narrator",
      "fern with NVDA",
      "Quill with Narrator",
      "Volt with Narrator",
    ]
    expect cards(tab)[2] == "Before, it was too early to say."
    tab.click("Volt with Narrator")
    expect tab.address() == "/stores/{volt}?using=narrator"
  })
}

test "Following gives all of the workaround for today's barrier, and a new one is no news" {
  play(() => {
    Town { ann, bo, cy, quill, bos_report } = town_with_workaround()
    follow(ann, quill, :jaws)
    tab = ann.open_tab("/following")
    expect tab.texts(css(".workaround")) == [bos_workaround]

    reworded = rated(:nvda, "easy easy easy impossible", "Ring 555 0199")
    correct_to(bo, bos_report, reworded)
    tab.reload()
    expect tab.has_text(css(".workaround"), "Ring 555 0199") and news_of(ann) == []

    longest = Remark.of("{"é".repeat(992)}555 0142") else panic("that's 1,000 characters")
    _ = filed(cy, quill, :nvda, "- - impossible -", longest)
    tab.reload()
    expect cards(tab)[..5] == [
      "News: Quill Books with NVDA",
      "With NVDA, the first barrier is the basket. You can expect to get through search and the product page. The basket and payment are impossible.",
      "Workaround for the basket, from someone called cy on March 1, 2027: {longest}",
      "Before, the first barrier was payment.",
      "Quill Books with JAWS",
    ]

    take_off_list(signed_in("admin"), quill)
    tab.reload()
    expect tab.count(css(".workaround")) == 0

    // The store's own page still names the barrier.
    tab.click("Quill Books with NVDA")
    expect tab.has_text(css(".answer .workaround"), longest)
  })
}
