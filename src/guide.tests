import test_tabs { BrowserTab, css, open_tab, role }
import server/scenarios { TestClient, wait }
import ../share/catalog { Listing }
import ./helpers {
  filed, joined, listed_store, rated, report_row, shopper, signed_in, take_off_list,
}
import ./main { play }

with scenarios, test_tabs

// Returns Ann, who uses NVDA. Each store would be in another group for her if JAWS counted.
fn five_stores() -> TestClient {
  (ann, bo) = (shopper("ann", :nvda), shopper("bo", :jaws))
  for (name, with_nvda, with_jaws) in [
    ("Quill", "easy easy easy easy", "easy impossible - -"),
    ("fern", "easy awkward easy easy", "easy - - -"),
    ("Volt", "easy easy impossible easy", "easy easy easy easy"),
    ("Paws", "easy easy easy -", "easy easy easy easy"),
    ("Gone", "easy easy easy easy", "easy easy easy easy"),
  ] {
    id = listed_store(name)
    _ = (filed(ann, id, :nvda, with_nvda), filed(bo, id, :jaws, with_jaws))
    if name == "Gone" { take_off_list(signed_in("admin"), id) }
  }

  ann
}

// The stores that are passable, those that aren't known, and those with a barrier.
fn groups(tab: BrowserTab) -> List<Text> {
  ["passable", "unknown", "blocked"].map(name => tab.texts(css(".outlook-{name} h3")).join(" "))
}

test "the listed stores are grouped by the reports with the reader's own software" {
  play(() => {
    tab = five_stores().open_tab("/")
    expect tab.is_visible("You can probably finish alone at 2 of 4 stores.")
    expect groups(tab) == ["fern Quill", "Paws", "Volt"]
    expect tab.texts(css("h2")) == [
      "You can probably finish alone: 2 stores",
      "Too early to say: 1 store",
      "You'll meet a barrier: 1 store",
    ]
    expect tab.texts(css(".outlook-blocked .forecast")) == [
      "With NVDA, the first barrier is the basket. You can expect to get through search and the product page. The basket is impossible.",
    ]
    expect tab.texts(css(".outlook-blocked .stop-verdict"))
      == ["Easy", "Easy", "Impossible", "Easy"]
    expect tab.texts(css(".outlook-blocked .passed .stop-name")) == ["Search", "Product page"]
    expect tab.texts(css(".outlook-blocked .impossible .stop-name")) == ["Basket"]
    expect tab.texts(css(".outlook-blocked .muted")) == ["Books and music, at volt.example"]

    // The picture only repeats the sentences, so it isn't read aloud.
    expect tab.attribute(css(".outlook-blocked .track"), "aria-hidden") == "true"
  })
}

test "checking another screen reader doesn't change the one that's recorded" {
  play(() => {
    tab = five_stores().open_tab("/")
    tab.click("Check another screen reader")
    tab.click("JAWS")
    expect tab.is_focused(css("h1", text: "Where you can shop with JAWS"))
    expect groups(tab) == ["Paws Volt", "fern", "Quill"]
    tab.click("Quill")
    expect tab.is_visible("With JAWS, the first barrier is the product page.")
    tab.visit("/")
    expect groups(tab) == ["fern Quill", "Paws", "Volt"]
  })
}

test "a visitor picks a screen reader, and one with no reports is promised nothing" {
  play(() => {
    (_, tab) = (five_stores(), open_tab("/"))
    tab.click("Orca")
    expect tab.is_visible("No store is known to work from search to payment yet.")
    tab.click("Stores")
    expect groups(tab) == ["", "fern Paws Quill Volt", ""]
  })
}

test "each screen reader's link leads to its own verdicts" {
  play(() => {
    tab = open_tab("/")
    for software in Software.all {
      tab.click(software.label)
      expect tab.texts(css("h1")) == ["Where you can shop with {software.label}"]
      tab.back()
    }
  })
}

test "a reader is warned of a verdict once it's over a year old" {
  play(() => {
    quill = listed_store("Quill")
    _ = filed(joined("ann"), quill, :nvda, "easy easy easy easy")
    answer = "With NVDA, you can probably finish alone. Every step is easy."
    wait(24h * 364)
    expect open_tab("/?using=nvda").texts(css(".forecast")) == [answer]

    wait(24h * 2)
    for address in ["/?using=nvda", "/stores/{quill}?using=nvda"] {
      expect open_tab(address).texts(css(".forecast"))
        == ["{answer} Some of this is over a year old, so the store may have changed."]
    }
  })
}

test "a visitor who opens a store's page is warned of an old verdict in its table" {
  play(() => {
    quill = listed_store("Quill")
    _ = filed(joined("ann"), quill, :nvda, "easy easy easy easy")
    wait(24h * 366)
    expect open_tab("/stores/{quill}").has_text(css("tbody tr"), "over a year old")
  })
}

test "wherever a screen reader's verdicts are given, there's a warning just if they're old" {
  play(() => {
    quill = listed_store("Quill")
    _ = filed(joined("ann"), quill, :nvda, "easy easy easy easy")
    wait(24h * 366)
    _ = filed(signed_in("ann"), quill, :jaws, "easy easy easy easy")

    (path, using) = (each("/", "/stores/{quill}"), each("", "nvda", "jaws", "orca"))
    for said in open_tab("{path}?using={using}").texts(css(".forecast, tbody tr")) {
      expect said.contains("over a year old") == said.contains("NVDA")
    }
  })
}

test "a screen doesn't change while it's being read, and catches up on coming back to its tab" {
  play(() => {
    (ann, bo, quill) = (shopper("ann", :nvda), joined("bo"), listed_store("Quill"))
    tab = ann.open_tab("/")
    _ = filed(bo, quill, :nvda, "impossible - - -")
    wait(10m)
    expect groups(tab) == ["", "Quill", ""]

    tab.hide()
    wait(10m)
    tab.show()
    expect groups(tab) == ["", "", "Quill"]
  })
}

test "a new shopper is asked for their screen reader" {
  play(() => {
    tab = joined("cy").open_tab("/")
    tab.type("The screen reader you use", "TalkBack")
    tab.click("Save screen reader")
    expect tab.is_focused(css("h1", text: "Where you can shop with TalkBack"))
    expect tab.is_visible("No stores are on the list yet.")
  })
}

test "a search narrows the groups, and says how many stores it found" {
  play(() => {
    tab = five_stores().open_tab("/")
    tab.type("Find a store by name or by what it sells", "books VOL")
    expect groups(tab) == ["", "", "Volt"] and tab.is_visible("1 store matches.")
    tab.type("Find a store by name or by what it sells", "paws.example")
    expect groups(tab) == ["", "Paws", ""]
    tab.type("Find a store by name or by what it sells", "groceries")
    expect groups(tab) == ["", "", ""] and tab.is_visible("0 stores match.")
    expect tab.is_visible("You can probably finish alone at 2 of 4 stores.")
  })
}

test "a search finds a store however its name is punctuated, and by a pasted address" {
  play(() => {
    admin = signed_in("admin")
    for listing in [
      Listing { name: "Quill Books", website: "quill.example", category: :books },
      Listing { name: "Sainsbury's", website: "js.example", category: :groceries },
      Listing { name: "Wal-Mart", website: "wm.example", category: :general },
      Listing { name: "Best Buy", website: "bb.example", category: :electronics },
    ] {
      _ = admin.send(Server.stores.add(listing))
    }

    tab = open_tab("/?using=nvda")
    for (search, found) in [
      ("sainsburys", "Sainsbury's"),
      ("SAINSBURYS groceries", "Sainsbury's"),
      ("sainsbury's", "Sainsbury's"),
      ("walmart", "Wal-Mart"),
      ("wal mart", "Wal-Mart"),
      ("bestbuy", "Best Buy"),
      ("www.quill.example", "Quill Books"),
      ("https://quill.example/", "Quill Books"),
      ("https://www.quill.example/basket?item=1", "Quill Books"),
      ("???", ""),
      ("quill groceries", ""),
      ("https://other.example/", ""),
    ] {
      tab.type("Find a store by name or by what it sells", search)
      expect (search, groups(tab)) == (search, ["", found, ""])
      expect tab.is_visible(if found == "" { "0 stores match." } else { "1 store matches." })
    }
  })
}

// ## A store's page

test "the comparison names each step and screen reader, and leads to that one's page" {
  play(() => {
    (ann, quill) = (shopper("ann", :nvda), listed_store("Quill"))
    _ = filed(ann, quill, :orca, "easy awkward impossible -")

    tab = ann.open_tab("/stores/{quill}")
    expect tab.texts(css("h2")) == ["Step by step with NVDA", "With other screen readers"]
    expect tab.texts(css("thead th"))
      == ["Screen reader", "Search", "Product page", "Basket", "Payment"]
    expect tab.texts(css("tbody td")) == ["Orca", "Easy", "Awkward", "Impossible", "No report"]
    expect tab.is_visible("Read 1 report in full")

    // The focus goes back to the top, or nothing would say that the page had changed.
    tab.click("Orca")
    expect tab.texts(css("h2")) == ["Step by step with Orca", "With other screen readers"]
    expect tab.is_focused(css("h1"))
      and tab.is_visible("With Orca, the first barrier is the basket.")
    expect open_tab("/stores/{quill}", browser: "visitor").texts(css("h2"))
      == ["Choose your screen reader"]
  })
}

test "the comparison keeps its headings on a phone" {
  play(() => {
    (ann, quill) = (shopper("ann", :nvda), listed_store("Quill"))
    _ = filed(joined("bo"), quill, :voiceover_iphone, "easy awkward impossible easy")
    width = each(320, 390, 767, 1_280)
    for tab in [open_tab("/stores/{quill}"), ann.open_tab("/stores/{quill}")] {
      tab.resize(width, 800)
      expect tab.texts(role(:columnheader))
        == ["Screen reader", "Search", "Product page", "Basket", "Payment"]
      expect tab.texts(role(:cell))
        == ["VoiceOver on iPhone", "Easy", "Awkward", "Impossible", "Easy"]
    }
  })
}

test "a store that's off the list says so, and isn't linked to" {
  play(() => {
    quill = listed_store("Quill")
    take_off_list(signed_in("admin"), quill)
    tab = open_tab("/stores/{quill}")
    expect tab.has_text(css(".alert"), "off the list")
      and not tab.is_visible("Shop at quill.example")
    tab.visit("/stores/nowhere")
    expect tab.is_visible("There's no such store.")
  })
}

// ## Without a server

fn add_report(edit db: State, day: Int, verdicts: Str) {
  (filed_at, findings) = (Moment.epoch() + 24h * day, rated(:nvda, verdicts).findings())
  db.reports.insert(day.zero_pad(4), report_row(findings, filed_at: filed_at))
}

fn is_dated_on(db: State, day: Int) -> Bool {
  Forecast(db, Moment.epoch() + 24h * day, "quill", :nvda).is_dated
}

test "a forecast is dated while any step rests on a report that's over a year old" {
  var db = State {}
  add_report(edit db, 0, "easy easy easy easy")
  add_report(edit db, 300, "easy easy easy -")
  expect not is_dated_on(db, 365) and is_dated_on(db, 366)
  add_report(edit db, 366, "- - - easy")
  expect not is_dated_on(db, 366)
}
