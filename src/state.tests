// These tests break each rule in `State.rules` on purpose. The mutations never do, so nothing else
// would notice if a rule were weakened or removed.
import ./helpers { rated, report_row }
import ./saved_follows { Follow }

fn sample_store(name: Str) -> Store {
  Store { listing: Listing { name, website: "{name}.example", category: :books } }
}

fn report_by(author_id: Str, store_id: Str = "quill") -> Report {
  report_row(rated(:nvda, "easy - - -").findings(), author_id: author_id, store_id: store_id)
}

// Returns whether the rules let `user_id` make this edit, starting from a State in which Ann has
// reported on Quill, and Gone is off the list.
fn is_allowed(user_id: Str, role: Int = 0, make_edit: fn(edit State)) -> Bool {
  var before = State {}
  before.stores.insert("quill", sample_store("quill"))
  before.stores.insert("gone", Store { ..sample_store("gone"), is_listed: false })
  before.reports.insert("1", report_by("ann"))
  before.inviters.insert("cy", "bo")
  before.following.insert("ann", Private("ann", Following {}))
  leave_notice(edit before, "0")
  before.suggestions.insert(("ann", "1"), Private("ann", Suggestion {
    listing: sample_store("fern").listing,
  }))

  var after = copy before, tx = saved_state.fake_tx(user_id, Moment.epoch(), role)
  make_edit(edit after)
  saved_state.run_rules(before, after, edit tx)
  tx.broken_rule is none  // It's an Error, whose text() is the rule's message, or else its name.
}

test "only a moderator can set someone else's name" {
  expect is_allowed("ann", current => current.names.put("ann", "Ann"))
  expect not is_allowed("bo", current => current.names.put("ann", "Ann"))
  expect is_allowed("bo", Role.moderator.rank(), current => current.names.put("ann", "Ann"))
}

test "only a moderator can change the store list" {
  id = each("quill", "new")
  expect is_allowed(
    "mo",
    Role.moderator.rank(),
    current => current.stores.put(id, sample_store("fern")),
  )
  expect not is_allowed("ann", current => current.stores.put(id, sample_store("fern")))
}

test "a store is never deleted" {
  expect not is_allowed("admin", Role.admin.rank(), current => current.stores.remove("quill"))
}

test "a store can't take another's name, even one off the list" {
  (id, name) = (each("quill", "new"), each("GONE", "go ne", "fern"))
  renamed = Store { listing: Listing { name, website: "other.example" } }
  expect is_allowed("mo", Role.moderator.rank(), current => current.stores.put(id, renamed))
    == (name == "fern")
}

test "of two stores that were saved with one name, either can be taken off the list" {
  var before = State {}
  before.stores.insert("1", sample_store("quill-books"))
  before.stores.insert("2", sample_store("quillbooks"))
  var after = copy before, tx = saved_state.fake_tx("mo", Moment.epoch(), Role.moderator.rank())
  _ = after.stores.update(each("1", "2"), saved => { saved.is_listed = false })
  saved_state.run_rules(before, after, edit tx)
  expect tx.broken_rule is none
}

test "the table itself refuses a second store with a website, even one off the list" {
  var current = State {}
  current.stores.insert("1", Store { ..sample_store("quill"), is_listed: each(true, false) })
  other = sample_store("fern").listing
  clashing = Listing { ..other, website: "www.quill.example" }
  expect current.stores.has_conflict("2", Store { listing: clashing })
  expect not current.stores.has_conflict("2", Store { listing: other })
}

test "only a shopper can record their own screen reader" {
  profile = Private("ann", Profile { software: :orca })
  expect is_allowed("ann", current => current.profiles.put("ann", profile))
  expect not is_allowed("admin", Role.admin.rank(), current => current.profiles.put("ann", profile))
}

test "only a shopper can change what they follow" {
  var follows = Following {}
  follows.begin(Follow { store_id: "quill", software: :nvda }, :passable)
  row = Private("ann", follows)
  expect is_allowed("ann", current => current.following.put("ann", row))
  for user_id in ["admin", ""] {
    expect not is_allowed(user_id, Role.admin.rank(), current => current.following.put("ann", row))
    expect not is_allowed(user_id, Role.admin.rank(), current => current.following.remove("ann"))
  }
}

test "only a moderator sends or ends an invitation, and sends it in their own name" {
  rank = Role.moderator.rank()
  expect is_allowed("mo", rank, current => current.inviters.put("cy", "mo"))
  expect not is_allowed("mo", rank, current => current.inviters.put("cy", "admin"))
  expect not is_allowed("ann", current => current.inviters.put("cy", "ann"))
  expect is_allowed("mo", rank, current => current.inviters.remove("cy"))
  expect not is_allowed("ann", current => current.inviters.remove("cy"))
}

test "one person can only have so many invitations waiting" {
  over = each(0, 1)
  expect is_allowed("mo", Role.moderator.rank(), current => {
    for i in 0..1_000 + over { current.inviters.put("guest-{i}", "mo") }
  }) == (over == 0)
}

test "someone who had more from before the limit can still send one again, or end one" {
  var before = State {}
  for i in 0..1_002 { before.inviters.insert("guest-{i}", "mo") }
  var after = copy before, tx = saved_state.fake_tx("mo", Moment.epoch(), Role.moderator.rank())
  after.inviters.put("guest-0", "mo")
  after.inviters.remove("guest-1")
  saved_state.run_rules(before, after, edit tx)
  expect tx.broken_rule is none
}

test "a report is filed in one's own name, dated now, on a listed store" {
  expect is_allowed("bo", current => current.reports.put("2", report_by("bo")))
  postdated = Report { ..report_by("bo"), filed_at: Moment.epoch() + 24h }
  bad = each(report_by("ann"), report_by("bo", "gone"), report_by("bo", "nowhere"), postdated)
  expect not is_allowed("bo", current => current.reports.put("2", bad))
}

test "a new report comes after all the others" {
  expect is_allowed("bo", current => current.reports.put("10", report_by("bo")))
  expect not is_allowed("bo", current => current.reports.put("09", report_by("bo")))
}

fn marked_as_edited(report: Report) -> Report { Report { ..report, corrected_at: Moment.epoch() } }

test "only its author edits a report" {
  edited = marked_as_edited(Report { ..report_by("ann"), software: :jaws })
  expect is_allowed("ann", current => current.reports.put("1", edited))
  expect not is_allowed(
    "bo",
    each(0, Role.admin.rank()),
    current => current.reports.put("1", edited),
  )
  expect not is_allowed(
    "bo",
    current => current.reports.put("1", marked_as_edited(report_by("bo"))),
  )
}

test "a report keeps its author, store and date" {
  redated = Report { ..report_by("ann"), filed_at: Moment.epoch() + 24h }
  moved = each(report_by("bo"), report_by("ann", "gone"), redated)
  expect not is_allowed("ann", current => current.reports.put("1", marked_as_edited(moved)))
}

test "an edited report says when it was edited" {
  corrected_at = each(none, some(Moment.epoch() + 24h))
  edited = Report { ..report_by("ann"), software: :jaws, corrected_at }
  expect not is_allowed("ann", current => current.reports.put("1", edited))
}

test "a new or edited report comes first for the moderators" {
  var before = State {}
  before.stores.insert("quill", sample_store("quill"))
  for id in ["1", "3"] {
    before.reports.insert(id, Report { ..report_by("ann"), write_id: id })
  }

  var after = copy before, tx = saved_state.fake_tx("ann", Moment.epoch())
  (id, write_id) = (each("1", "4"), each("", "1", "2", "4"))
  after.reports.put(id, marked_as_edited(Report { ..report_by("ann"), write_id }))
  saved_state.run_rules(before, after, edit tx)
  expect (tx.broken_rule is none) == (write_id == "4")
}

test "reports that were saved without a write_id go by their last edit, behind the rest" {
  var current = State {}
  saved: List<(Text, Duration, Duration?)> = [
    ("1", 1h, 5h),
    ("2", 2h, 3h),
    ("3", 4h, none),
    ("4", 4h, none),
  ]
  for (id, filed, edited) in saved {
    (filed_at, corrected_at) = (Moment.epoch() + filed, edited.map(it => Moment.epoch() + it))
    current.reports.insert(id, Report { ..report_by("ann"), filed_at, corrected_at })
  }

  current.reports.insert("5", Report { ..report_by("ann"), write_id: "5" })
  expect current.reports.all_by(it => it.write_order).reversed().keys() == ["5", "1", "4", "3", "2"]
}

fn leave_notice(edit current: State, report_id: Str) {
  takedown = Takedown { store_id: "quill", filed_at: Moment.epoch(), reason: "Spam." }
  current.takedowns.put(("ann", report_id), Private("ann", takedown))
}

fn take_down(edit current: State) {
  current.reports.remove("1")
  leave_notice(edit current, "1")
}

test "only its author removes a report, or a moderator who says why" {
  expect is_allowed("ann", current => current.reports.remove("1"))
  expect not is_allowed("bo", each(0, Role.admin.rank()), current => current.reports.remove("1"))
  expect is_allowed("mo", Role.moderator.rank(), current => take_down(edit current))
  expect not is_allowed("bo", current => take_down(edit current))
}

test "only a moderator leaves a notice, and only its reader dismisses it" {
  expect not is_allowed("bo", current => leave_notice(edit current, "2"))
  expect is_allowed("ann", current => current.takedowns.remove(("ann", "0")))
  expect not is_allowed(
    "mo",
    Role.moderator.rank(),
    current => current.takedowns.remove(("ann", "0")),
  )
}

test "a suggestion is made in one's own name, and waits unchanged for its reply" {
  suggestion = Private("ann", Suggestion { listing: sample_store("volt").listing })
  expect is_allowed("ann", current => current.suggestions.put(("ann", "2"), suggestion))
  expect not is_allowed("bo", current => current.suggestions.put(("ann", "2"), suggestion))
  expect not is_allowed("ann", current => current.suggestions.put(("ann", "1"), suggestion))
  expect not is_allowed(
    "mo",
    Role.moderator.rank(),
    current => current.suggestions.remove(("ann", "1")),
  )
}

test "only a moderator answers a suggestion" {
  reply = Private("ann", Reply { store_name: "fern", outcome: :declined("No.") })
  expect is_allowed(
    "mo",
    Role.moderator.rank(),
    current => current.replies.put(("ann", "1"), reply),
  )
  expect not is_allowed("ann", current => current.replies.put(("ann", "1"), reply))
}

test "one account can only add so much" {
  over = each(0, 1)
  suggestion = Private("bo", Suggestion { listing: sample_store("volt").listing })
  expect is_allowed("bo", current => {
    for i in 0..50 + over { current.reports.put("2{i}", report_by("bo")) }
  }) == (over == 0)

  expect is_allowed("bo", current => {
    for i in 0..10 + over { current.suggestions.put(("bo", "2{i}"), suggestion) }
  }) == (over == 0)
}

test "a private row belongs to the person it's filed under" {
  (owner, rank) = (each("ann", "bo"), Role.moderator.rank())
  key = ("ann", "2")
  profile = Private(owner, Profile { software: :orca })
  takedown = Private(owner, Takedown { store_id: "quill", filed_at: Moment.epoch(), reason: "No." })
  suggestion = Private(owner, Suggestion { listing: sample_store("volt").listing })
  reply = Private(owner, Reply { store_name: "volt", outcome: :declined("No.") })

  is_anns = owner == "ann"
  expect is_allowed("ann", current => current.profiles.put("ann", profile)) == is_anns
  expect is_allowed("mo", rank, current => current.takedowns.put(key, takedown)) == is_anns
  expect is_allowed("ann", current => current.suggestions.put(key, suggestion)) == is_anns
  expect is_allowed("mo", rank, current => current.replies.put(key, reply)) == is_anns
  follows = Private(owner, Following {})
  expect is_allowed("ann", current => current.following.put("ann", follows)) == is_anns
}
