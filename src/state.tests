// These tests break each rule in `State.rules` on purpose. The mutations never do, so nothing else
// would notice if a rule were weakened or removed. The same works for a rule that you add.

fn sample_store(name: Str) -> Store {
  Store { listing: Listing { name, website: "{name}.example", category: :books } }
}

// Returns whether the rules let `user_id` make this edit, starting from a State with one store.
fn is_allowed(user_id: Str, role: Int = 0, make_edit: fn(edit State)) -> Bool {
  var before = State {}
  before.stores.insert("quill", sample_store("quill"))
  var after = copy before, tx = saved_state.fake_tx(user_id, Moment.epoch(), role)
  make_edit(edit after)
  saved_state.run_rules(before, after, edit tx)
  tx.broken_rule is none  // It's an Error, whose text() is the rule's message, or else its name.
}

test "only a moderator can set someone else's name" {
  expect is_allowed("ann", current => current.names.put("ann", "Ann"))
  expect not is_allowed("bo", current => current.names.put("ann", "Ann"))
  expect is_allowed("bo", Role.moderator.rank(), current => current.names.put("ann", "Ann"))
}

test "only a moderator can change the store list" {
  id = each("quill", "new")
  expect is_allowed(
    "mo",
    Role.moderator.rank(),
    current => current.stores.put(id, sample_store("fern")),
  )
  expect not is_allowed("ann", current => current.stores.put(id, sample_store("fern")))
}

test "a store is never deleted" {
  expect not is_allowed("admin", Role.admin.rank(), current => current.stores.remove("quill"))
}

test "only a shopper can record their own screen reader" {
  profile = Private("ann", Profile { software: :orca })
  expect is_allowed("ann", current => current.profiles.put("ann", profile))
  expect not is_allowed("admin", Role.admin.rank(), current => current.profiles.put("ann", profile))
}
