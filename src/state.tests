// These tests break each rule in `State.rules` on purpose. The mutations never do, so nothing else
// would notice if a rule were weakened or removed. The same works for a rule that you add.

// Returns whether the rules let `user_id` make this edit, starting from a State in which Ann has
// one item.
fn is_allowed(user_id: Str, role: Int = 0, make_edit: fn(edit State)) -> Bool {
  var before = State {}
  before.items.insert("1", Item { text: "milk", author_id: "ann" })
  var after = copy before, tx = saved_state.fake_tx(user_id, Moment.epoch(), role)
  make_edit(edit after)
  saved_state.run_rules(before, after, edit tx)
  tx.broken_rule is none  // It's an Error, whose text() is the rule's message, or else its name.
}

test "only staff can set someone else's name" {
  expect is_allowed("ann", current => current.names.put("ann", "Ann"))
  expect not is_allowed("bo", current => current.names.put("ann", "Ann"))
  expect is_allowed("bo", Role.secretary.rank(), current => current.names.put("ann", "Ann"))
}

test "nobody can put an item in someone else's name" {
  anns_item = Item { text: "tea", author_id: "ann" }
  expect is_allowed("ann", current => current.items.put("2", anns_item))
  expect not is_allowed("bo", current => current.items.put("2", anns_item))
}

test "nobody can approve their own item" {
  approved = Item { text: "milk", author_id: "ann", is_approved: true }
  expect not is_allowed("ann", current => current.items.put(each("1", "2"), approved))
}

test "only its author can edit or remove an item" {
  expect is_allowed("ann", current => current.items.remove("1"))
  expect not is_allowed("bo", current => current.items.remove("1"))

  edited = Item { text: "tea", author_id: each("ann", "bo") }
  expect not is_allowed("bo", current => current.items.put("1", edited))

  approved = Item { text: "milk", author_id: "ann", is_approved: true }
  expect is_allowed("bo", current => current.items.put("1", approved))
}
