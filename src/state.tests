// These tests break each rule in `State.rules` on purpose. The mutations never do, so nothing else
// would notice if a rule were weakened or removed.

// Returns whether the rules let `user_id` make this edit.
fn is_allowed(user_id: Str, role: Int = 0, make_edit: fn(edit State)) -> Bool {
  before = State {}
  var after = copy before, tx = saved_state.fake_tx(user_id, Moment.epoch(), role)
  make_edit(edit after)
  saved_state.run_rules(before, after, edit tx)
  tx.broken_rule is none  // It's an Error, whose text() is the rule's message, or else its name.
}

test "only a coordinator sets someone else's name" {
  expect is_allowed("ann", current => current.names.put("ann", "Ann"))
  expect not is_allowed("bo", current => current.names.put("ann", "Ann"))
  expect is_allowed("bo", Role.coordinator.rank(), current => current.names.put("ann", "Ann"))
}

test "only a coordinator lists libraries and places people" {
  role = each(Role.librarian, Role.coordinator)
  may_list = is_allowed("bo", role.rank(), db => db.libraries.put("elm", Library { name: "Elm" }))
  may_place = is_allowed("bo", role.rank(), db => db.placements.put("bo", "alder"))
  expect may_list == (role is :coordinator) and may_place == (role is :coordinator)
}
