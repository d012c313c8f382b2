// These tests break each rule in `State.rules` on purpose. The routes never do, so nothing else
// would notice if a rule were weakened or removed.

// Returns the name of the rule that stops this member from making this edit, if one does.
fn broken_rule(before: State, member_id: Str, make_edit: fn(edit State), role: Int = 0) -> Text? {
  var after = copy before, tx = saved_state.fake_tx(member_id, Moment.epoch(), role)
  make_edit(edit after)
  saved_state.run_rules(before, after, edit tx)
  tx.broken_rule.map(rule => "{rule.text()}")
}

test "only an admin assigns positions" {
  seat = Seat { name: "ann", position: :director }
  expect broken_rule(State {}, "root", state => state.crew.put("ann", seat), admin_role) is none
  expect broken_rule(State {}, "ann", state => state.crew.put("ann", seat))
    == "only an admin assigns positions"
}
