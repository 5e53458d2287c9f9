// These tests break each rule in `State.rules` on purpose. The routes never do, so nothing else
// would notice if a rule were weakened or removed.

// Returns the name of the rule that stops `user_id`, who isn't a clerk, from making this edit.
fn broken_rule(user_id: Str, make_edit: fn(edit State)) -> Text? {
  before = State {}
  var after = copy before, tx = saved_state.fake_tx(user_id, Moment.epoch())
  make_edit(edit after)
  saved_state.run_rules(before, after, edit tx)
  tx.broken_rule.map(rule => "{rule.text()}")
}

test "only clerks manage the offices" {
  expect broken_rule("ann", state => state.offices.put("tartu", Office { name: "Tartu" }))
    == "only clerks manage the offices"
}

test "a citizen changes only their own household" {
  household = Private("ann", Household { names: ["Ann"] })
  expect broken_rule("ann", state => state.households.put("ann", household)) is none
  expect broken_rule("bo", state => state.households.put("ann", household))
    == "a citizen changes only their own household"
}
