// These tests break each rule in `State.rules` on purpose. The routes never do, so nothing else
// would notice if a rule were weakened or removed.

// Returns whether the rules let `user_id` make this edit, when Ann leads the chart "c".
fn is_allowed(user_id: Str, make_edit: fn(edit State)) -> Bool {
  var before = State {}
  add_chart(edit before, "c", "ann")
  var after = copy before, tx = saved_state.fake_tx(user_id, Moment.epoch())
  make_edit(edit after)
  saved_state.run_rules(before, after, edit tx)
  tx.broken_rule is none
}

fn add_chart(edit state: State, id: Str, lead: Str) {
  state.charts.put(id, Private(id, Chart { name: "Port", currency: "USD", lead }))
}

test "a member leads at most 1,000 charts" {
  expect is_allowed("ann", state => for i in 1..1_000 { add_chart(edit state, "{i}", "ann") })
  expect not is_allowed("ann", state => for i in 1..1_001 { add_chart(edit state, "{i}", "ann") })
}
