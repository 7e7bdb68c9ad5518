// These tests break each rule in `State.rules` on purpose. The routes never do, so nothing else
// would notice if a rule were weakened or removed.

// Returns whether the rules let `user_id` make this edit, when Ann leads the chart "c", Bo is
// a broker on it and Ivy is an insurer.
fn is_allowed(user_id: Str, make_edit: fn(edit State)) -> Bool {
  var before = State {}
  add_chart(edit before, "c", "ann")
  add_seat(edit before, "c", "bo", :broker)
  add_seat(edit before, "c", "ivy", :insurer)
  var after = copy before, tx = saved_state.fake_tx(user_id, Moment.epoch())
  make_edit(edit after)
  saved_state.run_rules(before, after, edit tx)
  tx.broken_rule is none
}

fn add_chart(edit state: State, id: Str, lead: Str) {
  state.charts.put(id, Private(id, Chart { name: "Port", currency: "USD" }))
  state.towers.put(id, Private(id, Tower(100)))
  add_seat(edit state, id, lead, :lead)
}

fn remove_chart(edit state: State, id: Str) {
  state.charts.remove(id)
  state.towers.remove(id)
  _ = state.seats.remove_range(:under(id))
}

fn add_seat(edit state: State, id: Str, member: Str, role: Role) {
  state.seats.put((id, member), Private(id, Seat { name: member, role }))
}

test "only its lead can change a chart's name or people" {
  member = each("ann", "bo", "ivy", "stranger")
  renamed = Private("c", Chart { name: "Mill", currency: "USD" })
  expect is_allowed(member, state => state.charts.put("c", renamed)) == (member == "ann")
  expect is_allowed(member, state => add_seat(edit state, "c", "cy", :broker)) == (member == "ann")
  expect is_allowed(member, state => state.seats.remove(("c", "ivy"))) == (member == "ann")
}

test "only its brokers can change a chart's layers and offers" {
  member = each("ann", "bo", "ivy", "stranger")
  expect is_allowed(member, state => state.towers.put("c", Private("c", Tower(200))))
    == (member == "ann" or member == "bo")
}

test "a row belongs to the chart in its key" {
  chart = Private("d", Chart { name: "Mill", currency: "USD" })
  seat = Private("d", Seat { name: "cy", role: :broker })
  expect not is_allowed("ann", state => state.charts.put("c", chart))
  expect not is_allowed("ann", state => state.seats.put(("c", "cy"), seat))
  expect not is_allowed("ann", state => state.towers.put("c", Private("d", Tower(100))))
}

test "a deleted chart leaves nothing behind" {
  expect not is_allowed("ann", state => state.charts.remove("c"))
}

test "nobody can remove a chart's lead, change their seat or seat a second one" {
  member = each("ann", "bo", "ivy", "stranger")
  expect not is_allowed(member, state => state.seats.remove(("c", "ann")))
  expect not is_allowed(member, state => add_seat(edit state, "c", "ann", each(:broker, :insurer)))
  expect not is_allowed(member, state => add_seat(edit state, "c", each("bo", "stranger"), :lead))

  renamed = Private("c", Seat { name: "zed", role: :lead })
  expect not is_allowed(member, state => state.seats.put(("c", "ann"), renamed))
}

test "a lead can't hand a chart over, even by deleting it and making it again" {
  expect not is_allowed("ann", state => {
    add_seat(edit state, "c", "ann", :broker)
    add_seat(edit state, "c", "bo", :lead)
  })

  expect is_allowed("ann", state => remove_chart(edit state, "c"))
  expect not is_allowed("ann", state => {
    remove_chart(edit state, "c")
    add_chart(edit state, "c", "bo")
  })
}

test "a new chart's only lead is its creator" {
  expect is_allowed("bo", state => add_chart(edit state, "d", "bo"))
  expect not is_allowed("bo", state => add_chart(edit state, "d", "ann"))
  expect not is_allowed("bo", state => {
    add_chart(edit state, "d", "bo")
    add_seat(edit state, "d", "ann", :lead)
  })

  expect not is_allowed("bo", state => {
    add_chart(edit state, "d", "bo")
    state.seats.remove(("d", "bo"))
  })

  // This would become a second lead, once someone else created the chart.
  expect not is_allowed("bo", state => add_seat(edit state, "d", "bo", :lead))
}

test "a member leads at most 1,000 charts" {
  expect is_allowed("ann", state => for i in 1..1_000 { add_chart(edit state, "{i}", "ann") })
  expect not is_allowed("ann", state => for i in 1..1_001 { add_chart(edit state, "{i}", "ann") })
}

test "a chart has at most 500 people" {
  expect is_allowed("ann", state => for i in 3..500 { add_seat(edit state, "c", "{i}", :broker) })
  expect not is_allowed(
    "ann",
    state => for i in 3..501 { add_seat(edit state, "c", "{i}", :broker) },
  )
}
