import tasks
import server/scenarios { Reply, TestClient }
import ./scenes {
  Placement, bands, bring_in, fifty_m, is_conflict, new_chart, number, offer_of, payments,
  post_offer, post_price, record_offer, rows, set_up_placement, set_up_two_layers, sign_up,
  upper_price, with_server,
}
import ./units { Money }

test "brokers split, move and join layers, and insurers can't" with scenarios {
  with_server(() => {
    ann = sign_up("ann")
    chart = new_chart(ann)
    (bo, atlas) = (bring_in(ann, chart, "bo", "broker"), bring_in(ann, chart, "atlas", "insurer"))
    expect bands(bo.get("{chart}/layers"), "layers") == "0-100"
    expect bands(bo.post("{chart}/layers/split", `{"at":40}`), "layers") == "0-40 40-100"
    expect bands(ann.post("{chart}/layers/move", `{"from":40,"to":25.5}`), "layers")
      == "0-25.5 25.5-100"
    expect bo.post("{chart}/layers/join", `{"at":40}`).text_at("error") == "no_such_boundary"
    expect bands(bo.post("{chart}/layers/join", `{"at":25.5}`), "layers") == "0-100"

    for bad in [`{"at":-1}`, `{"at":0.001}`, `{"at":1000000000000.01}`] {
      expect bo.post("{chart}/layers/split", bad).status() == 400
    }

    expect atlas.get("{chart}/layers").status() == 403
    expect atlas.post("{chart}/layers/split", `{"at":40}`).status() == 403
  })
}

test "edits made at once are merged, but only one of two moves of a boundary is taken"
    with scenarios {
  with_server(() => {
    ann = sign_up("ann")
    chart = new_chart(ann)
    brokers = [ann, bring_in(ann, chart, "bo", "broker")]
    expect ann.post("{chart}/layers/split", `{"at":50}`).status() == 200
    edits = [
      ("move", `{"from":50,"to":45}`),
      ("move", `{"from":50,"to":55}`),
      ("split", `{"at":10}`),
      ("split", `{"at":90}`),
    ]
    statuses = simulate(only: [], () => tasks.map_index(4, i => {
      brokers[i % 2].post("{chart}/layers/{edits[i].0}", edits[i].1).status()
    }))

    expect statuses == [200, 409, 200, 200] or statuses == [409, 200, 200, 200]
    moved = if statuses[0] == 200 { 45 } else { 55 }
    expect bands(ann.get("{chart}/layers"), "layers") == "0-10 10-{moved} {moved}-90 90-100"
  })
}

test "a broker who is removed during a split is told whether it was saved" with scenarios {
  with_server(() => {
    ann = sign_up("ann")
    chart = new_chart(ann)
    bo = bring_in(ann, chart, "bo", "broker")
    (split, removal) = simulate(
      only: [],
      () => tasks.all(
        () => bo.post("{chart}/layers/split", `{"at":40}`),
        () => ann.delete("{chart}/people/bo"),
      ),
    )
    expect removal.status() == 204
    is_saved = bands(ann.get("{chart}/layers"), "layers") == "0-40 40-100"
    if split.status() == 200 {
      expect is_saved
    } else {
      expect split.status() == 404 and split.contains("x-partly-done") == is_saved
    }
  })
}

fn add_layer(broker: TestClient, chart: Str, from: Money, to: Money) -> Reply {
  broker.post("{chart}/layers/add", json.object().put("from", from).put("to", to).finish())
}

test "an added layer is empty, and changes no offer or payment" with scenarios {
  with_server(() => {
    Placement { chart, ann, bo, .. } = set_up_placement(top: 50_000_000)
    expect bo.post("{chart}/layers/split", `{"at":10000000}`).status() == 200
    record_offer(bo, chart, offer_of("atlas", 100).on(0, 10_000_000))
    record_offer(bo, chart, offer_of("atlas", 40).on(10_000_000, 50_000_000).guaranteeing(40))
    record_offer(bo, chart, offer_of("boreal", 80).on(10_000_000, 50_000_000))
    above_top = offer_of("boreal", 30).on(50_000_000, 80_000_000)
    early = post_offer(bo, chart, above_top)
    expect early.text_at("status") == "unconfirmed"
    loss = "{chart}/loss?amount=60000000"
    before = ann.get(loss)

    added = add_layer(bo, chart, 50_000_000, 80_000_000)
    expect added.status() == 200
    expect bands(added, "layers") == "0-10000000 10000000-50000000 50000000-80000000"
    for (layer, offer, share) in [(0, 0, "100"), (1, 0, "40"), (1, 1, "60")] {
      expect added.text_at("layers.{layer}.offers.{offer}.status") == "confirmed"
      expect number(added, "layers.{layer}.offers.{offer}.share") == share
    }

    // The early offer is as it was, except that its band is now a layer.
    expect early.text_at("reason") == "band"
    expect added.json_at("unconfirmed") == "[{early.body.replace("band", "reconfirm")}]"
    gaps = ann.get("{chart}/gaps")
    expect bands(gaps, "gaps") == "50000000-80000000" and number(gaps, "gaps.0.unplaced") == "100"
    for settled in [before, ann.get(loss)] {
      expect settled.json_at("payments") == `{"atlas":26000000.00,"boreal":24000000.00}`
      expect number(settled, "uncovered") == "10000000"
    }

    again = post_offer(bo, chart, above_top.replacing(early.text_at("id")))
    expect again.text_at("status") == "confirmed"
    after = ann.get(loss)
    expect after.json_at("payments") == `{"atlas":26000000.00,"boreal":27000000.00}`
    expect number(after, "uncovered") == "7000000"
  })
}

test "only a broker adds a layer, from the top, and one that's there changes nothing"
    with scenarios {
  with_server(() => {
    Placement { chart, bo, atlas, .. } = set_up_placement(top: 10_000_000)
    expect add_layer(bo, chart, 10_000_000, 50_000_000).status() == 200
    expect add_layer(bo, chart, 50_000_000, 80_000_000).status() == 200
    record_offer(bo, chart, offer_of("atlas", 40).on(10_000_000, 50_000_000).guaranteeing(40))
    record_offer(bo, chart, offer_of("boreal", 30).on(50_000_000, 80_000_000))
    before = bo.get("{chart}/layers").body

    for same in [
      add_layer(bo, chart, 50_000_000, 80_000_000),
      add_layer(bo, chart, 10_000_000, 50_000_000),
    ] {
      expect same.status() == 200 and same.body == before
    }

    expect is_conflict(add_layer(bo, chart, 50_000_000, 90_000_000), "not_the_top")
    expect is_conflict(add_layer(bo, chart, 85_000_000, 90_000_000), "not_the_top")
    expect add_layer(bo, chart, 80_000_000, 80_000_000).status() == 400
    expect add_layer(bo, chart, 80_000_000, 50_000_000).status() == 400
    expect add_layer(bo, chart, 80_000_000, 1_000_000_000_000.01).status() == 400
    expect add_layer(atlas, chart, 80_000_000, 90_000_000).status() == 403
    expect add_layer(sign_up("zed"), chart, 80_000_000, 90_000_000).status() == 404
    expect bo.get("{chart}/layers").body == before
  })
}

test "at 200 layers, only a layer that's already there can be added" with scenarios {
  with_server(() => {
    Placement { chart, bo, .. } = set_up_placement(top: 1)
    for top in 1..200 {
      expect add_layer(bo, chart, Money(top), Money(top + 1)).status() == 200
    }

    before = bo.get("{chart}/layers")
    expect before.int_at("layers.size") == 200

    expect is_conflict(add_layer(bo, chart, 200, 201), "too_many_layers")
    expect is_conflict(add_layer(bo, chart, 199, 201), "not_the_top")
    expect add_layer(bo, chart, 199, 200).status() == 200
    expect bo.get("{chart}/layers").body == before.body
  })
}

test "two brokers who add a layer at once both succeed only if it's the same one" with scenarios {
  tops: [Money; 2] = [150, each(150, 200)]
  with_server(() => {
    Placement { chart, ann, bo, .. } = set_up_placement()
    brokers = [ann, bo]
    statuses = simulate(only: [], () => tasks.map_index(2, i => {
      add_layer(brokers[i], chart, 100, tops[i]).status()
    }))

    expect statuses.sorted() == if tops[0] == tops[1] { [200, 200] } else { [200, 409] }
    top = if statuses[0] == 200 { tops[0] } else { tops[1] }
    expect bands(ann.get("{chart}/layers"), "layers")
      == "0-100 100-{top.text().without_trailing_zeros()}"
  })
}

fn move_boundary(broker: TestClient, chart: Str, from: Money, to: Money, is_top: Bool?) -> Reply {
  body = json.object().put("from", from).put("to", to).put("is_top", is_top)
  broker.post("{chart}/layers/move", body.finish())
}

test "a late move of the top leaves another broker's new layer alone" with scenarios {
  with_server(() => {
    Placement { chart, ann, bo, .. } = set_up_two_layers()
    expect add_layer(bo, chart, fifty_m, 100_000_000).status() == 200
    expect post_price(bo, chart, fifty_m, 100_000_000, upper_price).status() == 200
    record_offer(bo, chart, offer_of("atlas", 40).on(fifty_m, 100_000_000).at(upper_price))

    // The last three have another conflict too.
    moves: List<(Money, Money)> = [
      (fifty_m, 60_000_000),
      (70_000_000, 80_000_000),
      (fifty_m, 120_000_000),
      (0, 1),
    ]
    for (from, to) in moves {
      expect is_conflict(move_boundary(ann, chart, from, to, true), "not_the_top")
    }

    expect is_conflict(move_boundary(ann, chart, 100_000_000, fifty_m, true), "crosses_boundary")
    expect rows(ann.get("{chart}/layers"), "layers", "price")
      == "null, 600000 at 12.5, 600000 at 12.5"
    expect payments(ann, chart, 100_000_000) == `{"atlas":20000000.00}`

    expect move_boundary(ann, chart, 100_000_000, 120_000_000, true).status() == 200
    inner = if each(false, true) {
      move_boundary(ann, chart, fifty_m, 60_000_000, each(false, none))
    } else {
      ann.post("{chart}/layers/move", `{"from":50000000,"to":60000000}`)
    }

    expect bands(inner, "layers") == "0-10000000 10000000-60000000 60000000-120000000"
  })
}

test "of a move of the top and an added layer that cross, only the first is taken" with scenarios {
  with_server(() => {
    Placement { chart, ann, bo, .. } = set_up_placement()
    (moved, added) = simulate(
      only: [],
      () => tasks.all(
        () => move_boundary(ann, chart, 100, 120, true),
        () => add_layer(bo, chart, 100, 200),
      ),
    )
    layers = bands(ann.get("{chart}/layers"), "layers")
    if moved.status() == 200 {
      expect is_conflict(added, "not_the_top") and layers == "0-120"
    } else {
      expect is_conflict(moved, "not_the_top") and layers == "0-100 100-200"
    }
  })
}
