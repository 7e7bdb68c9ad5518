import tasks
import server/scenarios
import ./scenes { bands, bring_in, new_chart, sign_up, with_server }

test "brokers split, move and join layers, and insurers can't" with scenarios {
  with_server(() => {
    ann = sign_up("ann")
    chart = new_chart(ann)
    (bo, atlas) = (bring_in(ann, chart, "bo", "broker"), bring_in(ann, chart, "atlas", "insurer"))
    expect bands(bo.get("{chart}/layers"), "layers") == "0-100"
    expect bands(bo.post("{chart}/layers/split", `{"at":40}`), "layers") == "0-40 40-100"
    expect bands(ann.post("{chart}/layers/move", `{"from":40,"to":25.5}`), "layers")
      == "0-25.5 25.5-100"
    expect bo.post("{chart}/layers/join", `{"at":40}`).text_at("error") == "no_such_boundary"
    expect bands(bo.post("{chart}/layers/join", `{"at":25.5}`), "layers") == "0-100"

    for bad in [`{"at":-1}`, `{"at":0.001}`, `{"at":1000000000000.01}`] {
      expect bo.post("{chart}/layers/split", bad).status() == 400
    }

    expect atlas.get("{chart}/layers").status() == 403
    expect atlas.post("{chart}/layers/split", `{"at":40}`).status() == 403
  })
}

test "edits made at once are merged, but only one of two moves of a boundary is taken"
    with scenarios {
  with_server(() => {
    ann = sign_up("ann")
    chart = new_chart(ann)
    brokers = [ann, bring_in(ann, chart, "bo", "broker")]
    expect ann.post("{chart}/layers/split", `{"at":50}`).status() == 200
    edits = [
      ("move", `{"from":50,"to":45}`),
      ("move", `{"from":50,"to":55}`),
      ("split", `{"at":10}`),
      ("split", `{"at":90}`),
    ]
    statuses = simulate(only: [], () => tasks.map_index(4, i => {
      brokers[i % 2].post("{chart}/layers/{edits[i].0}", edits[i].1).status()
    }))

    expect statuses == [200, 409, 200, 200] or statuses == [409, 200, 200, 200]
    moved = if statuses[0] == 200 { 45 } else { 55 }
    expect bands(ann.get("{chart}/layers"), "layers") == "0-10 10-{moved} {moved}-90 90-100"
  })
}

test "a broker who is removed during a split is told whether it was saved" with scenarios {
  with_server(() => {
    ann = sign_up("ann")
    chart = new_chart(ann)
    bo = bring_in(ann, chart, "bo", "broker")
    (split, removal) = simulate(
      only: [],
      () => tasks.all(
        () => bo.post("{chart}/layers/split", `{"at":40}`),
        () => ann.delete("{chart}/people/bo"),
      ),
    )
    expect removal.status() == 204
    is_saved = bands(ann.get("{chart}/layers"), "layers") == "0-40 40-100"
    if split.status() == 200 {
      expect is_saved
    } else {
      expect split.status() == 404 and split.contains("x-partly-done") == is_saved
    }
  })
}
