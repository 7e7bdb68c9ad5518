import server/scenarios
import ./scenes { bands, number, post_offer, set_up_placement, with_server }

test "the lead, and nobody else, sees the gaps" with scenarios {
  with_server(() => {
    (chart, ann, bo, atlas, _) = set_up_placement()
    expect bo.post("{chart}/layers/split", `{"at":40}`).status() == 200
    expect post_offer(bo, chart, "atlas", 0, 40, 100).status() == 201
    expect post_offer(bo, chart, "atlas", 40, 100, 62.5).status() == 201

    shown = ann.get("{chart}/gaps")
    expect bands(shown, "gaps") == "40-100" and number(shown, "gaps.0.unplaced") == "37.5"
    expect number(shown, "top") == "100"
    expect bo.get("{chart}/gaps").status() == 403 and atlas.get("{chart}/gaps").status() == 403
  })
}

test "the lead, and nobody else, sees who would pay a loss" with scenarios {
  with_server(() => {
    (chart, ann, bo, atlas, _) = set_up_placement()
    expect post_offer(bo, chart, "atlas", 0, 100, 60).status() == 201
    expect post_offer(bo, chart, "boreal", 0, 100, 10).status() == 201

    shown = ann.get("{chart}/loss?amount=120.50")
    expect shown.json_at("payments") == `{"atlas":60.00,"boreal":10.00}`
    expect number(shown, "uncovered") == "50.5" and number(shown, "layers.0.uncovered") == "30"
    for bad in ["", "-1", "0.001", "1000000000000.01", "much"] {
      expect ann.get("{chart}/loss?amount={bad}").status() == 400
    }

    for other in [bo, atlas] { expect other.get("{chart}/loss?amount=1").status() == 403 }
  })
}
