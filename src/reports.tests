import server/scenarios
import ./scenes { bands, number, post_offer, set_up_placement, with_server }

test "the lead, and nobody else, sees the gaps" with scenarios {
  with_server(() => {
    (chart, ann, bo, atlas, _) = set_up_placement()
    expect bo.post("{chart}/layers/split", `{"at":40}`).status() == 200
    expect post_offer(bo, chart, "atlas", 0, 40, 100).status() == 201
    expect post_offer(bo, chart, "atlas", 40, 100, 62.5).status() == 201

    shown = ann.get("{chart}/gaps")
    expect bands(shown, "gaps") == "40-100" and number(shown, "gaps.0.unplaced") == "37.5"
    expect number(shown, "top") == "100"
    expect bo.get("{chart}/gaps").status() == 403 and atlas.get("{chart}/gaps").status() == 403
  })
}
