import json
import server/scenarios
import ./scenes {
  Placement, bands, fifty_m, lower_price, number, offer_of, post_price, priced, record_offer, rows,
  set_up_fully_placed, set_up_placement, ten_m, upper_price, with_server,
}

test "the lead, and nobody else, sees the gaps" with scenarios {
  with_server(() => {
    Placement { chart, ann, bo, atlas, .. } = set_up_placement()
    expect bo.post("{chart}/layers/split", `{"at":40}`).status() == 200
    record_offer(bo, chart, offer_of("atlas", 100).on(0, 40))
    record_offer(bo, chart, offer_of("atlas", 62.5).on(40, 100))

    shown = ann.get("{chart}/gaps")
    expect bands(shown, "gaps") == "40-100" and number(shown, "gaps.0.unplaced") == "37.5"
    expect number(shown, "top") == "100"
    expect bo.get("{chart}/gaps").status() == 403 and atlas.get("{chart}/gaps").status() == 403
  })
}

test "the lead, and nobody else, sees who would pay a loss" with scenarios {
  with_server(() => {
    Placement { chart, ann, bo, atlas, .. } = set_up_placement()
    record_offer(bo, chart, offer_of("atlas", 60))
    record_offer(bo, chart, offer_of("boreal", 10))

    shown = ann.get("{chart}/loss?amount=120.50")
    expect shown.json_at("payments") == `{"atlas":60.00,"boreal":10.00}`
    expect number(shown, "uncovered") == "50.5" and number(shown, "layers.0.uncovered") == "30"
    for bad in ["", "-1", "0.001", "1000000000000.01", "much"] {
      expect ann.get("{chart}/loss?amount={bad}").status() == 400
    }

    for other in [bo, atlas] { expect other.get("{chart}/loss?amount=1").status() == 403 }
  })
}

test "an insurer sees its own shares, and the new terms for an unconfirmed offer" with scenarios {
  with_server(() => {
    Placement { chart, bo, atlas, boreal, .. } = set_up_placement()
    for at in [20, 40] {
      expect bo.post("{chart}/layers/split", json.object().put("at", at).finish()).status() == 200
    }

    record_offer(bo, chart, offer_of("atlas", 75).on(0, 20))
    record_offer(bo, chart, offer_of("boreal", 50).on(0, 20))
    record_offer(bo, chart, offer_of("atlas", 10).on(40, 100))
    expect bo.post("{chart}/layers/split", `{"at":70}`).status() == 200

    shown = atlas.get("{chart}/participation")
    expect bands(shown, "offers") == "0-20 40-100" and not shown.contains("boreal")
    expect number(shown, "offers.0.share") == "60" and number(shown, "offers.0.max_payment") == "12"
    expect shown.text_at("offers.1.status") == "unconfirmed"
      and number(shown, "offers.1.max_payment") == "0"
    expect bands(shown, "layers") == "0-20 40-70 70-100"
    expect bands(boreal.get("{chart}/participation"), "layers") == "0-20"
    expect bo.get("{chart}/participation").status() == 403
  })
}

test "an insurer sees the present prices of its own layers, and of no others" with scenarios {
  with_server(() => {
    Placement { chart, bo, boreal, .. } = set_up_fully_placed()
    own = "{chart}/participation"
    shown = boreal.get(own)
    expect rows(shown, "offers", "reason price") == "null 600000 at 12.5"
    expect rows(shown, "offers", "gross commission net") == "360000 45000 315000"
    expect rows(shown, "layers", "from to price") == "10000000 50000000 600000 at 12.5"
    expect post_price(bo, chart, 0, ten_m, priced(900_000, 10), was: lower_price).status() == 200
    expect boreal.get(own).body == shown.body

    cut_price = priced(500_000, 12.5)
    expect post_price(bo, chart, ten_m, fifty_m, cut_price, was: upper_price).status() == 200
    expect rows(boreal.get(own), "offers", "reason price") == "price 600000 at 12.5"
    expect rows(boreal.get(own), "layers", "price") == "500000 at 12.5"

    expect post_price(bo, chart, ten_m, fifty_m, upper_price, was: cut_price).status() == 200
    expect rows(boreal.get(own), "offers", "reason") == "reconfirm"

    expect bo.post("{chart}/layers/split", `{"at":30000000}`).status() == 200
    expect rows(boreal.get(own), "offers", "reason") == "band"
    expect rows(boreal.get(own), "layers", "price") == "null, null"
  })
}
