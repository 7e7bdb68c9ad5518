import server/scenarios
import ./scenes {
  Placement, bands, bring_in, fields, fifty_m, number, offer_of, post_offer, post_price, priced,
  record_offer, restart, rows, set_up_fully_placed, set_up_placement, sign_up, ten_m, upper_offer,
  upper_price, with_server,
}

with scenarios

const sums = "premium gross commission net unplaced rounding"

test "the lead, and nobody else, sees the premiums by layer, by insurer and in all" {
  with_server(() => {
    Placement { chart, ann, bo, boreal, .. } = set_up_fully_placed()
    shown = ann.get("{chart}/premiums")
    expect fields(shown, sums) == "1600000 1600000 175000 1425000 0 0"
    expect bands(shown, "layers") == "0-10000000 10000000-50000000"
    expect rows(shown, "layers", sums)
      == "1000000 1000000 100000 900000 0 0, 600000 600000 75000 525000 0 0"
    expect fields(shown, "gross commission net", "insurers.atlas.") == "1240000 130000 1110000"
    expect fields(shown, "gross commission net", "insurers.boreal.") == "360000 45000 315000"
    expect not shown.contains("cedar") and shown.json_at("unpriced") == "[]"

    for other in [bo, boreal] { expect other.get("{chart}/premiums").status() == 403 }
    expect sign_up("zed").get("{chart}/premiums").status() == 404

    restart()
    expect ann.get("{chart}/premiums").body == shown.body
  })
}

test "a repriced layer's premium is unplaced until its offers are recorded again" {
  with_server(() => {
    Placement { chart, ann, bo, .. } = set_up_fully_placed()
    cut_price = priced(500_000, 12.5)
    expect post_price(bo, chart, ten_m, fifty_m, cut_price, was: upper_price).status() == 200
    cut = ann.get("{chart}/premiums")
    expect fields(cut, sums) == "1500000 1000000 100000 900000 500000 0"
      and not cut.contains("boreal")

    restored = post_price(bo, chart, ten_m, fifty_m, upper_price, was: cut_price)
    expect number(ann.get("{chart}/premiums"), "unplaced") == "600000"

    replaces = restored.text_at("unconfirmed.1.id")
    record_offer(bo, chart, upper_offer("boreal", 80).replacing(replaces))
    expect number(ann.get("{chart}/premiums"), "unplaced") == "120000"
  })
}

test "the cents that rounding down leaves over are shown" {
  with_server(() => {
    Placement { chart, ann, bo, .. } = set_up_placement(top: 1_000)
    _ = bring_in(ann, chart, "cedar", "insurer")
    price = priced(100.01, 15)
    expect post_price(bo, chart, 0, 1_000, price).status() == 200
    offers = [
      post_offer(bo, chart, offer_of("atlas", 33.3333).on(0, 1_000).at(price)),
      post_offer(bo, chart, offer_of("boreal", 33.3333).on(0, 1_000).at(price)),
      post_offer(bo, chart, offer_of("cedar", 33.3334).on(0, 1_000).at(price)),
    ]
    for made in offers {
      expect fields(made, "gross commission net") == "33.33 4.99 28.34"
    }

    expect fields(ann.get("{chart}/premiums"), sums) == "100.01 99.99 14.97 85.02 0 0.02"

    expect bo.delete("{chart}/offers/{offers[2].text_at("id")}").status() == 204
    expect fields(ann.get("{chart}/premiums"), sums) == "100.01 66.66 9.98 56.68 33.33 0.02"
  })
}

test "the totals are exact above the limit on one amount" {
  with_server(() => {
    Placement { chart, ann, bo, .. } = set_up_placement(top: 200)
    most = priced(1_000_000_000_000, 0)
    for to in 1..=200 {
      expect bo.post("{chart}/layers/split", json.object().put("at", to).finish()).status() == 200
      expect post_price(bo, chart, Money(to - 1), Money(to), most).status() == 200
    }

    expect fields(ann.get("{chart}/premiums"), sums) == "200000000000000 0 0 0 200000000000000 0"

    // A float couldn't hold this one.
    expect post_price(bo, chart, 0, 1, priced(0.01, 0), was: most).status() == 200
    expect number(ann.get("{chart}/premiums"), "premium") == "199000000000000.01"
  })
}

test "a layer with no price is listed only if it has a confirmed offer" {
  with_server(() => {
    Placement { chart, ann, bo, .. } = set_up_placement()
    expect bo.post("{chart}/layers/split", `{"at":40}`).status() == 200
    record_offer(bo, chart, offer_of("atlas", 40).on(40, 100))
    record_offer(bo, chart, offer_of("atlas", 40).on(0, 40).at(priced(5, 0)))
    shown = ann.get("{chart}/premiums")
    expect bands(shown, "unpriced") == "40-100" and fields(shown, sums) == "0 0 0 0 0 0"
    expect shown.json_at("layers") == "[]" and shown.json_at("insurers") == `{}`
  })
}
