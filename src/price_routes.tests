// Pricing a layer, and what that does to its offers.
import tasks
import server/scenarios
import ./scenes {
  Placement, fields, fifty_m, is_conflict, lower_price, number, offer_of, post_offer, post_price,
  priced, restart, rows, set_up_fully_placed, set_up_placement, sign_up, ten_m, upper_offer,
  upper_price, with_server,
}
import ./units { Price }

with scenarios

test "offers at their layers' prices earn their shares of the premium, and outlast a restart" {
  with_server(() => {
    Placement { chart, bo, .. } = set_up_fully_placed()
    shown = bo.get("{chart}/layers")
    expect rows(shown, "layers", "price") == "1000000 at 10, 600000 at 12.5"
    expect rows(shown, "layers.0.offers", "status reason price") == "confirmed null 1000000 at 10"
    expect rows(shown, "layers.1.offers", "status reason") == "confirmed null, confirmed null"
    expect rows(shown, "layers.0.offers", "gross commission net") == "1000000 100000 900000"
    expect rows(shown, "layers.1.offers", "gross commission net")
      == "240000 30000 210000, 360000 45000 315000"

    restart()
    expect bo.get("{chart}/layers").body == shown.body
  })
}

test "a new price unconfirms a layer's offers, and the old price doesn't bring them back" {
  with_server(() => {
    Placement { chart, ann, bo, .. } = set_up_fully_placed()
    cut_price = priced(500_000, 12.5)
    cut = post_price(bo, chart, ten_m, fifty_m, cut_price, was: upper_price)
    expect rows(cut, "layers", "price placed") == "1000000 at 10 100, 500000 at 12.5 0"
    expect rows(cut, "unconfirmed", "insurer price")
      == "atlas 600000 at 12.5, boreal 600000 at 12.5"
    expect rows(cut, "unconfirmed", "reason gross commission net") == "price 0 0 0, price 0 0 0"
    expect rows(ann.get("{chart}/gaps"), "gaps", "from to unplaced") == "10000000 50000000 100"
    loss = ann.get("{chart}/loss?amount=20000000")
    expect loss.json_at("payments") == `{"atlas":10000000.00}`
    expect number(loss, "uncovered") == "10000000"

    restored = post_price(bo, chart, ten_m, fifty_m, upper_price, was: cut_price)
    expect rows(restored, "unconfirmed", "insurer reason") == "atlas reconfirm, boreal reconfirm"

    replaces = restored.text_at("unconfirmed.1.id")
    again = post_offer(bo, chart, upper_offer("boreal", 80).replacing(replaces))
    expect fields(again, "status share gross commission net") == "confirmed 80 480000 60000 420000"
  })
}

test "a pricing has to name a layer and the price that it has, unless it changes nothing" {
  with_server(() => {
    Placement { chart, bo, .. } = set_up_fully_placed()
    before = bo.get("{chart}/layers").body
    stale_prices: List<Price?> = [none, priced(600_000, 10)]
    for was in stale_prices {
      same = post_price(bo, chart, ten_m, fifty_m, upper_price, was)
      expect same.status() == 200 and same.body == before
      raised = post_price(bo, chart, ten_m, fifty_m, priced(700_000, 12.5), was)
      expect is_conflict(raised, "price_changed")
      expect is_conflict(
        post_price(bo, chart, ten_m, 40_000_000, upper_price, was),
        "no_such_layer",
      )
    }

    expect bo.get("{chart}/layers").body == before

    // The brokerage is as much a part of the price as the premium is.
    changed = post_price(bo, chart, ten_m, fifty_m, priced(600_000, 15), was: upper_price)
    expect rows(changed, "unconfirmed", "insurer from") == "atlas 10000000, boreal 10000000"
    expect rows(changed, "layers.0.offers", "insurer status") == "atlas confirmed"
  })
}

test "a price has to make sense, and be set by a broker" {
  with_server(() => {
    Placement { chart, bo, boreal, .. } = set_up_fully_placed()
    before = bo.get("{chart}/layers").body
    band = `{"from":10000000,"to":50000000`
    for bad in [
      `{"premium":0}`,
      `{"premium":0.001}`,
      `{"premium":1000000000000.01}`,
      `{"premium":1,"brokerage":100.0001}`,
      `{"premium":1,"brokerage":-1}`,
      `{"premium":1,"brokrage":10}`,
      `{"brokerage":10}`,
    ] {
      for (route, rest) in [
        ("layers/price", `,"price":`),
        ("layers/price", `,"price":{"premium":600000,"brokerage":12.5},"was":`),
        ("offers", `,"insurer":"cedar","offered":10,"price":`),
      ] {
        expect bo.post("{chart}/{route}", band + rest + bad + `}`).status() == 400
      }
    }

    for rest in [`}`, `,"price":null}`] {
      expect bo.post("{chart}/layers/price", band + rest).status() == 400
    }

    for to in [0, ten_m] {
      expect post_price(bo, chart, ten_m, to, upper_price).status() == 400
    }

    expect post_price(boreal, chart, 0, ten_m, upper_price, lower_price).status() == 403
    expect post_price(sign_up("zed"), chart, 0, ten_m, upper_price, lower_price).status() == 404
    expect bo.get("{chart}/layers").body == before
  })
}

test "a layer's first price needs a `was` of none, and unconfirms its offers" {
  with_server(() => {
    Placement { chart, bo, .. } = set_up_placement()
    unpriced = post_offer(bo, chart, offer_of("atlas", 40))
    expect fields(unpriced, "status price gross commission net") == "confirmed null 0 0 0"
    early = post_offer(bo, chart, offer_of("boreal", 40).at(priced(6, 0)))
    expect early.text_at("status") == "unconfirmed"
    expect is_conflict(
      post_price(bo, chart, 0, 100, priced(6, 0), was: priced(6, 0)),
      "price_changed",
    )

    first = bo.post("{chart}/layers/price", `{"from":0,"to":100,"price":{"premium":6},"was":null}`)
    expect rows(first, "layers", "price placed") == "6 at 0 0"
    expect rows(first, "unconfirmed", "insurer reason") == "boreal reconfirm, atlas price"
  })
}

test "an offer at another price is kept unconfirmed, and its guarantee isn't counted" {
  with_server(() => {
    Placement { chart, bo, .. } = set_up_fully_placed()
    before = bo.get("{chart}/layers").json_at("layers")
    asked = priced(650_000, 12.5)
    cedar = upper_offer("cedar", 70).guaranteeing(70)
    first = post_offer(bo, chart, cedar.at(asked))
    expect first.status() == 201
      and fields(first, "status reason price") == "unconfirmed price 650000 at 12.5"
    expect bo.get("{chart}/layers").json_at("layers") == before

    second = post_offer(bo, chart, upper_offer("cedar", 10))
    expect is_conflict(second, "offer_exists")
    matched = post_offer(bo, chart, cedar.replacing(first.text_at("id")))
    expect is_conflict(matched, "over_guaranteed")
    expect fields(post_offer(bo, chart, offer_of("cedar", 10).on(0, ten_m)), "status reason")
      == "unconfirmed price"

    raised = post_price(bo, chart, ten_m, fifty_m, asked, was: upper_price)
    expect fields(raised, "insurer offered reason", "unconfirmed.0.") == "cedar 70 reconfirm"
    expect raised.int_at("layers.1.offers.size") == 0
  })
}

test "a layer keeps its price for just as long as it keeps its band" {
  with_server(() => {
    Placement { chart, bo, .. } = set_up_fully_placed()
    before = bo.get("{chart}/layers")
    expect bo.post("{chart}/layers/split", `{"at":10000000}`).body == before.body
    expect bo.post("{chart}/layers/add", `{"from":10000000,"to":50000000}`).body == before.body
    added = bo.post("{chart}/layers/add", `{"from":50000000,"to":80000000}`)
    expect rows(added, "layers", "price") == "1000000 at 10, 600000 at 12.5, null"
    expect added.json_at("layers.1") == before.json_at("layers.1")

    split = bo.post("{chart}/layers/split", `{"at":30000000}`)
    expect rows(split, "layers", "price") == "1000000 at 10, null, null, null"
    expect rows(split, "unconfirmed", "insurer reason") == "atlas band, boreal band"

    joined = bo.post("{chart}/layers/join", `{"at":30000000}`)
    expect rows(joined, "layers", "price") == "1000000 at 10, null, null"
    expect rows(joined, "unconfirmed", "insurer reason") == "atlas price, boreal price"
    for shown in [added, split, joined] {
      expect shown.json_at("layers.0") == before.json_at("layers.0")
    }

    moved = bo.post("{chart}/layers/move", `{"from":10000000,"to":10000000.01}`)
    expect rows(moved, "layers", "price") == "null, null, null"
  })
}

test "two brokers who price a layer at once both succeed only if it's the same price" {
  prices = [priced(5, 10), priced(5, each(10, 20))]
  with_server(() => {
    Placement { chart, ann, bo, .. } = set_up_placement()
    brokers = [ann, bo]
    statuses = simulate(only: [], () => tasks.map_index(2, i => {
      post_price(brokers[i], chart, 0, 100, prices[i]).status()
    }))

    expect statuses.sorted() == if prices[0] == prices[1] { [200, 200] } else { [200, 409] }
    expect rows(ann.get("{chart}/layers"), "layers", "price")
      == if statuses[0] == 200 { "5 at 10" } else { "5 at 20" }
  })
}

test "an offer that crosses with a new price ends up unconfirmed, whichever is first" {
  with_server(() => {
    Placement { chart, ann, bo, .. } = set_up_placement()
    expect post_price(ann, chart, 0, 100, priced(5, 10)).status() == 200
    statuses = simulate(
      only: [],
      () => tasks.all(
        () => post_price(ann, chart, 0, 100, priced(4, 10), was: priced(5, 10)).status(),
        () => post_offer(bo, chart, offer_of("atlas", 30).at(priced(5, 10))).status(),
      ),
    )
    expect statuses == (200, 201)
    expect rows(ann.get("{chart}/layers"), "unconfirmed", "insurer price") == "atlas 5 at 10"
  })
}
