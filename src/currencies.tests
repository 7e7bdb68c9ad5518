// Offers and pricings that name their currency, or were sent before their chart's was corrected.
import json
import tasks
import server/scenarios { TestClient }
import ./scenes {
  Placement, fields, fifty_m, is_conflict, number, offer_of, payments, post_offer, post_price,
  priced, record_offer, restart, rows, set_up_two_layers, ten_m, upper_offer, upper_price,
  with_server,
}
import ./units { Money, Price }

with scenarios

fn correct_currency(lead: TestClient, chart: Str, currency: Str) {
  expect lead.patch(chart, json.object().put("currency", currency).finish()).status() == 200
}

test "a late offer in the old currency is unconfirmed, until it's recorded in the new one" {
  with_server(() => {
    Placement { chart, ann, bo, .. } = set_up_two_layers()
    correct_currency(ann, chart, "GBP")
    late = post_offer(bo, chart, upper_offer().naming("USD"))
    expect late.status() == 201
    expect fields(late, "status reason share gross") == "unconfirmed reconfirm 0 0"
    expect number(ann.get("{chart}/loss?amount=20000000"), "uncovered") == "20000000"

    still_late = post_offer(bo, chart, upper_offer().naming("USD").replacing(late.text_at("id")))
    expect fields(still_late, "status reason share gross") == "unconfirmed reconfirm 0 0"
    again = post_offer(bo, chart, upper_offer().naming("GBP").replacing(still_late.text_at("id")))
    expect fields(again, "status reason share gross") == "confirmed null 40 240000"
    expect payments(ann, chart) == `{"atlas":4000000.00}`
  })
}

test "once a chart's currency has changed, an offer has to name one, even if it's changed back" {
  with_server(() => {
    Placement { chart, ann, bo, .. } = set_up_two_layers()
    expect ann.patch(chart, `{"name":"Harbour","currency":"USD"}`).status() == 200
    expect post_offer(bo, chart, upper_offer()).text_at("status") == "confirmed"

    correct_currency(ann, chart, "GBP")
    before = bo.get("{chart}/layers").body
    expect is_conflict(post_offer(bo, chart, upper_offer("boreal", 30)), "currency_needed")
    null_currency = `{"insurer":"boreal","from":0,"to":10000000,"offered":30,"currency":null}`
    expect is_conflict(bo.post("{chart}/offers", null_currency), "currency_needed")

    restart()
    expect is_conflict(post_offer(bo, chart, upper_offer("boreal", 30)), "currency_needed")
    for body in [`{"currency":"USD"}`, `{"name":"Port"}`, `{"currency":"USD"}`] {
      expect ann.patch(chart, body).status() == 200
      expect is_conflict(post_offer(bo, chart, upper_offer("boreal", 30)), "currency_needed")
    }

    expect post_offer(bo, chart, upper_offer("boreal", 30).naming("usd")).status() == 400
    expect bo.get("{chart}/layers").body == before
    expect post_offer(bo, chart, upper_offer("boreal", 30).naming("USD")).text_at("status")
      == "confirmed"
    expect payments(ann, chart) == `{"boreal":3000000.00}`
    expect rows(bo.get("{chart}/layers"), "unconfirmed", "insurer") == "atlas"
  })
}

test "a pricing in another currency is refused, even if the layer already has that price" {
  with_server(() => {
    Placement { chart, ann, bo, .. } = set_up_two_layers()
    price = priced(900_000, 0)
    expect is_conflict(post_price(bo, chart, 0, ten_m, price, currency: "GBP"), "currency_changed")

    correct_currency(ann, chart, "GBP")
    before = bo.get("{chart}/layers").body

    // These are unpriced, at that price already, at another price than `was`, and not a layer.
    pricings: List<(Money, Money, Price)> = [
      (0, ten_m, price),
      (ten_m, fifty_m, upper_price),
      (ten_m, fifty_m, price),
      (0, 5_000_000, price),
    ]
    for (from, to, new) in pricings {
      expect is_conflict(post_price(bo, chart, from, to, new, currency: "USD"), "currency_changed")
      expect is_conflict(post_price(bo, chart, from, to, new), "currency_needed")
      expect post_price(bo, chart, from, to, new, currency: "gbp").status() == 400
    }

    expect bo.get("{chart}/layers").body == before
    saved = post_price(bo, chart, 0, ten_m, price, currency: "GBP")
    expect saved.status() == 200 and rows(saved, "layers", "price") == "900000 at 0, 600000 at 12.5"
  })
}

test "an offer's missing currency is refused before its other conflicts" {
  with_server(() => {
    Placement { chart, ann, bo, .. } = set_up_two_layers()
    id = post_offer(bo, chart, upper_offer()).text_at("id")
    correct_currency(ann, chart, "GBP")
    conflicts: List<(Text, Text?, Text)> = [
      ("nobody", none, "no_such_insurer"),
      ("atlas", none, "offer_exists"),
      ("atlas", "unused", "no_such_offer"),
      ("boreal", id, "other_insurer"),
    ]
    for (insurer, replaces, code) in conflicts {
      unnamed = upper_offer(insurer).replacing(replaces)
      expect is_conflict(post_offer(bo, chart, unnamed), "currency_needed")
      expect is_conflict(post_offer(bo, chart, unnamed.naming(each("USD", "GBP"))), code)
    }
  })
}

test "an offer that arrives before its chart has its currency stays unconfirmed" {
  with_server(() => {
    Placement { chart, ann, bo, .. } = set_up_two_layers()
    early = post_offer(bo, chart, upper_offer().naming("GBP"))
    expect early.status() == 201 and early.text_at("status") == "unconfirmed"
    correct_currency(ann, chart, "GBP")
    expect bo.get("{chart}/layers").json_at("unconfirmed") == "[{early.body}]"
    expect payments(ann, chart) == `{}`
  })
}

test "a guarantee in another currency isn't counted" {
  with_server(() => {
    Placement { chart, bo, .. } = set_up_two_layers()
    record_offer(bo, chart, offer_of("atlas", 60).on(0, ten_m).guaranteeing(60).naming("USD"))
    second = offer_of("boreal", 60).on(0, ten_m).guaranteeing(60)
    expect is_conflict(post_offer(bo, chart, second), "over_guaranteed")
    expect post_offer(bo, chart, second.naming("GBP")).text_at("status") == "unconfirmed"
  })
}

test "an offer that crosses with a new currency is never cover, whichever is first" {
  currency: Text? = each(none, "USD")
  with_server(() => {
    Placement { chart, ann, bo, .. } = set_up_two_layers()
    (correction, offer) = simulate(
      only: [],
      () => tasks.all(
        () => ann.patch(chart, `{"currency":"GBP"}`),
        () => post_offer(bo, chart, upper_offer().naming(currency)),
      ),
    )
    expect correction.status() == 200 and payments(ann, chart) == `{}`
    if offer.status() == 201 {
      expect rows(bo.get("{chart}/layers"), "unconfirmed", "id") == offer.text_at("id")
    } else {
      expect currency is none and is_conflict(offer, "currency_needed")
    }
  })
}
