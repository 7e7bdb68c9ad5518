import ./samples { offer_by, tower_with, usd }

test "an edit unconfirms the offers on the layers that it changes, and no others" {
  (low, middle, high) =
    (offer_by("a", 0, 10, 20), offer_by("a", 10, 50, 30), offer_by("b", 50, 100, 40))
  cases: List<(Edit, List<Offer>)> = [
    (:split(20), [middle]),
    (:split(50), []),
    (:move(10, 11), [low, middle]),
    (:move(10, 10), []),
    (:move(100, 200), [high]),
    (:join(50), [middle, high]),
    (:add(Band { from: 100, to: 200 }), []),
    (:add(middle.band), []),
  ]
  for (change, unconfirmed) in cases {
    var tower = tower_with([low, middle, high])
    tower.redraw(change)
    expect tower.unconfirmed == unconfirmed and tower.offers().size == 3
  }
}

test "an offer stays unconfirmed when its layer is changed back, until it's recorded again" {
  first = offer_by("a", 0, 10, 20)
  var tower = tower_with([first])
  tower.redraw(:move(10, 15))
  tower.redraw(:move(15, 10))
  expect tower.unconfirmed == [first] and tower.layers[0].offers == []

  again = Offer { ..first, id: "again" }
  tower.replace(first.id, again, usd)
  expect tower.unconfirmed == [] and tower.layers[0].offers == [again]
}

test "an offer and an edit of the layers merge the same way in either order" {
  change: Edit = each(:split(5), :split(20), :move(10, 30), :move(50, 70), :join(10), :join(50))
  made = each(offer_by("a", 0, 10, 20), offer_by("a", 10, 50, 30, 30), offer_by("a", 50, 100, 40))
  var offer_first = tower_with([made]), edit_first = tower_with([])
  offer_first.redraw(change)
  edit_first.redraw(change)
  edit_first.record(made, usd)
  expect offer_first == edit_first
}

test "an offer and a change of its layer's price merge the same way in either order" {
  made = each(offer_by("a", 0, 10, 20), offer_by("a", 10, 50, 30, 30))
  pricing = Pricing {
    band: Band { from: 10, to: 50 },
    price: Price { premium: 5 },
    was: none,
    currency: none,
  }

  var offer_first = tower_with([made]), price_first = tower_with([])
  offer_first.reprice(pricing, usd)
  price_first.reprice(pricing, usd)
  price_first.record(made, usd)
  expect offer_first == price_first
  expect offer_first.unconfirmed.has(made) == (made.band == pricing.band)
}

test "a new currency keeps every band, price and offer, and leaves no offer confirmed" {
  price = Price { premium: 5 }
  (unpriced, stale) = (offer_by("a", 0, 10, 20, 20), offer_by("b", 0, 20, 40))
  priced = Offer { ..offer_by("a", 10, 50, 30), price }
  var tower = tower_with([unpriced, stale])
  tower.reprice(Pricing { band: priced.band, price, was: none, currency: none }, usd)
  tower.record(priced, usd)
  expect tower.unconfirmed == [stale]

  corrected = tower.in_new_currency()
  expect corrected.figures() == tower.figures()
  expect corrected.layers.all(layer => layer.offers.is_empty())
  expect corrected.unconfirmed == [unpriced, priced, stale]
}

test "an offer is only overwritten by naming it" {
  first = offer_by("a", 0, 10, 20)
  second = Offer { ..first, id: "second", offered: 25 }
  var tower = tower_with([first])
  expect tower.record(second, usd) fails :offer_exists
  expect tower.replace(first.id, offer_by("b", 0, 10, 5), usd) fails :other_insurer
  tower.replace(first.id, second, usd)
  expect tower.replace(first.id, Offer { ..first, id: "third" }, usd) fails :no_such_offer
  expect tower.offers() == [second]
}

test "a layer's guarantees can come to 100%, and no more" {
  var tower = tower_with([offer_by("a", 0, 10, 70, 60)])
  expect tower.record(offer_by("b", 0, 10, 50, 40.0001), usd) fails :over_guaranteed
  tower.record(offer_by("b", 0, 10, 50, 40), usd)
  tower.record(offer_by("c", 0, 10, 50), usd)
  expect tower.layers[0].offers.size == 3
}

test "a chart has at most 2,000 offers" {
  var tower = tower_with(List.filled_by(2_000, i => offer_by("{i}", 0, 10, 1)))
  expect tower.record(offer_by("a", 0, 20, 1), usd) fails :too_many_offers
}
