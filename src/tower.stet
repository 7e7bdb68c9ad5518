// A chart's stack of layers, and every offer on it.
part tower_lemmas

import server/store
import ./boundaries { Edit }
import ./layer { Layer }
import ./offer { Offer }
import ./terms { ChartCurrency, Figures }
import ./units { Amount, Band, Currency, Price }

// An offer is confirmed while it's in a layer. It moves to `unconfirmed` when that layer's band or
// price changes, or the chart's currency does, and nothing moves it back.
pub type Tower { pub readonly layers: List<Layer>, pub readonly unconfirmed: List<Offer> = [] }
  // The layers run from 0 to the top, with no overlap and nothing left out.
  claim @layers.size >= 1 and @layers[0].band.from == 0
  claim every i in 1..@layers.size { @layers[i - 1].band.to == @layers[i].band.from }

  // No edit loses more than one offer, rewrites one, or changes one's status but by its layer.
  claim every method { @may_follow(old self) }

pub Tower is store.Row

pub type Top = Amount where it > 0

pub fn Tower.new(top: Top) -> Tower { Tower { layers: [Layer(Band { from: 0, to: top })] } }

pub fn Tower.top(self) -> Amount { @layers[@layers.size - 1].band.to }

// 0, and then the top of each layer.
pub spec fn Tower.ladder(self) -> [Amount] { [0] + @layers.map(layer => layer.band.to) }

fn Tower.boundaries(self) -> List<Amount> {
  claim boundaries.is_ladder(result)
  claim result == @ladder()

  var amounts = @layers.map(layer => layer.band.from)
  amounts.push(@top())
  amounts
}

// Each layer's band and price, lowest first.
pub fn Tower.figures(self) -> List<Figures> { @layers.map(layer => layer.figures()) }

// The confirmed offers from the lowest layer up, and then the unconfirmed ones.
pub fn Tower.offers(self) -> List<Offer> {
  claim every offer: Offer { result.has(offer) == @holds(offer) }
  claim result.size == @offer_count()

  @layers.flat_map(layer => copy layer.offers) + @unconfirmed
}

pub spec fn Tower.is_confirmed(self, offer: Offer) -> Bool {
  any layer in @layers { layer.offers.has(offer) }
}

pub spec fn Tower.holds(self, offer: Offer) -> Bool {
  @is_confirmed(offer) or @unconfirmed.has(offer)
}

pub spec fn Tower.has_id(self, id: Str) -> Bool {
  any offer: Offer { @holds(offer) and offer.id == id }
}

fn Tower.is_unused(self, id: Str) -> Bool {
  claim result == not @has_id(id)

  @layers.all(layer => layer.offers.all(offer => offer.id != id))
    and @unconfirmed.all(offer => offer.id != id)
}

spec fn Tower.offer_count(self) -> Int {
  @layers.sum(layer => layer.offers.size) + @unconfirmed.size
}

pub spec fn Tower.has_layer(self, band: Band) -> Bool {
  any layer in @layers { layer.band == band }
}

// Whether a layer has exactly the band and the price that the offer was made on.
pub spec fn Tower.has_figures_of(self, offer: Offer) -> Bool {
  any layer in @layers { layer.band == offer.band and layer.price == offer.price }
}

// Whether a layer has all of the offer's terms. A new offer is confirmed just if one does.
pub spec fn Tower.has_terms_of(self, offer: Offer, chart_currency: ChartCurrency) -> Bool {
  @has_figures_of(offer) and chart_currency.is_meant_by(offer.currency)
}

// Whether the layers have the bands and the prices that they had in `was`.
pub spec fn Tower.keeps_figures_of(self, was: Tower) -> Bool {
  @layers.size == was.layers.size and every i, layer in was.layers {
    @layers[i].band == layer.band and @layers[i].price == layer.price
  }
}

// Whether every offer in `was`, but any whose id is `named`, is still here, and is confirmed just
// if it was before and its layer hasn't changed.
pub spec fn Tower.keeps_offers_of(self, was: Tower, named: Text?) -> Bool {
  every offer: Offer {
    if was.holds(offer) and offer.id != named {
      @holds(offer) and @is_confirmed(offer) == (was.is_confirmed(offer) and @has_figures_of(offer))
    }
  }
}

// Whether no offer has been edited or has become confirmed, and any new one has a new id and comes
// with no change of layers. So no edit can carry an insurer's answer over to new terms.
spec fn Tower.rewrites_nothing_in(self, was: Tower) -> Bool {
  every offer: Offer {
    if was.holds(offer) {
      @is_confirmed(offer) == (@holds(offer) and was.is_confirmed(offer) and @has_figures_of(offer))
    } else {
      not @holds(offer) or (not was.has_id(offer.id) and @keeps_figures_of(was))
    }
  }
}

// One change keeps every offer, or else leaves the layers alone and keeps all but one.
pub spec fn Tower.may_follow(self, was: Tower) -> Bool {
  opaque

  // A change to one chart leaves the others as they are.
  claim if self == was { result }

  @rewrites_nothing_in(was)
    and (@keeps_offers_of(was, none)
      or (@keeps_figures_of(was) and any id: Text { @keeps_offers_of(was, id) }))
}

// Whether this is `was`, with nothing changed but for any empty, unpriced layers on top.
pub spec fn Tower.extends(self, was: Tower) -> Bool {
  @unconfirmed == was.unconfirmed
    and @layers.size >= was.layers.size
    and every i, layer in @layers {
      if i < was.layers.size {
        layer == was.layers[i]
      } else {
        layer.offers.is_empty() and layer.price is none
      }
    }
}

// Whether each layer has the price that its band had in `was`, or none if that wasn't a layer.
pub spec fn Tower.keeps_prices_of(self, was: Tower) -> Bool {
  every layer in @layers {
    if was.has_layer(layer.band) { was.layers.has(layer) } else { layer.price is none }
  }
}

// Fails with a `boundaries.Conflict`, and then changes nothing.
pub fn Tower.redraw(edit self, change: Edit) {
  claim if fails { self == old self }

  // An edit is taken whenever it can be, and changes just the boundary that it names.
  claim succeeds == boundaries.allows((old self).ladder(), change)
  claim if succeeds {
    every amount: Amount {
      @ladder().has(amount) == boundaries.has_after((old self).ladder(), change, amount)
    }
  }

  // No offer is lost, and none becomes confirmed.
  claim every offer: Offer { @holds(offer) == (old self).holds(offer) }
  claim every offer: Offer {
    if @is_confirmed(offer) { (old self).is_confirmed(offer) }
  }

  // A layer whose band hasn't changed keeps its price and its offers.
  claim every was in (old self).layers {
    if @layers.any(layer => layer.band == was.band) { @layers.has(was) }
  }

  // Any other layer has no price.
  claim @keeps_prices_of(old self)

  // The offers on the other layers become unconfirmed, and no others do.
  claim every offer: Offer {
    @unconfirmed.has(offer)
      == ((old @unconfirmed).has(offer)
        or ((old self).is_confirmed(offer) and not @has_figures_of(offer)))
  }

  claim @keeps_offers_of(old self, none)
  claim if succeeds and change is :add(band) { @extends(old self) and @has_layer(band) }

  next = boundaries.edited(@boundaries(), change)
  layers = List.filled_by(next.size - 1, i => @layer_for(Band { from: next[i], to: next[i + 1] }))
  prove every was in @layers {
    layers.has(was) == any layer in layers { layer.band == was.band }
  }

  // Adding a layer leaves the others where they were.
  prove if change is :add(_) {
    layers.size >= @layers.size and every i, was in @layers { layers[i] == was }
  }

  // No old layer has the added one's band, so it starts empty.
  prove if change is :add(_) and layers.size > @layers.size {
    layers.size == @layers.size + 1 and layers[@layers.size].offers.is_empty()
  }

  for layer in @layers {
    invariant if change is :add(_) { @unconfirmed == old @unconfirmed }

    if not layers.has(layer) { @unconfirmed.extend(layer.offers) }
  }

  @layers = layers
}

// The layer that has exactly this band, or else a new one with no offers and no price.
fn Tower.layer_for(self, band: Band) -> Layer {
  claim result.band == band
  claim if band.to > @top() { result.offers.is_empty() and result.price is none }
  claim if @has_layer(band) {
    @layers.has(result)
  } else {
    result.offers.is_empty() and result.price is none
  }

  claim every layer in @layers {
    if layer.band == band { result == layer }
  }

  @layers.first_where(layer => layer.band == band) else Layer(band)
}

// `was` is the price that the broker saw on the layer, and `currency` is the one that they named.
pub data Pricing { band: Band, price: Price, was: Price?, currency: Currency? }

pub type PriceConflict = no_such_layer | price_changed

// Whether a pricing has to be taken.
pub spec fn Tower.can_reprice(self, pricing: Pricing, chart_currency: ChartCurrency) -> Bool {
  chart_currency.is_meant_by(pricing.currency) and any layer in @layers {
    layer.band == pricing.band and (layer.price == pricing.was or layer.price == pricing.price)
  }
}

// Whether this is `was` with that layer at that price. If it had another or none, its offers are
// now unconfirmed. Every other layer and offer is as it was.
pub spec fn Tower.reprices(self, was: Tower, pricing: Pricing) -> Bool {
  @layers.size == was.layers.size and every i, layer in was.layers {
    if layer.band != pricing.band {
      @layers[i] == layer
    } else if layer.price == pricing.price {
      self == was
    } else {
      @layers[i].band == layer.band
        and @layers[i].price == pricing.price
        and @layers[i].offers.is_empty()
        and @unconfirmed == was.unconfirmed + layer.offers
    }
  }
}

// Fails with a `CurrencyConflict` or a `PriceConflict`.
pub fn Tower.reprice(edit self, pricing: Pricing, chart_currency: ChartCurrency) {
  claim if fails { self == old self }
  claim succeeds == (old self).can_reprice(pricing, chart_currency)
  claim if succeeds { @reprices(old self, pricing) }

  // No offer is lost, and none becomes confirmed.
  claim every offer: Offer { @holds(offer) == (old self).holds(offer) }
  claim @keeps_offers_of(old self, none)

  if chart_currency.conflict_with(pricing.currency) is some(conflict) { fail conflict }
  index =
    @layers.find_where(layer => layer.band == pricing.band) else fail PriceConflict.no_such_layer

  // Two brokers may set the same price.
  if @layers[index].price == pricing.price { return }
  if @layers[index].price != pricing.was { fail PriceConflict.price_changed }
  @unconfirmed.extend(@layers[index].offers)
  @layers[index] = Layer(pricing.band, pricing.price)
}

// Whether this has just the bands, prices and offers of `was`, and none of them is confirmed.
pub spec fn Tower.unconfirms_all_of(self, was: Tower) -> Bool {
  @keeps_figures_of(was) and every offer: Offer {
    @holds(offer) == was.holds(offer) and not @is_confirmed(offer)
  }
}

// Every band and price keeps its number, but is now another sum of money than the insurers agreed
// to. So no offer is confirmed.
pub fn Tower.in_new_currency(self) -> Tower {
  claim result.unconfirms_all_of(self)

  Tower { layers: @layers.map(layer => Layer(layer.band, layer.price)), unconfirmed: @offers() }
}

pub type Refusal = no_such_offer | other_insurer | offer_exists | over_guaranteed | too_many_offers

const max_offers = 2_000

// Whether a new offer has to be taken.
pub spec fn Tower.has_room_for(self, offer: Offer, chart_currency: ChartCurrency) -> Bool {
  is_repeat = any other: Offer {
    @holds(other) and other.insurer.id == offer.insurer.id and other.band == offer.band
  }

  is_over_guaranteed = @has_terms_of(offer, chart_currency) and any layer in @layers {
    layer.band == offer.band
      and layer.offers.sum(other => other.guaranteed) + offer.guaranteed > 100
  }

  not is_repeat and not is_over_guaranteed and @offer_count() < 2_000
}

// Whether this is `was` with one more offer, which is confirmed if it has to be, and is otherwise
// unconfirmed. Every layer and every other offer is as it was.
pub spec fn Tower.adds(self, was: Tower, offer: Offer, chart_currency: ChartCurrency) -> Bool {
  is_cover = was.has_terms_of(offer, chart_currency)
  @keeps_figures_of(was)
    and @unconfirmed == if is_cover { was.unconfirmed } else { was.unconfirmed + [offer] }
    and every i, layer in was.layers {
      @layers[i].offers
        == if is_cover and layer.band == offer.band { layer.offers + [offer] } else { layer.offers }
    }
}

// Whether this is `was` without the offer that has this id. Every layer and every other offer is as
// it was.
pub spec fn Tower.drops(self, was: Tower, id: Str) -> Bool {
  @keeps_figures_of(was)
    and @unconfirmed == was.unconfirmed.filter(offer => offer.id != id)
    and every i, layer in was.layers {
      @layers[i].offers == layer.offers.filter(offer => offer.id != id)
    }
}

// If no layer has the offer's terms, as when another broker has just changed them, the offer is
// kept as unconfirmed. That's how it would have ended had it arrived first.
// allow(slow-guard): no proof shows that a new id is unused, and this reads every offer anyway.
pub fn Tower.record(edit self, offer: Offer, chart_currency: ChartCurrency) {
  require @is_unused(offer.id)
  claim succeeds == (old self).has_room_for(offer, chart_currency)
  claim if succeeds { @adds(old self, offer, chart_currency) } else { self == old self }

  offers = @offers()
  if offers.any(other => other.insurer.id == offer.insurer.id and other.band == offer.band) {
    fail Refusal.offer_exists
  }

  if offers.size >= max_offers { fail Refusal.too_many_offers }
  agreed = offer.terms()
  found = @layers.find_where(layer => agreed.are_met_by(layer.figures(), chart_currency))
  if found is some(index) {
    // No other layer has that band.
    prove every i, layer in @layers { (layer.band == offer.band) == (i == index) }

    if not @layers[index].add(offer) { fail Refusal.over_guaranteed }
  } else {
    @unconfirmed.push(offer)
  }
}

// Returns the offer that had this id, or none if there was none.
pub fn Tower.withdraw(edit self, id: Str) -> Offer? {
  claim (result is not none) == (old self).has_id(id)
  claim if result is some(found) {
    found.id == id and (old self).holds(found) and @drops(old self, id)
  } else {
    self == old self
  }

  withdrawn = try @offers().first_where(offer => offer.id == id)
  @layers = @layers.map(layer => layer.without(id))
  @unconfirmed.retain(offer => offer.id != id)
  proof withdrawing_keeps_the_rest(old self, self, id)
  withdrawn
}

// Whether the id is of one of this insurer's offers, and there's room for the new one without it.
pub spec fn Tower.can_replace(self, id: Str, offer: Offer, chart_currency: ChartCurrency) -> Bool {
  is_own = every earlier: Offer {
    if @holds(earlier) and earlier.id == id { earlier.insurer.id == offer.insurer.id }
  }

  @has_id(id) and is_own and every rest: Tower {
    if rest.drops(self, id) { rest.has_room_for(offer, chart_currency) }
  }
}

// Whether this is `was` after a withdrawal, and then a new offer from the same insurer.
pub spec fn Tower.replaces(
  self,
  was: Tower,
  id: Str,
  offer: Offer,
  chart_currency: ChartCurrency,
) -> Bool {
  is_own = any earlier: Offer {
    was.holds(earlier) and earlier.id == id and earlier.insurer.id == offer.insurer.id
  }

  is_own and any between: Tower {
    between.drops(was, id)
      and between.has_room_for(offer, chart_currency)
      and @adds(between, offer, chart_currency)
  }
}

// Records an insurer's new answer in place of an earlier one. Of two brokers who replace the same
// offer, the second is refused.
// allow(slow-guard): as in `record`.
pub fn Tower.replace(edit self, id: Str, offer: Offer, chart_currency: ChartCurrency) {
  require @is_unused(offer.id)
  claim if (old self).can_replace(id, offer, chart_currency) { succeeds }
  claim if succeeds { @replaces(old self, id, offer, chart_currency) } else { self == old self }

  var next = self
  earlier = next.withdraw(id) else fail Refusal.no_such_offer
  if earlier.insurer.id != offer.insurer.id { fail Refusal.other_insurer }
  next.record(offer, chart_currency)
  proof replacing_keeps_the_rest(self, next, id, offer, chart_currency)
  self = next
}
