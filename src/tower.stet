// A chart's stack of layers, and every offer on it.
import server/store
import ./boundaries { Edit }
import ./layer { Layer, Offer }
import ./units { Amount, Band }

// An offer is confirmed while it's in a layer. It moves to `unconfirmed` when that layer changes,
// and nothing moves it back.
pub type Tower { pub readonly layers: List<Layer>, pub readonly unconfirmed: List<Offer> = [] }
  // The layers run from 0 to the top, with no overlap and nothing left out.
  claim @layers.size >= 1 and @layers[0].band.from == 0
  claim every i in 1..@layers.size { @layers[i - 1].band.to == @layers[i].band.from }

pub Tower is store.Row

pub type Top = Amount where it > 0

pub fn Tower.new(top: Top) -> Tower { Tower { layers: [Layer(Band { from: 0, to: top })] } }

pub fn Tower.top(self) -> Amount { @layers[@layers.size - 1].band.to }

// 0, and then the top of each layer.
pub spec fn Tower.ladder(self) -> [Amount] { [0] + @layers.map(layer => layer.band.to) }

fn Tower.boundaries(self) -> List<Amount> {
  claim boundaries.is_ladder(result)
  claim result == @ladder()

  var amounts = @layers.map(layer => layer.band.from)
  amounts.push(@top())
  amounts
}

// The confirmed offers from the lowest layer up, and then the unconfirmed ones.
pub fn Tower.offers(self) -> List<Offer> {
  @layers.flat_map(layer => copy layer.offers) + @unconfirmed
}

spec fn Tower.is_confirmed(self, offer: Offer) -> Bool {
  any layer in @layers { layer.offers.has(offer) }
}

spec fn Tower.holds(self, offer: Offer) -> Bool { @is_confirmed(offer) or @unconfirmed.has(offer) }

// Fails with a `boundaries.Conflict`, and then changes nothing.
pub fn Tower.redraw(edit self, change: Edit) {
  claim if fails { self == old self }

  // An edit is taken whenever it can be, and changes just the boundary that it names.
  claim succeeds == boundaries.allows((old self).ladder(), change)
  claim if succeeds {
    every amount: Amount {
      @ladder().has(amount) == boundaries.has_after((old self).ladder(), change, amount)
    }
  }

  // No offer is lost, and none becomes confirmed.
  claim every offer: Offer { @holds(offer) == (old self).holds(offer) }
  claim every offer: Offer {
    if @is_confirmed(offer) { (old self).is_confirmed(offer) }
  }

  // A layer whose band hasn't changed keeps its offers.
  claim every was in (old self).layers {
    if @layers.any(layer => layer.band == was.band) { @layers.has(was) }
  }

  next = boundaries.edited(@boundaries(), change)
  layers = List.filled_by(next.size - 1, i => @layer_for(Band { from: next[i], to: next[i + 1] }))
  for layer in @layers {
    if not layers.has(layer) { @unconfirmed.extend(layer.offers) }
  }

  @layers = layers
}

// The layer that has exactly this band, or else a new one with no offers.
fn Tower.layer_for(self, band: Band) -> Layer {
  @layers.first_where(layer => layer.band == band) else Layer(band)
}

pub type Refusal = no_such_offer | other_insurer | offer_exists | over_guaranteed | too_many_offers

const max_offers = 2_000

// If no layer has the offer's band, as when another broker has just changed it, the offer is kept
// as unconfirmed. That's how it would have ended had it arrived first.
pub fn Tower.record(edit self, offer: Offer) {
  claim if fails { self == old self }
  claim if succeeds {
    every other: Offer { @holds(other) == (other == offer or (old self).holds(other)) }
  }

  offers = @offers()
  if offers.any(other => other.insurer.id == offer.insurer.id and other.band == offer.band) {
    fail Refusal.offer_exists
  }

  if offers.size >= max_offers { fail Refusal.too_many_offers }
  if @layers.find_where(layer => layer.band == offer.band) is some(index) {
    if not @layers[index].add(offer) { fail Refusal.over_guaranteed }
  } else {
    @unconfirmed.push(offer)
  }
}

// Returns the offer that had this id, or none if there was none.
pub fn Tower.withdraw(edit self, id: Str) -> Offer? {
  claim if result is none { self == old self }
  claim if result is not none {
    every offer: Offer {
      @holds(offer) == (offer.id != id and (old self).holds(offer))
    }
  }

  withdrawn = try @offers().first_where(offer => offer.id == id)
  @layers = @layers.map(layer => layer.without(id))
  @unconfirmed.retain(offer => offer.id != id)
  withdrawn
}

// Records an insurer's new answer in place of an earlier one. Of two brokers who replace the same
// offer, the second is refused.
pub fn Tower.replace(edit self, id: Str, offer: Offer) {
  claim if fails { self == old self }
  claim if succeeds {
    every other: Offer {
      @holds(other) == (other == offer or (other.id != id and (old self).holds(other)))
    }
  }

  var next = self
  earlier = next.withdraw(id) else fail Refusal.no_such_offer
  if earlier.insurer.id != offer.insurer.id { fail Refusal.other_insurer }
  next.record(offer)
  self = next
}
