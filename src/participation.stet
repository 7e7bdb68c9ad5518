// The part of a chart that one insurer may see.
part participation_lemmas

import ./layer { Layer }
import ./offer { Offer }
import ./reasons
import ./shares { Line }
import ./terms { Figures }
import ./tower { Tower }

// `layers` has the present figures of the layers that its offers touch, so that it can answer them
// if an offer is unconfirmed.
pub data Participation { lines: List<Line>, layers: List<Figures> }

pub fn of(tower: Tower, insurer_id: Str) -> Participation {
  claim every line in result.lines { line.offer.insurer.id == insurer_id }
  claim every figures in result.layers {
    any line in result.lines { line.offer.band.overlaps(figures.band) }
  }

  // It's shown each of its offers, with the status and the share that the brokers see.
  claim every layer in tower.layers {
    every line in shares.lines(layer) {
      if line.offer.insurer.id == insurer_id { result.lines.has(line) }
    }
  }

  claim every line in shares.unconfirmed_lines(tower) {
    if line.offer.insurer.id == insurer_id { result.lines.has(line) }
  }

  claim every line in result.lines { shares.all_lines(tower).has(line) }

  // It's shown every layer that one of them touches.
  claim every layer in tower.layers {
    if any line in result.lines { line.offer.band.overlaps(layer.band) } {
      result.layers.has(layer.figures())
    }
  }

  claim every line in result.lines { reasons.surround(result.layers, line, tower) }

  // Nothing else goes into it, not even by way of its order. `shows_nothing_else` rests on these.
  claim result.layers == touched(tower, insurer_id).map(layer => layer.figures())
  claim every layer in tower.layers { shares.lines(layer) returns _ }
  claim result.lines
    == touched(tower, insurer_id).flat_map(layer => own_lines(shares.lines(layer), insurer_id))
      + own_lines(shares.unconfirmed_lines(tower), insurer_id)

  lines = shares.all_lines(tower).filter(line => line.offer.insurer.id == insurer_id)
  layers =
    tower.figures().filter(figures => lines.any(line => line.offer.band.overlaps(figures.band)))
  proof lines_of_touched(tower, insurer_id)
  proof figures_of_touched(tower, insurer_id, lines)
  Participation { lines, layers }
}

// All that an insurer may know of a tower: its own offers, their shares, and the figures of the
// layers that they touch. Two towers that agree on those may differ in any other offer or layer.
pub spec fn is_same_part(a: Tower, b: Tower, insurer_id: Str) -> Bool {
  (first, second) = (touched(a, insurer_id), touched(b, insurer_id))
  own_offers(a.unconfirmed, insurer_id) == own_offers(b.unconfirmed, insurer_id)
    and first.size == second.size
    and every i in 0..first.size { is_same_stake(first[i], second[i], insurer_id) }
}

spec fn is_same_stake(a: Layer, b: Layer, insurer_id: Str) -> Bool {
  a.band == b.band
    and a.price == b.price
    and own_lines(shares.lines(a), insurer_id) == own_lines(shares.lines(b), insurer_id)
}

spec fn own_offers(offers: [Offer], insurer_id: Str) -> [Offer] {
  offers.filter(offer => offer.insurer.id == insurer_id)
}

spec fn own_lines(lines: [Line], insurer_id: Str) -> [Line] {
  lines.filter(line => line.offer.insurer.id == insurer_id)
}

spec fn touched(tower: Tower, insurer_id: Str) -> [Layer] {
  tower.layers.filter(layer => is_touched(tower, layer, insurer_id))
}

spec fn is_touched(tower: Tower, layer: Layer, insurer_id: Str) -> Bool {
  any offer: Offer {
    tower.holds(offer) and offer.insurer.id == insurer_id and offer.band.overlaps(layer.band)
  }
}

// An insurer's view depends on nothing but what it may know.
pub proof fn shows_nothing_else(a: Tower, b: Tower, insurer_id: Str) {
  require of(a, insurer_id) returns _, of(b, insurer_id) returns _
  require is_same_part(a, b, insurer_id)
  claim of(a, insurer_id) == of(b, insurer_id)

  flat_map_same(
    touched(a, insurer_id),
    layer => own_lines(shares.lines(layer), insurer_id),
    touched(b, insurer_id),
    layer => own_lines(shares.lines(layer), insurer_id),
  )
  unconfirmed_alike(a, b, insurer_id)
}

// Other insurers' offers only show through a share if the layer is oversubscribed.
pub proof fn unscaled_share_hides_others(a: Layer, b: Layer, insurer_id: Str) {
  require shares.lines(a) returns _, shares.lines(b) returns _
  require a.band == b.band, a.price == b.price
  require own_offers(a.offers, insurer_id) == own_offers(b.offers, insurer_id)
  require a.offers.sum(offer => offer.offered) <= 100, b.offers.sum(offer => offer.offered) <= 100
  claim is_same_stake(a, b, insurer_id)

  // Its lines have the same offers in both, and each share is what was offered.
  prove own_lines(shares.lines(a), insurer_id).map(line => line.offer)
      == own_lines(shares.lines(b), insurer_id).map(line => line.offer) by {
    offers_of_own_lines(shares.lines(a), insurer_id)
    offers_of_own_lines(shares.lines(b), insurer_id)  // and so for the other layer
  }
}
