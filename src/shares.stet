// Works out each insurer's share of a layer, scaling the offers down if they come to over 100%.
import ./layer { Layer }
import ./offer { Offer }
import ./tower { Tower }
import ./units { Percent, Share }

pub type Status = confirmed | unconfirmed

// An offer, with the share of its layer that it's assigned. Only this module can make one.
pub type Line { pub readonly offer: Offer, pub readonly status: Status, pub readonly share: Share }
  // No insurer gets more than it offered, or less than it was guaranteed.
  claim if @status is :confirmed { @offer.guaranteed <= @share <= @offer.offered }

  // An unconfirmed offer gets nothing.
  claim if @status is :unconfirmed { @share == 0 }

// The part of an offer that may be scaled down, in units of 0.0001%.
fn flexible(offer: Offer) -> Int { (offer.offered - offer.guaranteed).units }

// The line's share beyond its guarantee is within one unit of its exact proportion.
spec fn is_pro_rata(layer: Layer, line: Line) -> Bool {
  left = 1_000_000 - layer.offers.sum(offer => offer.guaranteed.units)
  wanted = layer.offers.sum(offer => offer.offered.units - offer.guaranteed.units)
  extra = line.share.units - line.offer.guaranteed.units
  (extra - 1) * wanted
    < left * (line.offer.offered.units - line.offer.guaranteed.units)
    < (extra + 1) * wanted
}

// If the layer is oversubscribed, each offer gets its guarantee, and what's left of the layer is
// divided in proportion to what each offered beyond that.
pub fn lines(layer: Layer) -> List<Line> {
  claim result.size == layer.offers.size
  claim every i, line in result { line.offer == layer.offers[i] and line.status is :confirmed }

  // A layer is never over 100%, and is only under it if every offer is taken in full.
  claim result.sum(line => line.share) == min(layer.offers.sum(offer => offer.offered), 100)

  claim if layer.offers.sum(offer => offer.offered) > 100 {
    every line in result { is_pro_rata(layer, line) }
  }

  claim if layer.offers.sum(offer => offer.offered) <= 100 {
    every line in result { line.share == line.offer.offered }
  }

  if layer.offered() <= 100 {
    return layer.offers.map(offer => Line { offer, status: :confirmed, share: offer.offered })
  }

  left: Percent = 100 - layer.guaranteed()
  extras = left.split_by_weights(layer.offers.map(offer => flexible(offer)))
    else panic("guarantees alone can't oversubscribe a layer")

  // Each gets its proportion of less than was wanted, so nobody gets more than they offered.
  spec wanted = layer.offers.sum(offer => offer.offered.units - offer.guaranteed.units)
  prove layer.offers.map(offer => flexible(offer)).sum() == wanted
  prove left.units == 1_000_000 - layer.offers.sum(offer => offer.guaranteed.units)
  prove left.units < wanted
  prove every i, extra in extras {
    (extra.units - 1) * wanted < left.units * flexible(layer.offers[i]) < (extra.units + 1) * wanted
  }

  prove every i, extra in extras { extra.units <= flexible(layer.offers[i]) }
  List.filled_by(extras.size, i => Line {
    offer: layer.offers[i],
    status: :confirmed,
    share: layer.offers[i].guaranteed + extras[i],
  })
}

// How much of the layer is assigned to insurers.
pub fn placed(layer: Layer) -> Share {
  claim result == min(layer.offers.sum(offer => offer.offered), 100)

  lines(layer).sum(line => line.share)
}

pub fn unconfirmed_lines(tower: Tower) -> List<Line> {
  claim result.map(line => line.offer) == tower.unconfirmed
  claim every line in result { line.status is :unconfirmed }

  tower.unconfirmed.map(offer => Line { offer, status: :unconfirmed, share: 0 })
}

// A line for each offer on the chart, with the confirmed ones first.
pub fn all_lines(tower: Tower) -> List<Line> {
  // An offer only has a share if it was made on the present band and price of one of the layers.
  claim every line in result {
    line.share == 0 or any layer in tower.layers {
      layer.band == line.offer.band
        and layer.price == line.offer.price
        and layer.offers.has(line.offer)
    }
  }

  // None is left out, and none is made up.
  claim every layer in tower.layers {
    every line in lines(layer) { result.has(line) }
  }

  claim every line in unconfirmed_lines(tower) { result.has(line) }
  claim every line in result {
    if line.status is :confirmed {
      any layer in tower.layers { lines(layer).has(line) }
    } else {
      tower.unconfirmed.has(line.offer)
    }
  }

  claim every offer: Offer {
    tower.holds(offer) == any line in result { line.offer == offer }
  }

  // The proof that an insurer's view hides the others needs their order too.
  claim every layer in tower.layers { lines(layer) returns _ }
  claim result == tower.layers.flat_map(layer => lines(layer)) + unconfirmed_lines(tower)

  tower.layers.flat_map(layer => lines(layer)) + unconfirmed_lines(tower)
}
