// The bands that confirmed offers don't fully cover.
import json { Json }
import ./layer { Layer }
import ./shares
import ./tower { Tower }
import ./units { Amount, Share }

// `unplaced` is the percentage of this band that nobody would pay.
pub data Gap is Json { from: Amount, to: Amount, unplaced: Share }

// One for each layer that's short, lowest first.
pub fn gaps(tower: Tower) -> List<Gap> {
  // None is missed.
  claim every layer in tower.layers {
    if layer.offers.sum(offer => offer.offered) < 100 {
      any gap in result { describes(gap, layer) }
    }
  }

  // None is made up.
  claim every gap in result {
    gap.unplaced > 0 and any layer in tower.layers { describes(gap, layer) }
  }

  all = tower.layers.map(layer => Gap {
    from: layer.band.from,
    to: layer.band.to,
    unplaced: 100 - shares.placed(layer),
  })

  all.filter(gap => gap.unplaced > 0)
}

spec fn describes(gap: Gap, layer: Layer) -> Bool {
  gap.from == layer.band.from
    and gap.to == layer.band.to
    and gap.unplaced + layer.offers.sum(offer => offer.offered) == 100
}
