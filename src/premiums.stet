// Where a chart's premiums go, by layer and by insurer.
import json { Json }
import ./earnings { Earnings }
import ./layer { Layer }
import ./signing { Line }
import ./tower { Tower }
import ./units { Amount, Band, Money, part_of }

// `gross`, `commission` and `net` are its offers' totals. `unplaced` is its gap's share of the
// premium, and `rounding` is the cents that are left over.
pub data LayerPremium {
  from: Amount,
  to: Amount,
  premium: Money,
  gross: Money,
  commission: Money,
  net: Money,
  unplaced: Money,
  rounding: Money,
}

// Returns none if the layer has no price.
fn of_layer(layer: Layer) -> LayerPremium? {
  premium = try layer.price?.premium
  earned = signing.lines(layer).map(line => earnings.of(line))
  gross = earned.sum(it => it.gross)
  unplaced = part_of(premium, 100 - signing.placed(layer))
  LayerPremium {
    from: layer.band.from,
    to: layer.band.to,
    premium,
    gross,
    commission: earned.sum(it => it.commission),
    net: earned.sum(it => it.net),
    unplaced,
    rounding: premium - gross - unplaced,
  }
}

// The six sums are the totals of `layers`, which has the priced ones, so they may be over the limit
// on an Amount. `insurers` is by name. `unpriced` has the layers whose cover the totals miss.
pub data Premiums is Json {
  premium: Money,
  gross: Money,
  commission: Money,
  net: Money,
  unplaced: Money,
  rounding: Money,
  layers: List<LayerPremium>,
  insurers: Map<Text, Earnings>,
  unpriced: List<Band>,
}

pub fn of(tower: Tower) -> Premiums {
  layers = tower.layers.filter_map(layer => of_layer(layer))
  unpriced = tower.layers.filter(layer => layer.price is none and not layer.offers.is_empty())
  Premiums {
    premium: layers.sum(it => it.premium),
    gross: layers.sum(it => it.gross),
    commission: layers.sum(it => it.commission),
    net: layers.sum(it => it.net),
    unplaced: layers.sum(it => it.unplaced),
    rounding: layers.sum(it => it.rounding),
    layers,
    insurers: by_insurer(signing.all_lines(tower)),
    unpriced: unpriced.map(layer => layer.band),
  }
}

fn by_insurer(lines: [Line]) -> Map<Text, Earnings> {
  var totals = Map<Text, Earnings>()
  for line in lines {
    if line.status is :unconfirmed or line.offer.price is none { continue }
    earned = earnings.of(line)
    edit total = totals.get_or_insert(line.offer.insurer.name, Earnings {})
    total.gross += earned.gross
    total.commission += earned.commission
    total.net += earned.net
  }

  totals
}
