// Where a chart's premiums go, by layer and by insurer.
import json { Json }
import ./earnings { Earnings }
import ./layer { Layer }
import ./shares { Line }
import ./tower { Tower }
import ./units { Amount, Band, Money, part_of }

// `gross`, `commission` and `net` are its offers' totals. `unplaced` is its gap's share of the
// premium, and `rounding` is the cents that are left over.
pub data LayerPremium {
  from: Amount,
  to: Amount,
  premium: Money,
  gross: Money,
  commission: Money,
  net: Money,
  unplaced: Money,
  rounding: Money,
}

fn of_layer(layer: Layer) -> LayerPremium {
  proved require layer.price is not none
  claim (result.from, result.to) == (layer.band.from, layer.band.to)
  claim layer.price is some(price) and result.premium == price.premium

  // Every cent of the premium goes somewhere, and no more than that is given out.
  claim result.net + result.commission + result.unplaced + result.rounding == result.premium
  claim result.net >= 0 and result.commission >= 0 and result.unplaced >= 0 and result.rounding >= 0

  claim result.gross == shares.lines(layer).sum(line => earnings.of(line).gross)
  claim result.commission == shares.lines(layer).sum(line => earnings.of(line).commission)
  claim result.net + result.commission == result.gross
  claim result.unplaced.units
    == result.premium.units * max(1_000_000 - layer.offers.sum(offer => offer.offered.units), 0)
      / 1_000_000

  // No premium is withheld as rounding, beyond a cent for each offer.
  claim result.rounding.units <= layer.offers.size

  premium = layer.price?.premium else never
  lines = shares.lines(layer)
  var total = Earnings {}
  for done, line in lines {
    invariant total.gross.units * 1_000_000
      <= premium.units * lines[..done].sum(each => each.share.units)
      <= (total.gross.units + done) * 1_000_000

    total.add(earnings.of(line))
  }

  Earnings { gross, commission, net } = total
  unplaced = part_of(premium, 100 - shares.placed(layer))
  LayerPremium {
    from: layer.band.from,
    to: layer.band.to,
    premium,
    gross,
    commission,
    net,
    unplaced,
    rounding: premium - gross - unplaced,
  }
}

// The six sums are the totals of `layers`, which has the priced ones, so they may be over the limit
// on an Amount. `insurers` is by name. `unpriced` has the layers whose cover the totals miss.
pub data Premiums is Json {
  premium: Money,
  gross: Money,
  commission: Money,
  net: Money,
  unplaced: Money,
  rounding: Money,
  layers: List<LayerPremium>,
  insurers: Map<Text, Earnings>,
  unpriced: List<Band>,
}

pub fn of(tower: Tower) -> Premiums {
  // In all, as in each layer, every cent of the premium goes somewhere.
  claim result.net + result.commission + result.unplaced + result.rounding == result.premium
  claim result.net >= 0 and result.commission >= 0 and result.unplaced >= 0 and result.rounding >= 0

  // Each priced layer is listed once, in order, and the sums are theirs.
  claim result.layers.size == priced_layers(tower).size
  claim every i, layer in priced_layers(tower) { result.layers[i] == of_layer(layer) }
  claim result.premium == result.layers.sum(it => it.premium)
    and result.gross == result.layers.sum(it => it.gross)
    and result.commission == result.layers.sum(it => it.commission)
    and result.unplaced == result.layers.sum(it => it.unplaced)
    and result.net + result.commission == result.gross

  // All the cover that those miss is listed, and nothing else.
  claim every band: Band {
    result.unpriced.has(band) == any layer in tower.layers {
      layer.band == band and layer.price is none and layer.offers.size > 0
    }
  }

  // An insurer's totals are those of its offers.
  claim has_totals_of(result.insurers, shares.all_lines(tower))

  layers = tower.layers.filter(layer => layer.price is not none).map(layer => of_layer(layer))
  unpriced = tower.layers.filter(layer => layer.price is none and not layer.offers.is_empty())
  Premiums {
    premium: layers.sum(it => it.premium),
    gross: layers.sum(it => it.gross),
    commission: layers.sum(it => it.commission),
    net: layers.sum(it => it.net),
    unplaced: layers.sum(it => it.unplaced),
    rounding: layers.sum(it => it.rounding),
    layers,
    insurers: by_insurer(shares.all_lines(tower)),
    unpriced: unpriced.map(layer => layer.band),
  }
}

spec fn priced_layers(tower: Tower) -> [Layer] {
  tower.layers.filter(layer => layer.price is not none)
}

// Whether `totals` has just the insurers that have a confirmed, priced line, with what each earns.
spec fn has_totals_of(totals: Map<Text, Earnings>, lines: [Line]) -> Bool {
  every name: Text {
    own = lines.filter(
      line => line.offer.insurer.name == name
        and line.status is :confirmed
        and line.offer.price is not none
    )
    if totals.get(name) is some(total) {
      own.size > 0
        and total.gross == own.sum(line => earnings.of(line).gross)
        and total.commission == own.sum(line => earnings.of(line).commission)
        and total.net + total.commission == total.gross
    } else {
      own.size == 0
    }
  }
}

fn by_insurer(lines: [Line]) -> Map<Text, Earnings> {
  claim has_totals_of(result, lines)

  var totals = Map<Text, Earnings>()
  for done, line in lines {
    invariant has_totals_of(totals, lines[..done])

    if line.status is :unconfirmed or line.offer.price is none { continue }
    totals.get_or_insert(line.offer.insurer.name, Earnings {}).add(earnings.of(line))
  }

  totals
}
