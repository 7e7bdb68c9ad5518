// Rows that earlier releases saved.
import bytes
import codec
import json
import ./offer { Offer }
import ./premiums
import ./reasons
import ./samples
import ./settlement
import ./shares
import ./state { Chart }
import ./tower { Pricing, Tower }
import ./units { Band, Price }

// The last build without prices wrote this. It has the layers 0-10m and 10m-50m, and Atlas's
// confirmed 40% of the second.
const unpriced_tower: Text =
  "82e81e11fba202d32d32ab82610ab8151b00ca9a3b006082610ab8151c00f2052a011b00ca9a3ba105d3"
    + "2d6657d85df4d6c1f682610ab8151c00f2052a011b00ca9a3b00581d61746c6173203130303030303030"
    + "2e30302035303030303030302e303082df30d85d4561746c61734561746c61731a801a0660"

test "a chart from before there were prices keeps its cover, until that layer is priced" {
  row = codec.from_hex(unpriced_tower) else panic("that's hex")
  var tower = bytes.read_row<Tower>(row) else panic("the old row can't be read")
  upper = Band { from: 10_000_000, to: 50_000_000 }
  [kept] = shares.all_lines(tower) else panic("it has one offer")
  expect kept.status is :confirmed and kept.share == 40 and kept.offer.price is none
  expect json.encode(settlement.settle(tower, 20_000_000).payments) == `{"atlas":4000000.00}`

  before = premiums.of(tower)
  expect (before.premium, before.gross, before.commission) == (0, 0, 0)
  expect (before.net, before.unplaced, before.rounding) == (0, 0, 0)
  expect before.layers.is_empty() and before.insurers.is_empty() and before.unpriced == [upper]

  tower.reprice(
    Pricing { band: upper, price: Price { premium: 600_000 }, was: none, currency: none },
    samples.usd,
  )
  expect tower.layers[1].price == Price { premium: 600_000, brokerage: 0 }
  expect reasons.of(shares.all_lines(tower)[0], tower.figures()) == :price
  after = premiums.of(tower)
  expect after.unpriced.is_empty() and after.unplaced == 600_000
}

// The last build whose offers named no currency wrote these, for a chart that it had corrected to
// GBP. Atlas's 40% of 10m-50m is from before the correction, and its 25% of 0-10m from after.
const corrected_chart = "82df30c45b44506f727443474250"

const corrected_tower: Text =
  "82e81e11fba203d32d6e4e32ab82610ab8151b00ca9a3b00e0a106d32d6e4e6657d85df4d6c1f682610ab815"
    + "1b00ca9a3b00e000413282df30d85d4561746c61734561746c61731a90d00382610ab8151c00f2052a011b00"
    + "ca9a3b82be150ed61a48e8011b0087930360a106d32d6e4e6657d85df4d6c1f682610ab8151c00f2052a011b"
    + "00ca9a3b82be150ed61a48e8011b0087930300413182df30d85d4561746c61734561746c61731a801a06"

test "a chart that was corrected before offers named a currency counts as never changed" {
  chart_row = codec.from_hex(corrected_chart) else panic("that's hex")
  tower_row = codec.from_hex(corrected_tower) else panic("that's hex")
  chart = bytes.read_row<Chart>(chart_row) else panic("the old chart can't be read")
  var tower = bytes.read_row<Tower>(tower_row) else panic("the old tower can't be read")
  expect chart.currency == "GBP"
  expect chart.chart_currency().conflict_with(none) is none

  unnamed = Offer { ..samples.offer_by("boreal", 0, 10_000_000, 30), currency: none }
  tower.record(unnamed, chart.chart_currency())
  expect shares.all_lines(tower).map(line => (line.offer.offered, line.status))
    == [(25, :confirmed), (30, :confirmed), (40, :unconfirmed)]
}
