// Rows that earlier releases saved.
import bytes
import codec
import json
import ./premiums
import ./reasons
import ./settlement
import ./signing
import ./tower { Pricing, Tower }
import ./units { Band, Price }

// The last build without prices wrote this. It has the layers 0-10m and 10m-50m, and Atlas's
// confirmed 40% of the second.
const unpriced_tower: Text =
  "82e81e11fba202d32d32ab82610ab8151b00ca9a3b006082610ab8151c00f2052a011b00ca9a3ba105d3"
    + "2d6657d85df4d6c1f682610ab8151c00f2052a011b00ca9a3b00581d61746c6173203130303030303030"
    + "2e30302035303030303030302e303082df30d85d4561746c61734561746c61731a801a0660"

test "a chart from before there were prices keeps its cover, until that layer is priced" {
  row = codec.from_hex(unpriced_tower) else panic("that's hex")
  var tower = bytes.read_row<Tower>(row) else panic("the old row can't be read")
  upper = Band { from: 10_000_000, to: 50_000_000 }
  [kept] = signing.all_lines(tower) else panic("it has one offer")
  expect kept.status is :confirmed and kept.share == 40 and kept.offer.price is none
  expect json.encode(settlement.settle(tower, 20_000_000).payments) == `{"atlas":4000000.00}`

  before = premiums.of(tower)
  expect (before.premium, before.gross, before.commission) == (0, 0, 0)
  expect (before.net, before.unplaced, before.rounding) == (0, 0, 0)
  expect before.layers.is_empty() and before.insurers.is_empty() and before.unpriced == [upper]

  tower.reprice(Pricing { band: upper, price: Price { premium: 600_000 }, was: none })
  expect tower.layers[1].price == Price { premium: 600_000, brokerage: 0 }
  expect reasons.of(signing.all_lines(tower)[0], tower.terms()) == :price
  after = premiums.of(tower)
  expect after.unpriced.is_empty() and after.unplaced == 600_000
}
