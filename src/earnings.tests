import ./offer { Offer }
import ./samples { offer_by, tower_with, usd }
import ./tower { Pricing }
import ./units { Premium, Price, Share }

// What a confirmed offer of this share earns, as gross / commission / net.
fn earned(share: Share, premium: Premium, brokerage: Share) -> Text {
  price = Price { premium, brokerage }
  made = Offer { ..offer_by("a", 0, 10, share), price }
  var tower = tower_with([])
  tower.reprice(Pricing { band: made.band, price, was: none, currency: none }, usd)
  tower.record(made, usd)
  Earnings { gross, commission, net } = of(shares.all_lines(tower)[0])
  "{gross} / {commission} / {net}"
}

// The commission is taken from the gross after that's rounded, and is rounded down too.
expect earned(33.3333, 100.01, 15) == "33.33 / 4.99 / 28.34"
expect earned(99.9999, 0.02, 99.9999) == "0.01 / 0.00 / 0.01"
expect earned(99.9999, 0.01, 100) == "0.00 / 0.00 / 0.00"

// The largest premium doesn't overflow.
expect earned(100, 1_000_000_000_000, 100) == "1000000000000.00 / 1000000000000.00 / 0.00"
expect earned(99.9999, 1_000_000_000_000, 0) == "999999000000.00 / 0.00 / 999999000000.00"
