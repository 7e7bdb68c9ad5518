// Short ways for tests to make offers and towers.
import ./offer { Insurer, Offer }
import ./terms { ChartCurrency }
import ./tower { Tower }
import ./units { Amount, Band, Share }

pub const usd = ChartCurrency { code: "USD" }

pub fn offer_by(
  name: Str,
  from: Amount,
  to: Amount,
  offered: Share,
  guaranteed: Share = 0,
) -> Offer {
  insurer = Insurer { id: name, name }
  Offer { id: "{name} {from} {to}", insurer, band: Band { from, to }, offered, guaranteed }
}

// A tower whose layers are 0-10, 10-50 and 50-100.
pub fn tower_with(offers: [Offer]) -> Tower {
  var made = Tower(100)
  made.redraw(:split(10))
  made.redraw(:split(50))
  for one in offers { made.record(one, usd) }
  made
}
