// What an insurer offers to take of a layer.
import ./terms { Terms }
import ./units { Band, Currency, Price, Share }

// `id` is the insurer's as a member.
pub data Insurer { id: Text, name: Text }

// `band` and `price` are the terms that the offer was made on, in `currency` if it named one.
// `guaranteed` is the part of `offered` that can't be scaled down. An offer is never edited, so its
// id stands for exactly what a broker saw.
pub data Offer {
  id: Text,
  insurer: Insurer,
  band: Band,
  offered: Share,
  guaranteed: Share,
  price: Price? = none,
  currency: Currency? = none,
} where guaranteed <= offered

pub fn Offer.terms(self) -> Terms { Terms { band: @band, price: @price } }

// An offer that names no currency is in its chart's.
pub fn Offer.is_in(self, currency: Currency) -> Bool { @currency is none or @currency == currency }
