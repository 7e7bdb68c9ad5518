// What an insurer offers to take of a layer.
import ./terms { Figures, Terms }
import ./units { Band, Currency, Price, Share }

// `id` is the insurer's as a member.
pub data Insurer { id: Text, name: Text }

// `band`, `price` and `currency` are the terms that the offer was made on. `guaranteed` is the part
// of `offered` that can't be scaled down. An offer is never edited, so its id stands for exactly
// what a broker saw.
pub data Offer {
  id: Text,
  insurer: Insurer,
  band: Band,
  offered: Share,
  guaranteed: Share,
  price: Price? = none,
  currency: Currency? = none,
} where guaranteed <= offered

pub fn Offer.figures(self) -> Figures { Figures { band: @band, price: @price } }

pub fn Offer.terms(self) -> Terms { Terms { figures: @figures(), currency: @currency } }
