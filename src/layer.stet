// One layer of a chart, and the offers that stand on it.
import server/store
import ./units { Band, Currency, Percent, Price, Share }

// `id` is the insurer's as a member.
pub data Insurer { id: Text, name: Text }

// What an insurer is shown of a layer, and agrees to by making an offer.
pub data Terms { band: Band, price: Price? }

// `band` and `price` are the terms that the offer was made on, in `currency` if it named one.
// `guaranteed` is the part of `offered` that can't be scaled down. An offer is never edited, so its
// id stands for exactly what a broker saw.
pub data Offer {
  id: Text,
  insurer: Insurer,
  band: Band,
  offered: Share,
  guaranteed: Share,
  price: Price? = none,
  currency: Currency? = none,
} where guaranteed <= offered

pub fn Offer.terms(self) -> Terms { Terms { band: @band, price: @price } }

// An offer that names no currency is in its chart's.
pub fn Offer.is_in(self, currency: Currency) -> Bool { @currency is none or @currency == currency }

// `offers` are the confirmed ones, oldest first.
pub type Layer {
  pub readonly band: Band,
  pub readonly offers: List<Offer> = [],
  pub readonly price: Price? = none,
}
  // Each was made on this layer's terms.
  claim every offer in @offers { offer.band == @band and offer.price == @price }

  // No insurer is on it twice, so the limits on an offer's share are also limits on its insurer's.
  // allow(slow-guard): a chart has at most 500 people, so a layer has fewer offers than that.
  claim every i in 0..@offers.size {
    every j in 0..i { @offers[i].insurer.id != @offers[j].insurer.id }
  }

  // Every guarantee can be kept.
  claim @offers.sum(offer => offer.guaranteed) <= 100

pub Layer is store.Row

pub fn Layer.new(band: Band, price: Price? = none) -> Layer { Layer { band, price } }

pub fn Layer.terms(self) -> Terms { Terms { band: @band, price: @price } }

pub fn Layer.offered(self) -> Percent { @offers.sum(offer => offer.offered) }

pub fn Layer.guaranteed(self) -> Percent { @offers.sum(offer => offer.guaranteed) }

// Returns false if the offer's guarantee couldn't be kept along with the others.
pub fn Layer.add(edit self, offer: Offer) -> Bool {
  proved require offer.terms() == @terms()
  proved require every other in @offers { other.insurer.id != offer.insurer.id }
  claim result == ((old @offers).sum(each => each.guaranteed) + offer.guaranteed <= 100)
  claim @offers == if result { old @offers + [offer] } else { old @offers }

  if @guaranteed() + offer.guaranteed > 100 { return false }
  @offers.push(offer)
  true
}

pub fn Layer.without(self, id: Str) -> Layer {
  claim result.terms() == @terms()
  claim result.offers == @offers.filter(offer => offer.id != id)
  claim every offer: Offer {
    result.offers.has(offer) == (offer.id != id and @offers.has(offer))
  }

  Layer { band: @band, price: @price, offers: @offers.filter(offer => offer.id != id) }
}
