// One layer of a chart, and the offers that stand on it.
import server/store
import ./offer { Offer }
import ./terms { Figures }
import ./units { Band, Percent, Price }

// `offers` are the confirmed ones, oldest first.
pub type Layer {
  pub readonly band: Band,
  pub readonly offers: List<Offer> = [],
  pub readonly price: Price? = none,
}
  // Each was made on this layer's band and price. state_rules.stet covers its currency.
  claim every offer in @offers { offer.band == @band and offer.price == @price }

  // No insurer is on it twice, so the limits on an offer's share are also limits on its insurer's.
  // allow(slow-guard): a chart has at most 500 people, so a layer has fewer offers than that.
  claim every i in 0..@offers.size {
    every j in 0..i { @offers[i].insurer.id != @offers[j].insurer.id }
  }

  // Every guarantee can be kept.
  claim @offers.sum(offer => offer.guaranteed) <= 100

pub Layer is store.Row

pub fn Layer.new(band: Band, price: Price? = none) -> Layer { Layer { band, price } }

pub fn Layer.figures(self) -> Figures { Figures { band: @band, price: @price } }

pub fn Layer.offered(self) -> Percent { @offers.sum(offer => offer.offered) }

pub fn Layer.guaranteed(self) -> Percent { @offers.sum(offer => offer.guaranteed) }

// Returns false if the offer's guarantee couldn't be kept along with the others.
pub fn Layer.add(edit self, offer: Offer) -> Bool {
  proved require offer.figures() == @figures()
  proved require every other in @offers { other.insurer.id != offer.insurer.id }
  claim result == ((old @offers).sum(each => each.guaranteed) + offer.guaranteed <= 100)
  claim @offers == if result { old @offers + [offer] } else { old @offers }

  if @guaranteed() + offer.guaranteed > 100 { return false }
  @offers.push(offer)
  true
}

pub fn Layer.without(self, id: Str) -> Layer {
  claim result.figures() == @figures()
  claim result.offers == @offers.filter(offer => offer.id != id)
  claim every offer: Offer {
    result.offers.has(offer) == (offer.id != id and @offers.has(offer))
  }

  Layer { band: @band, price: @price, offers: @offers.filter(offer => offer.id != id) }
}
