// Why an offer is unconfirmed. It isn't saved, since it changes with the chart.
import ./layer { Terms }
import ./signing { Line }

pub type Reason = band | price | reconfirm

// `layers` has to include every layer that the offer overlaps. Returns none if it's confirmed.
pub fn of(line: Line, layers: [Terms]) -> Reason? {
  if line.status is :confirmed { return none }
  layer = layers.first_where(terms => terms.band == line.offer.band) else return :band
  if layer.price != line.offer.price { :price } else { :reconfirm }
}
