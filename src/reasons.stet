// Why an offer is unconfirmed. It isn't saved, since it changes with the chart.
import ./shares { Line }
import ./terms { Figures }
import ./tower { Tower }

pub type Reason = band | price | reconfirm

// Whether this is the reason that the line has to show.
pub spec fn explains(reason: Reason?, line: Line, tower: Tower) -> Bool {
  if line.status is :confirmed { return reason is none }
  if not tower.has_layer(line.offer.band) { return reason == :band }
  if not tower.has_figures_of(line.offer) { reason == :price } else { reason == :reconfirm }
}

// Whether `layers` has only the tower's figures, and has those of each layer that the line
// overlaps.
pub spec fn surround(layers: [Figures], line: Line, tower: Tower) -> Bool {
  are_present = every figures in layers {
    any layer in tower.layers { layer.figures() == figures }
  }

  are_present and every layer in tower.layers {
    if line.offer.band.overlaps(layer.band) { layers.has(layer.figures()) }
  }
}

// This only needs the layers that the offer overlaps, so an insurer's own part is enough.
pub fn of(line: Line, layers: [Figures]) -> Reason? {
  claim (result is none) == (line.status is :confirmed)
  claim every tower: Tower {
    if surround(layers, line, tower) { explains(result, line, tower) }
  }

  if line.status is :confirmed { return none }
  if not layers.any(figures => figures.band == line.offer.band) { return :band }
  if layers.has(line.offer.figures()) { :reconfirm } else { :price }
}
