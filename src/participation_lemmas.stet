// Facts about filtered lists, which the proofs in participation.stet need.
part of participation

proof fn offers_of_own_lines(lines: [Line], insurer_id: Str) {
  claim own_lines(lines, insurer_id).map(line => line.offer)
    == own_offers(lines.map(line => line.offer), insurer_id)
}

proof fn unconfirmed_alike(a: Tower, b: Tower, insurer_id: Str) {
  require own_offers(a.unconfirmed, insurer_id) == own_offers(b.unconfirmed, insurer_id)
  claim own_lines(shares.unconfirmed_lines(a), insurer_id)
    == own_lines(shares.unconfirmed_lines(b), insurer_id)

  // An unconfirmed line has no share, so its offer is all there is to compare.
  offers_of_own_lines(shares.unconfirmed_lines(a), insurer_id)
  offers_of_own_lines(shares.unconfirmed_lines(b), insurer_id)  // and so for the other tower
}

proof fn own_lines_by_layer(layers: [Layer], insurer_id: Str) {
  require every layer in layers { shares.lines(layer) returns _ }
  claim own_lines(layers.flat_map(layer => shares.lines(layer)), insurer_id)
    == layers.flat_map(layer => own_lines(shares.lines(layer), insurer_id))

  if layers.size > 0 { own_lines_by_layer(layers[..layers.size - 1], insurer_id) }
}

proof fn lines_of_touched(tower: Tower, insurer_id: Str) {
  require every layer in tower.layers { shares.lines(layer) returns _ }
  claim own_lines(tower.layers.flat_map(layer => shares.lines(layer)), insurer_id)
    == touched(tower, insurer_id).flat_map(layer => own_lines(shares.lines(layer), insurer_id))

  own_lines_by_layer(tower.layers, insurer_id)
  prove every layer in tower.layers {
    is_touched(tower, layer, insurer_id) or own_lines(shares.lines(layer), insurer_id).size == 0
  }

  filter_flat_map(
    tower.layers,
    layer => is_touched(tower, layer, insurer_id),
    layer => own_lines(shares.lines(layer), insurer_id),
  )
}

proof fn figures_of_touched(tower: Tower, insurer_id: Str, lines: [Line]) {
  require every layer in tower.layers {
    is_touched(tower, layer, insurer_id) == lines.any(line => line.offer.band.overlaps(layer.band))
  }

  claim tower.layers
      .map(layer => layer.figures())
      .filter(figures => lines.any(line => line.offer.band.overlaps(figures.band)))
    == touched(tower, insurer_id).map(layer => layer.figures())
}
