// The part of a chart that one insurer may see.
import ./signing { Line }
import ./tower { Tower }
import ./units { Band }

// `layers` has the present bands of the layers that its offers touch, so that it can see the new
// terms for one that's unconfirmed.
pub data Participation { lines: List<Line>, layers: List<Band> }

pub fn of(tower: Tower, insurer_id: Str) -> Participation {
  claim every line in result.lines { line.offer.insurer.id == insurer_id }
  claim every band in result.layers {
    any line in result.lines { line.offer.band.overlaps(band) }
  }

  // It's shown each of its offers, with the status and the share that the brokers see.
  claim every layer in tower.layers {
    every line in signing.lines(layer) {
      if line.offer.insurer.id == insurer_id { result.lines.has(line) }
    }
  }

  claim every line in signing.unconfirmed_lines(tower) {
    if line.offer.insurer.id == insurer_id { result.lines.has(line) }
  }

  claim every line in result.lines { signing.all_lines(tower).has(line) }

  // It's shown every layer that one of them touches.
  claim every layer in tower.layers {
    if any line in result.lines { line.offer.band.overlaps(layer.band) } {
      result.layers.has(layer.band)
    }
  }

  lines = signing.all_lines(tower).filter(line => line.offer.insurer.id == insurer_id)
  bands = tower.layers.map(layer => layer.band)
  layers = bands.filter(band => lines.any(line => line.offer.band.overlaps(band)))
  Participation { lines, layers }
}
