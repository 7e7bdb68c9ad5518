// A chart's stack of layers.
import server/store
import ./boundaries { Edit }
import ./layer { Layer }
import ./units { Amount, Band }

pub type Tower { pub readonly layers: List<Layer> }
  // The layers run from 0 to the top, with no overlap and nothing left out.
  claim @layers.size >= 1 and @layers[0].band.from == 0
  claim every i in 1..@layers.size { @layers[i - 1].band.to == @layers[i].band.from }

pub Tower is store.Row

pub type Top = Amount where it > 0

pub fn Tower.new(top: Top) -> Tower { Tower { layers: [Layer(Band { from: 0, to: top })] } }

pub fn Tower.top(self) -> Amount { @layers[@layers.size - 1].band.to }

fn Tower.boundaries(self) -> List<Amount> {
  claim boundaries.is_ladder(result)

  var amounts = @layers.map(layer => layer.band.from)
  amounts.push(@top())
  amounts
}

// Fails with a `boundaries.Conflict`, and then changes nothing.
pub fn Tower.redraw(edit self, change: Edit) {
  claim if fails { self == old self }

  next = boundaries.edited(@boundaries(), change)
  @layers = List.filled_by(next.size - 1, i => Layer(Band { from: next[i], to: next[i + 1] }))
}
