// Where a chart's layers meet, and the edits that change that.
//
// An edit names a boundary by its amount, and not by its position. So it means the same whatever
// other brokers have done to other boundaries, and is refused if its own has gone.
import ./units { Amount, Band }

pub type Edit = split(at: Amount) | move(from: Amount, to: Amount) | join(at: Amount)

pub type Conflict =
  | outside_chart
  | no_such_boundary
  | crosses_boundary
  | outer_boundary
  | too_many_layers

const max_layers = 200

// The boundaries of at least one layer.
pub spec fn is_ladder(boundaries: [Amount]) -> Bool {
  boundaries.size >= 2
    and boundaries[0] == 0
    and every i in 1..boundaries.size { boundaries[i - 1] < boundaries[i] }
}

pub fn edited(boundaries: [Amount], change: Edit) -> List<Amount> {
  proved require is_ladder(boundaries)
  claim if succeeds { is_ladder(result) }

  var next = copy boundaries
  last = boundaries.size - 1
  match change {
    :split(at) => {
      above = boundaries.find_where(boundary => boundary >= at) else fail Conflict.outside_chart

      // Two brokers may make the same split.
      if boundaries[above] == at { return next }
      if last >= max_layers { fail Conflict.too_many_layers }
      next.insert(above, at)
    }
    :move(from, to) => {
      index = boundaries.find(from) else fail Conflict.no_such_boundary
      if index == 0 { fail Conflict.outer_boundary }
      if to <= boundaries[index - 1] or (index < last and to >= boundaries[index + 1]) {
        fail Conflict.crosses_boundary
      }

      next[index] = to
    }
    :join(at) => {
      index = boundaries.find(at) else fail Conflict.no_such_boundary
      if index == 0 or index == last { fail Conflict.outer_boundary }
      _ = next.remove(index)
    }
  }

  next
}
