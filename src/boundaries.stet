// Where a chart's layers meet, and the edits that change that.
//
// An edit names a boundary by its amount, and not by its position. So it means the same whatever
// other brokers have done to other boundaries, and is refused if its own has gone.
import ./units { Amount, Band }

pub type Edit =
  | split(at: Amount)
  | move(from: Amount, to: Amount)
  | move_top(from: Amount, to: Amount)
  | join(at: Amount)
  | add(Band)

pub type Conflict =
  | outside_chart
  | no_such_boundary
  | crosses_boundary
  | outer_boundary
  | not_the_top
  | too_many_layers

const max_layers = 200

// The boundaries of at least one layer.
pub spec fn is_ladder(boundaries: [Amount]) -> Bool {
  boundaries.size >= 2
    and boundaries[0] == 0
    and every i in 1..boundaries.size { boundaries[i - 1] < boundaries[i] }
}

// Whether the edit has to be taken. It speaks of amounts, where the code works with positions.
pub spec fn allows(boundaries: [Amount], change: Edit) -> Bool {
  match change {
    :split(at) => boundaries.has(at) or (is_below_top(boundaries, at) and boundaries.size - 1 < 200)
    :move(from, to) => from != 0 and boundaries.has(from) and every other in boundaries {
      other == from or other < min(from, to) or other > max(from, to)
    }
    :move_top(from, to) => boundaries.has(from)
      and every other in boundaries { other == from or other < min(from, to) }
    :join(at) => at != 0 and boundaries.has(at) and is_below_top(boundaries, at)
    :add(band) => is_layer(boundaries, band)
      or (boundaries.has(band.from)
        and not is_below_top(boundaries, band.from)
        and boundaries.size - 1 < 200)
  }
}

spec fn is_layer(boundaries: [Amount], band: Band) -> Bool {
  boundaries.has(band.from)
    and boundaries.has(band.to)
    and every other in boundaries { other <= band.from or other >= band.to }
}

spec fn is_below_top(boundaries: [Amount], amount: Amount) -> Bool {
  any boundary in boundaries { amount < boundary }
}

// Whether there's a boundary at `amount`, once the edit has been taken.
pub spec fn has_after(boundaries: [Amount], change: Edit, amount: Amount) -> Bool {
  match change {
    :split(at) => amount == at or boundaries.has(amount)
    :move(from, to) | :move_top(from, to) =>
      amount == to or (amount != from and boundaries.has(amount))
    :join(at) => amount != at and boundaries.has(amount)
    :add(band) => amount == band.to or boundaries.has(amount)
  }
}

pub fn edited(boundaries: [Amount], change: Edit) -> List<Amount> {
  proved require is_ladder(boundaries)
  claim if succeeds { is_ladder(result) }
  claim succeeds == allows(boundaries, change)
  claim if succeeds {
    every amount: Amount { result.has(amount) == has_after(boundaries, change, amount) }
  }

  claim if succeeds and change is :add(band) {
    result == boundaries or result == boundaries + [band.to]
  }

  var next = copy boundaries
  last = boundaries.size - 1
  match change {
    :split(at) => {
      above = boundaries.find_where(boundary => boundary >= at) else fail Conflict.outside_chart

      // Two brokers may make the same split.
      if boundaries[above] == at { return next }
      if last >= max_layers { fail Conflict.too_many_layers }
      next.insert(above, at)
    }
    :move(from, to) | :move_top(from, to) => {
      if change is :move_top(_, _) and from != boundaries[last] { fail Conflict.not_the_top }
      index = boundaries.find(from) else fail Conflict.no_such_boundary
      if index == 0 { fail Conflict.outer_boundary }
      if to <= boundaries[index - 1] or (index < last and to >= boundaries[index + 1]) {
        fail Conflict.crosses_boundary
      }

      next[index] = to
    }
    :join(at) => {
      index = boundaries.find(at) else fail Conflict.no_such_boundary
      if index == 0 or index == last { fail Conflict.outer_boundary }
      _ = next.remove(index)
    }
    :add(band) => {
      index = boundaries.find(band.from) else fail Conflict.not_the_top

      // Two brokers may add the same layer.
      if boundaries.get(index + 1) == band.to { return next }
      if index < last { fail Conflict.not_the_top }
      if last >= max_layers { fail Conflict.too_many_layers }
      next.push(band.to)
    }
  }

  next
}
