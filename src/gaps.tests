import ./samples { offer_by, tower_with }

test "each layer that's short is a gap, however small" {
  tower = tower_with([
    offer_by("a", 0, 10, 99.9999),
    offer_by("a", 10, 50, 70),
    offer_by("b", 10, 50, 70),
  ])
  expect gaps(tower)
    == [Gap { from: 0, to: 10, unplaced: 0.0001 }, Gap { from: 50, to: 100, unplaced: 100 }]
}

test "an unconfirmed offer fills no gap" {
  var tower =
    tower_with([offer_by("a", 0, 10, 100), offer_by("a", 10, 50, 100), offer_by("a", 50, 100, 100)])
  expect gaps(tower) == []
  tower.redraw(:move(100, 90))
  expect gaps(tower) == [Gap { from: 50, to: 90, unplaced: 100 }]
}
