import ./samples { offer_by, tower_with, usd }

// Each insurer's total and then the uncovered amount, as in "a 5.00, 1.00 uncovered".
fn outcome(tower: Tower, loss: Amount) -> Text {
  settled = settle(tower, loss)
  (
    settled.payments.map((name, amount) => "{name} {amount}") + ["{settled.uncovered} uncovered"]
  ).join(", ")
}

test "a loss climbs through the layers" {
  tower = tower_with([
    offer_by("a", 0, 10, 75),
    offer_by("b", 0, 10, 50),
    offer_by("a", 10, 50, 25),
    offer_by("c", 50, 100, 100),
    offer_by("d", 10, 60, 100),  // unconfirmed
  ])
  expect outcome(tower, 0) == "0.00 uncovered"
  expect outcome(tower, 10) == "a 6.00, b 4.00, 0.00 uncovered"
  expect outcome(tower, 30) == "a 11.00, b 4.00, 15.00 uncovered"
  expect outcome(tower, 125) == "a 16.00, b 4.00, c 50.00, 55.00 uncovered"
  expect settle(tower, 125).above_top == 25
  expect settle(tower, 30).layers.map(layer => layer.loss) == [10, 20]
}

test "a fraction of a cent is left uncovered" {
  tower = tower_with([offer_by("a", 0, 10, 50), offer_by("b", 0, 10, 50)])
  expect outcome(tower, 0.03) == "a 0.01, b 0.01, 0.01 uncovered"
}

test "the largest loss doesn't overflow" {
  var tower = Tower(1_000_000_000_000)
  tower.record(offer_by("a", 0, 1_000_000_000_000, 99.9999), usd)
  expect outcome(tower, 1_000_000_000_000) == "a 999999000000.00, 1000000.00 uncovered"
}
