const ladder: List<Amount> = [0, 10, 20, 30]

expect edited(ladder, :split(15)) == [0, 10, 15, 20, 30]
expect edited(ladder, :split(0.01)) == [0, 0.01, 10, 20, 30]
expect edited(ladder, :split(20)) == ladder
expect edited(ladder, :split(30.01)) fails :outside_chart

expect edited(ladder, :move(10, 19.99)) == [0, 19.99, 20, 30]
expect edited(ladder, :move(30, 50)) == [0, 10, 20, 50]
expect edited(ladder, :move(10, 20)) fails :crosses_boundary
expect edited(ladder, :move(10, 0)) fails :crosses_boundary
expect edited(ladder, :move(0, 5)) fails :outer_boundary
expect edited(ladder, :move(15, 16)) fails :no_such_boundary

expect edited(ladder, :join(10)) == [0, 20, 30]
expect edited(ladder, :join(0)) fails :outer_boundary
expect edited(ladder, :join(30)) fails :outer_boundary
expect edited(ladder, :join(15)) fails :no_such_boundary

fn adding(from: Amount, to: Amount) -> Edit { :add(Band { from, to }) }

expect edited(ladder, adding(30, 30.01)) == [0, 10, 20, 30, 30.01]
expect edited(ladder, each(adding(0, 10), adding(10, 20), adding(20, 30))) == ladder
expect edited(ladder, each(adding(10, 30), adding(20, 25), adding(20, 40))) fails :not_the_top
expect edited(ladder, each(adding(25, 30), adding(30.01, 40))) fails :not_the_top

test "a chart has at most 200 layers" {
  var amounts: List<Amount> = [0, 1_000]
  for at in 1..200 { amounts = edited(amounts, :split(Amount(at))) }
  expect edited(amounts, :split(500)) fails :too_many_layers
}
