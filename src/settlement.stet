// Who would pay a loss.
import json { Json }
import ./layer { Layer }
import ./shares { Line }
import ./tower { Tower }
import ./units { Amount, Band, Money, Share }

// The part of a loss that falls in a band.
pub fn loss_in(band: Band, loss: Amount) -> Amount {
  claim result == min(loss, band.to) - min(loss, band.from)

  if loss <= band.from { 0 } else { min(loss, band.to) - band.from }
}

pub data Payment { insurer: Text, amount: Money }

pub data LayerLoss {
  from: Amount,
  to: Amount,
  loss: Amount,
  payments: List<Payment>,
  uncovered: Money,
}

fn payment_for(line: Line, loss: Amount) -> Payment {
  Payment { insurer: line.offer.insurer.name, amount: units.part_of(loss, line.share) }
}

fn settle_layer(layer: Layer, whole_loss: Amount) -> LayerLoss {
  claim result.from == layer.band.from and result.to == layer.band.to
  claim result.loss == loss_in(layer.band, whole_loss)
  claim result.payments.sum(payment => payment.amount) + result.uncovered == result.loss
  claim result.uncovered >= 0

  // Only the layer's confirmed offers pay, and none pays more than the percentage that it offered.
  claim result.payments.size == layer.offers.size
  claim every i, payment in result.payments {
    payment.insurer == layer.offers[i].insurer.name
      and payment.amount >= 0
      and payment.amount.units * 1_000_000 <= result.loss.units * layer.offers[i].offered.units
  }

  // Each pays the share that it was assigned, rounded down to a cent.
  claim every i, line in shares.lines(layer) {
    result.payments[i].amount.units == result.loss.units * line.share.units / 1_000_000
  }

  // Cover that was placed is never withheld. Beyond the layer's gap, the insured is left with at
  // most a cent for each offer.
  claim (result.uncovered.units - layer.offers.size) * 1_000_000
    <= result.loss.units * max(1_000_000 - layer.offers.sum(offer => offer.offered.units), 0)

  loss = loss_in(layer.band, whole_loss)
  lines = shares.lines(layer)
  var payments = List<Payment>(), uncovered: Money = loss
  for done, line in lines {
    invariant (loss - uncovered).units * 1_000_000
      <= loss.units * lines[..done].sum(each => each.share.units)
      <= ((loss - uncovered).units + done) * 1_000_000

    payment = payment_for(line, loss)
    uncovered -= payment.amount
    payments.push(payment)
  }

  LayerLoss { from: layer.band.from, to: layer.band.to, loss, payments, uncovered }
}

// `payments` has each insurer's total, by name. `uncovered` is what the layers leave uncovered,
// plus `above_top`. `layers` has those that the loss reaches.
pub data Settlement is Json {
  loss: Amount,
  payments: Map<Text, Money>,
  uncovered: Money,
  above_top: Money,
  layers: List<LayerLoss>,
}

pub fn settle(tower: Tower, loss: Amount) -> Settlement {
  claim result.loss == loss
  claim result.payments.values().sum() + result.uncovered == loss
  claim result.uncovered >= 0

  // An insurer's total is what it pays in the layers, each of which is settled as above.
  claim every name: Text {
    (result.payments.get(name) else 0)
      == result.layers.sum(settled => owed_by(name, settled.payments))
  }

  // Every layer that the loss reaches is settled, once, and no other is.
  claim result.layers.size <= tower.layers.size
  claim every i, layer in tower.layers { (i < result.layers.size) == (layer.band.from < loss) }
  claim every i, settled in result.layers { settled == settle_layer(tower.layers[i], loss) }
  claim every i, settled in result.layers { settled.payments.size == tower.layers[i].offers.size }

  // Nothing is uncovered but what those layers leave, and what's above the top.
  claim result.above_top == max(loss - tower.layers[tower.layers.size - 1].band.to, 0)
  claim result.uncovered == result.above_top + result.layers.sum(settled => settled.uncovered)

  above_top = loss - min(loss, tower.top())
  var payments = Map<Text, Money>(), uncovered = above_top, layers = List<LayerLoss>()
  for done, layer in tower.layers {
    invariant payments.values().sum() + uncovered
      == above_top + if done == 0 { 0 } else { min(loss, tower.layers[done - 1].band.to) }

    if loss <= layer.band.from { continue }
    settled = settle_layer(layer, loss)
    add_to_totals(edit payments, settled.payments)
    uncovered += settled.uncovered
    layers.push(settled)
  }

  Settlement { loss, payments, uncovered, above_top, layers }
}

pub spec fn owed_by(name: Text, payments: [Payment]) -> Money {
  payments.sum(payment => if payment.insurer == name { payment.amount } else { 0 })
}

fn add_to_totals(edit totals: Map<Text, Money>, payments: [Payment]) {
  claim totals.values().sum()
    == (old totals).values().sum() + payments.sum(payment => payment.amount)
  claim every name: Text {
    (totals.get(name) else 0) == ((old totals).get(name) else 0) + owed_by(name, payments)
  }

  for payment in payments { totals.get_or_insert(payment.insurer, 0) += payment.amount }
}
