// Proves that adding a layer leaves the cover that was already placed alone. Nothing calls this
// code.
import ./settlement
import ./shares
import ./tower { Tower }
import ./units { Amount }

// Every offer has the status and the share that it had.
pub proof fn keeps_shares(was: Tower, now: Tower) {
  require shares.all_lines(was) returns _, shares.all_lines(now) returns _
  require now.extends(was)
  claim shares.all_lines(now) == shares.all_lines(was)

  added = now.layers[was.layers.size..]
  prove now.layers == was.layers + added
  prove added.flat_map(layer => shares.lines(layer)).size == 0
}

// For any loss, every insurer pays what it would have paid.
pub proof fn keeps_payments(was: Tower, now: Tower, loss: Amount, insurer: Text) {
  require settlement.settle(was, loss) returns _, settlement.settle(now, loss) returns _
  require now.extends(was)
  claim (settlement.settle(now, loss).payments.get(insurer) else 0)
    == (settlement.settle(was, loss).payments.get(insurer) else 0)

  // The old layers are settled as they were, and nobody pays in the added ones.
  (before, after) = (settlement.settle(was, loss).layers, settlement.settle(now, loss).layers)
  added = after[before.size..]
  prove after == before + added
  prove every settled in added { settled.payments.is_empty() }
  sum_join(before, added, settled => settlement.owed_by(insurer, settled.payments).units)
}
