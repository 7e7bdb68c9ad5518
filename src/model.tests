// Compares the chart with a plain model, which is written from SPEC.md and NOTES.md and calls none
// of the real code. It counts in cents and in millionths of a layer.
import ./gaps
import ./layer { Insurer, Offer }
import ./participation
import ./settlement
import ./signing
import ./tower { Tower }
import ./units { Band, Money, Percent }

const whole = 1_000_000

data Entry {
  id: Int,
  insurer: Text,
  from: Int,
  to: Int,
  offered: Int,
  guaranteed: Int,
  is_confirmed: Bool,
}

// `entries` is oldest first.
data Model { boundaries: List<Int>, entries: List<Entry> = [] }

fn Model.bands(self) -> List<(Int, Int)> {
  List.filled_by(@boundaries.size - 1, i => (@boundaries[i], @boundaries[i + 1]))
}

fn Model.confirmed_on(self, from: Int) -> List<Entry> {
  @entries.filter(entry => entry.is_confirmed and entry.from == from)
}

// Each of these returns false if the edit is refused.
fn Model.split(edit self, at: Int) -> Bool {
  if @boundaries.all(boundary => boundary < at) { return false }
  @boundaries.push_unique(at)
  @boundaries.sort()
  true
}

fn Model.move(edit self, from: Int, to: Int) -> Bool {
  is_blocked = @boundaries.any(other => other != from and min(from, to) <= other <= max(from, to))
  if from == 0 or not @boundaries.has(from) or is_blocked { return false }
  @boundaries = @boundaries.map(boundary => if boundary == from { to } else { boundary })
  true
}

fn Model.join(edit self, at: Int) -> Bool {
  if not @boundaries[1..@boundaries.size - 1].has(at) { return false }
  @boundaries.retain(boundary => boundary != at)
  true
}

fn Model.add(edit self, from: Int, to: Int) -> Bool {
  if @bands().has((from, to)) { return true }
  if @boundaries.max() != from { return false }
  @boundaries.push(to)
  true
}

fn Model.record(edit self, entry: Entry, replaces: Int?) -> Bool {
  if replaces is some(id) and not @entries.any(it => it.id == id and it.insurer == entry.insurer) {
    return false
  }

  others = @entries.filter(it => it.id != replaces)
  same_band = others.filter(it => it.from == entry.from and it.to == entry.to)
  if same_band.any(it => it.insurer == entry.insurer) { return false }
  guaranteed = same_band.filter(it => it.is_confirmed).sum(it => it.guaranteed)
  if guaranteed + entry.guaranteed > whole { return false }
  @entries = others + [entry]
  true
}

fn Model.flag_changed_terms(edit self) {
  bands = @bands()
  for edit entry in @entries {
    if not bands.has((entry.from, entry.to)) { entry.is_confirmed = false }
  }
}

fn Model.share(self, entry: Entry) -> Int {
  if not entry.is_confirmed { return 0 }
  rivals = @confirmed_on(entry.from)
  if rivals.sum(it => it.offered) <= whole { return entry.offered }

  left = whole - rivals.sum(it => it.guaranteed)
  wanted = rivals.sum(it => it.offered - it.guaranteed)
  spare_units = left - rivals.sum(it => left * (it.offered - it.guaranteed) / wanted)
  queue = rivals.sorted_by(it => (-(left * (it.offered - it.guaranteed) % wanted), it.id))
  rounded_down = entry.guaranteed + left * (entry.offered - entry.guaranteed) / wanted
  rounded_down + if queue[..spare_units].has(entry) { 1 } else { 0 }
}

fn Model.payment(self, insurer: Str, loss: Int) -> Int {
  @entries
    .filter(it => it.insurer == insurer)
    .sum(it => (loss.clamp(it.from, it.to) - it.from) * @share(it) / whole)
}

// There are few points, insurers and ids, so that steps often meet.
type Point = Int where 0 <= it <= 6
type Width = Int where 1 <= it <= 2
type Pick = Int where 0 <= it <= 7
type Who = atlas | boreal | cedar | delta
type Weight = Int where 0 <= it <= 7

// A stale offer is on any band. Another is on one of the present layers.
data Terms { who: Who, layer: Pick, is_stale: Bool, offered: Weight, guaranteed: Weight }

type Step =
  | split(Point)
  | move(Point, Point)
  | join(Point)
  | add(Point, Width)
  | record(Terms)
  | replace(Pick, Terms)
  | withdraw(Pick)

const percentages = [0, 1, 200_000, 333_333, 500_000, 700_000, 999_999, whole]

fn cents(point: Int) -> Int { point * 1_001 }
fn money(point: Int) -> Money { Money.units(cents(point)) }

fn entry_for(model: Model, id: Int, terms: Terms) -> Entry {
  bands = model.bands()
  (from, to) = if terms.is_stale {
    (cents(terms.layer / 4), cents(2 + terms.layer % 4))
  } else {
    bands[terms.layer % bands.size]
  }

  offered = percentages[max(terms.offered, 1)]
  guaranteed = if terms.guaranteed <= terms.offered { percentages[terms.guaranteed] } else { 0 }
  Entry { id, insurer: terms.who.name, from, to, offered, guaranteed, is_confirmed: true }
}

fn offer_for(entry: Entry) -> Offer {
  Offer {
    id: "{entry.id}",
    insurer: Insurer { id: entry.insurer, name: entry.insurer },
    band: Band { from: Money.units(entry.from), to: Money.units(entry.to) },
    offered: Percent.units(entry.offered),
    guaranteed: Percent.units(entry.guaranteed),
  }
}

fn succeeds_in<E>(action: fn() fails E) -> Bool {
  action() catch _ { return false }
  true
}

fn take_step(edit tower: Tower, edit model: Model, id: Int, step: Step) {
  match step {
    :split(at) =>
      expect succeeds_in(() => tower.redraw(:split(money(at)))) == model.split(cents(at))
    :join(at) => expect succeeds_in(() => tower.redraw(:join(money(at)))) == model.join(cents(at))
    :move(from, to) => {
      is_taken = succeeds_in(() => tower.redraw(:move(money(from), money(to))))
      expect is_taken == model.move(cents(from), cents(to))
    }
    :add(from, width) => {
      band = Band { from: money(from), to: money(from + width) }
      expect succeeds_in(() => tower.redraw(:add(band)))
        == model.add(cents(from), cents(from + width))
    }
    :record(terms) => {
      entry = entry_for(model, id, terms)
      expect succeeds_in(() => tower.record(offer_for(entry))) == model.record(entry, none)
    }
    :replace(back, terms) => {
      entry = entry_for(model, id, terms)
      is_taken = succeeds_in(() => tower.replace("{id - back}", offer_for(entry)))
      expect is_taken == model.record(entry, id - back)
    }
    :withdraw(back) => {
      expect (tower.withdraw("{id - back}") is not none)
        == model.entries.any(it => it.id == id - back)
      model.entries.retain(it => it.id != id - back)
    }
  }

  model.flag_changed_terms()
}

fn compare(tower: Tower, model: Model, loss: Int) {
  expect tower.layers.map(it => (it.band.from.units, it.band.to.units)) == model.bands()

  short = model.bands()
    .map(((from, to)) => (from, to, whole - model.confirmed_on(from).sum(it => it.offered)))
  expect gaps.gaps(tower).map(gap => (gap.from.units, gap.to.units, gap.unplaced.units))
    == short.filter(gap => gap.2 > 0)

  settled = settlement.settle(tower, Money.units(loss))
  expect settled.uncovered.units == loss - Who.all.sum(who => model.payment(who.name, loss))
  expect signing.all_lines(tower).size == model.entries.size
  for who in Who.all {
    expect (settled.payments.get(who.name) else 0).units == model.payment(who.name, loss)

    own = model.entries.filter(it => it.insurer == who.name)
    lines = participation.of(tower, who.name).lines
    expect lines.size == own.size
    for entry in own {
      line = lines.first_where(it => it.offer == offer_for(entry)) else panic("an offer is lost")
      expect (line.status is :confirmed) == entry.is_confirmed
        and line.share.units == model.share(entry)
    }
  }
}

type Loss = Int where 0 <= it <= 9_000

// The chart starts with `opening` on it, so that layers are often oversubscribed.
test "the chart agrees with a plain model" (opening: [Terms; 6], steps: List<Step>, loss: Loss) {
  var tower = Tower(money(4)), model = Model { boundaries: [0, cents(4)] }
  first_steps = [Step.split(2)] + opening.map(terms => Step.record(terms))
  for id, step in first_steps + steps {
    take_step(edit tower, edit model, id, step)
    compare(tower, model, loss)
  }
}
