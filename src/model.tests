// Compares the chart with a plain model, which is written from SPEC.md and NOTES.md and calls none
// of the real code. It counts in cents and in millionths of a layer.
import ./earnings { Earnings }
import ./gaps
import ./offer { Insurer, Offer }
import ./participation
import ./premiums
import ./reasons { Reason }
import ./settlement
import ./shares
import ./terms { ChartCurrency }
import ./tower { Pricing, Tower }
import ./units { Band, Money, Percent, Price }

const whole = 1_000_000

type Currency = usd | cad

data Quote { premium: Int, brokerage: Int }

data Entry {
  id: Int,
  insurer: Text,
  from: Int,
  to: Int,
  offered: Int,
  guaranteed: Int,
  quote: Quote?,
  currency: Currency,
  names_currency: Bool,
  is_confirmed: Bool,
}

// `entries` is oldest first. `quotes` has the price of each band that has one.
data Model {
  boundaries: List<Int>,
  entries: List<Entry> = [],
  quotes: Map<(Int, Int), Quote> = Map(),
  currency: Currency = :usd,
}

fn Model.bands(self) -> List<(Int, Int)> {
  List.filled_by(@boundaries.size - 1, i => (@boundaries[i], @boundaries[i + 1]))
}

fn Model.confirmed_on(self, from: Int) -> List<Entry> {
  @entries.filter(entry => entry.is_confirmed and entry.from == from)
}

// Each of these returns false if the edit is refused.
fn Model.split(edit self, at: Int) -> Bool {
  if @boundaries.all(boundary => boundary < at) { return false }
  @boundaries.push_unique(at)
  @boundaries.sort()
  true
}

fn Model.move(edit self, from: Int, to: Int) -> Bool {
  is_blocked = @boundaries.any(other => other != from and min(from, to) <= other <= max(from, to))
  if from == 0 or not @boundaries.has(from) or is_blocked { return false }
  @boundaries = @boundaries.map(boundary => if boundary == from { to } else { boundary })
  true
}

fn Model.move_top(edit self, from: Int, to: Int) -> Bool {
  if @boundaries.max() != from { return false }
  @move(from, to)
}

fn Model.join(edit self, at: Int) -> Bool {
  if not @boundaries[1..@boundaries.size - 1].has(at) { return false }
  @boundaries.retain(boundary => boundary != at)
  true
}

fn Model.add(edit self, from: Int, to: Int) -> Bool {
  if @bands().has((from, to)) { return true }
  if @boundaries.max() != from { return false }
  @boundaries.push(to)
  true
}

fn Model.price(edit self, band: (Int, Int), quote: Quote, was: Quote?) -> Bool {
  if not @bands().has(band) { return false }
  if @quotes.get(band) != quote and @quotes.get(band) != was { return false }
  @quotes[band] = quote
  true
}

fn Model.record(edit self, entry: Entry, replaces: Int?) -> Bool {
  if replaces is some(id) and not @entries.any(it => it.id == id and it.insurer == entry.insurer) {
    return false
  }

  others = @entries.filter(it => it.id != replaces)
  same_band = others.filter(it => it.from == entry.from and it.to == entry.to)
  if same_band.any(it => it.insurer == entry.insurer) { return false }
  guaranteed = same_band.filter(it => it.is_confirmed).sum(it => it.guaranteed)
  is_counted = entry.quote == @quotes.get((entry.from, entry.to)) and entry.currency == @currency
  if is_counted and guaranteed + entry.guaranteed > whole { return false }
  @entries = others + [entry]
  true
}

fn Model.flag_changed_terms(edit self) {
  bands = @bands()
  @quotes.retain((band, _) => bands.has(band))
  for edit entry in @entries {
    band = (entry.from, entry.to)
    if not bands.has(band) or @quotes.get(band) != entry.quote { entry.is_confirmed = false }
    if entry.currency != @currency { entry.is_confirmed = false }
  }
}

fn Model.share(self, entry: Entry) -> Int {
  if not entry.is_confirmed { return 0 }
  rivals = @confirmed_on(entry.from)
  if rivals.sum(it => it.offered) <= whole { return entry.offered }

  left = whole - rivals.sum(it => it.guaranteed)
  wanted = rivals.sum(it => it.offered - it.guaranteed)
  spare_units = left - rivals.sum(it => left * (it.offered - it.guaranteed) / wanted)
  queue = rivals.sorted_by(it => (-(left * (it.offered - it.guaranteed) % wanted), it.id))
  rounded_down = entry.guaranteed + left * (entry.offered - entry.guaranteed) / wanted
  rounded_down + if queue[..spare_units].has(entry) { 1 } else { 0 }
}

fn Model.payment(self, insurer: Str, loss: Int) -> Int {
  @entries
    .filter(it => it.insurer == insurer)
    .sum(it => (loss.clamp(it.from, it.to) - it.from) * @share(it) / whole)
}

fn Model.reason(self, entry: Entry) -> Reason? {
  band = (entry.from, entry.to)
  if entry.is_confirmed { return none }
  if not @bands().has(band) { return :band }
  if @quotes.get(band) == entry.quote { :reconfirm } else { :price }
}

// The total gross, commission and net of some entries.
fn Model.earned(self, entries: [Entry]) -> (Int, Int, Int) {
  var gross = 0, commission = 0
  for entry in entries {
    quote = entry.quote else continue
    own = millionths(quote.premium, @share(entry))
    gross += own
    commission += millionths(own, quote.brokerage)
  }

  (gross, commission, gross - commission)
}

fn millionths(amount: Int, count: Int) -> Int { Int(i128(amount) * i128(count) / whole) }

// A priced layer's premium, gross, commission, net, unplaced and rounding.
fn Model.premium_sums(self, band: (Int, Int)) -> [Int; 6]? {
  premium = try @quotes.get(band)?.premium
  entries = @confirmed_on(band.0)
  (gross, commission, net) = @earned(entries)
  unplaced = millionths(premium, whole - entries.sum(it => @share(it)))
  [premium, gross, commission, net, unplaced, premium - net - commission - unplaced]
}

// There are few points, insurers and ids, so that steps often meet.
type Point = Int where 0 <= it <= 6
type Width = Int where 1 <= it <= 2
type Pick = Int where 0 <= it <= 7
type Who = atlas | boreal | cedar | delta
type Weight = Int where 0 <= it <= 7

type QuotePick = Int where 0 <= it <= 4

// The price that someone saw on a layer.
type Seen = present | no_price | other(QuotePick)

// A stale offer is on any band. Another is on one of the present layers. One that names no currency
// is in the chart's.
data DrawnOffer {
  who: Who,
  layer: Pick,
  is_stale: Bool,
  offered: Weight,
  guaranteed: Weight,
  price: Seen,
  currency: Currency?,
}

type Step =
  | split(Point)
  | move(Point, Point)
  | move_top(Point, Point)
  | join(Point)
  | add(Point, Width)
  | price(layer: Pick, is_stale: Bool, quote: QuotePick, was: Seen)
  | record(DrawnOffer)
  | replace(Pick, DrawnOffer)
  | withdraw(Pick)
  | correct(Currency)

const percentages = [0, 1, 200_000, 333_333, 500_000, 700_000, 999_999, whole]

const quotes = [
  Quote { premium: 10_001, brokerage: 150_000 },
  Quote { premium: 10_001, brokerage: 150_001 },
  Quote { premium: 1, brokerage: whole },
  Quote { premium: 100_000_000_000_000, brokerage: whole },
  Quote { premium: 99_999_999_999_999, brokerage: 0 },
]

fn cents(point: Int) -> Int { point * 1_001 }
fn money(point: Int) -> Money { Money.units(cents(point)) }

fn band_for(model: Model, layer: Pick, is_stale: Bool) -> (Int, Int) {
  bands = model.bands()
  if is_stale { (cents(layer / 4), cents(2 + layer % 4)) } else { bands[layer % bands.size] }
}

fn quote_for(model: Model, band: (Int, Int), seen: Seen) -> Quote? {
  match seen {
    :present => model.quotes.get(band)
    :no_price => none
    :other(pick) => quotes[pick]
  }
}

fn price_for(quote: Quote) -> Price {
  Price { premium: Money.units(quote.premium), brokerage: Percent.units(quote.brokerage) }
}

fn code_for(currency: Currency) -> units.Currency { currency.name.upper_ascii() }

// It never counts as changed, so that offers and pricings that name no currency are always in it.
fn currency_of(model: Model) -> ChartCurrency { ChartCurrency { code: code_for(model.currency) } }

fn entry_for(model: Model, id: Int, drawn: DrawnOffer) -> Entry {
  (from, to) = band_for(model, drawn.layer, drawn.is_stale)
  quote = quote_for(model, (from, to), drawn.price)
  offered = percentages[max(drawn.offered, 1)]
  guaranteed = if drawn.guaranteed <= drawn.offered { percentages[drawn.guaranteed] } else { 0 }
  Entry {
    id,
    insurer: drawn.who.name,
    from,
    to,
    offered,
    guaranteed,
    quote,
    currency: drawn.currency else model.currency,
    names_currency: drawn.currency is not none,
    is_confirmed: true,
  }
}

fn offer_for(entry: Entry) -> Offer {
  Offer {
    id: "{entry.id}",
    insurer: Insurer { id: entry.insurer, name: entry.insurer },
    band: Band { from: Money.units(entry.from), to: Money.units(entry.to) },
    offered: Percent.units(entry.offered),
    guaranteed: Percent.units(entry.guaranteed),
    price: entry.quote.map(price_for),
    currency: if entry.names_currency { code_for(entry.currency) } else { none },
  }
}

fn succeeds_in<E>(action: fn() fails E) -> Bool {
  action() catch _ { return false }
  true
}

fn take_step(edit tower: Tower, edit model: Model, id: Int, step: Step) {
  match step {
    :split(at) =>
      expect succeeds_in(() => tower.redraw(:split(money(at)))) == model.split(cents(at))
    :join(at) => expect succeeds_in(() => tower.redraw(:join(money(at)))) == model.join(cents(at))
    :move(from, to) => {
      is_taken = succeeds_in(() => tower.redraw(:move(money(from), money(to))))
      expect is_taken == model.move(cents(from), cents(to))
    }
    :move_top(from, to) => {
      is_taken = succeeds_in(() => tower.redraw(:move_top(money(from), money(to))))
      expect is_taken == model.move_top(cents(from), cents(to))
    }
    :add(from, width) => {
      band = Band { from: money(from), to: money(from + width) }
      expect succeeds_in(() => tower.redraw(:add(band)))
        == model.add(cents(from), cents(from + width))
    }
    :price(layer, is_stale, pick, seen) => {
      (from, to) = band_for(model, layer, is_stale)
      was = quote_for(model, (from, to), seen)
      band = Band { from: Money.units(from), to: Money.units(to) }
      pricing = Pricing {
        band,
        price: price_for(quotes[pick]),
        was: was.map(price_for),
        currency: none,
      }

      expect succeeds_in(() => tower.reprice(pricing, currency_of(model)))
        == model.price((from, to), quotes[pick], was)
    }
    :record(drawn) => {
      entry = entry_for(model, id, drawn)
      expect succeeds_in(() => tower.record(offer_for(entry), currency_of(model)))
        == model.record(entry, none)
    }
    :replace(back, drawn) => {
      entry = entry_for(model, id, drawn)
      is_taken =
        succeeds_in(() => tower.replace("{id - back}", offer_for(entry), currency_of(model)))
      expect is_taken == model.record(entry, id - back)
    }
    :withdraw(back) => {
      expect (tower.withdraw("{id - back}") is not none)
        == model.entries.any(it => it.id == id - back)
      model.entries.retain(it => it.id != id - back)
    }
    :correct(currency) => {
      if currency != model.currency { tower = tower.in_new_currency() }
      model.currency = currency
    }
  }

  model.flag_changed_terms()
}

fn compare(tower: Tower, model: Model, loss: Int) {
  expect tower.layers.map(it => (it.band.from.units, it.band.to.units)) == model.bands()
  expect tower.layers.map(it => it.price)
    == model.bands().map(band => model.quotes.get(band).map(price_for))

  short = model.bands()
    .map(((from, to)) => (from, to, whole - model.confirmed_on(from).sum(it => it.offered)))
  expect gaps.gaps(tower).map(gap => (gap.from.units, gap.to.units, gap.unplaced.units))
    == short.filter(gap => gap.2 > 0)

  settled = settlement.settle(tower, Money.units(loss))
  expect settled.uncovered.units == loss - Who.all.sum(who => model.payment(who.name, loss))
  expect shares.all_lines(tower).size == model.entries.size
  for who in Who.all {
    expect (settled.payments.get(who.name) else 0).units == model.payment(who.name, loss)

    own = model.entries.filter(it => it.insurer == who.name)
    participation.Participation { lines, layers } = participation.of(tower, who.name)
    expect lines.size == own.size
    for entry in own {
      line = lines.first_where(it => it.offer == offer_for(entry)) else panic("an offer is lost")
      expect (line.status is :confirmed) == entry.is_confirmed
        and line.share.units == model.share(entry)
      expect in_cents(earnings.of(line)) == model.earned([entry])
      expect reasons.of(line, layers) == model.reason(entry)
      expect reasons.of(line, tower.figures()) == model.reason(entry)
    }
  }
}

fn in_cents(earned: Earnings) -> (Int, Int, Int) {
  (earned.gross.units, earned.commission.units, earned.net.units)
}

fn compare_premiums(tower: Tower, model: Model) {
  shown = premiums.of(tower)
  expected = model.bands().filter_map(band => model.premium_sums(band))
  expect shown.layers.map(it => (it.from.units, it.to.units))
    == model.bands().filter(band => model.quotes.has(band))
  for i, it in shown.layers {
    for column, sum in [it.premium, it.gross, it.commission, it.net, it.unplaced, it.rounding] {
      expect sum.units == expected[i][column]
    }
  }

  totals = [shown.premium, shown.gross, shown.commission, shown.net, shown.unplaced, shown.rounding]
  for column, total in totals { expect total.units == expected.sum(sums => sums[column]) }

  expect shown.unpriced.map(it => (it.from.units, it.to.units))
    == model.bands().filter(band => model.confirmed_on(band.0).any(it => it.quote is none))

  for who in Who.all {
    own = model.entries.filter(it => it.insurer == who.name)
    is_listed = own.any(it => it.is_confirmed and it.quote is not none)
    expect shown.insurers.has(who.name) == is_listed
    if shown.insurers.get(who.name) is some(total) { expect in_cents(total) == model.earned(own) }
  }
}

type Loss = Int where 0 <= it <= 9_000

// The chart starts with `opening` on it, at its layers' prices and in its currency, so that they're
// often oversubscribed.
test "the chart agrees with a plain model" (
  prices: [QuotePick?; 2],
  opening: [DrawnOffer; 6],
  steps: List<Step>,
  loss: Loss,
) {
  var tower = Tower(money(4)), model = Model { boundaries: [0, cents(4)] }
  var first_steps: List<Step> = [:split(2)]
  for layer, price in prices {
    if price is some(pick) { first_steps.push(:price(layer, false, pick, :no_price)) }
  }

  for drawn in opening {
    first_steps.push(:record(DrawnOffer { ..drawn, price: :present, currency: none }))
  }

  for id, step in first_steps + steps {
    take_step(edit tower, edit model, id, step)
    compare(tower, model, loss)
    compare_premiums(tower, model)
  }
}
