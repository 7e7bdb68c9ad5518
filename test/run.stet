// Fills a chart to its limits on the built server, kills the server, and checks every report.
import exec
import json { Json }
import settings
import unix
import web

type Money = Decimal(2)
type Percent = Decimal(4)

data Login is Json { name: Text, password: Text }
data Joined is Json { token: Text }
data Created is Json { id: Text }
data Person is Json { name: Text, role: Text }
data NewChart is Json { name: Text, currency: Text, top: Int }
data Correction is Json { name: Text, currency: Text }
data Boundary is Json { at: Int }
data NewLayer is Json { from: Int, to: Int }
data Price { premium: Int, brokerage: Int }
data NewPrice is Json { from: Int, to: Int, price: Price, was: Price? }

data NewOffer is Json {
  insurer: Text,
  from: Int,
  to: Int,
  price: Price,
  offered: Int,
  guaranteed: Int,
  currency: Text,
}

data Offer { share: Percent, gross: Money, reason: Text? }
data Layer { placed: Percent, offers: List<Offer> }
data Layers is Json { layers: List<Layer>, unconfirmed: List<Offer> }
data Gap { unplaced: Percent }
data Gaps is Json { gaps: List<Gap> }
data Loss is Json { payments: Map<Text, Money>, uncovered: Money }
data Earnings { gross: Money }

data Premiums is Json {
  premium: Money,
  commission: Money,
  net: Money,
  unplaced: Money,
  insurers: Map<Text, Earnings>,
}

data Participation is Json { offers: List<Offer> }

const top = 1_000_000_000_000
const layer_count = 200
const insurer_count = 10
const width = top / layer_count
const price = Price { premium: top, brokerage: 25 }

// Starts the server, and waits until it says that it's ready.
fn start() -> exec.Child {
  program = settings.program("PROGRAM") else panic("PROGRAM isn't set")
  options = exec.Start { output: :pipe, error: :discard, overrides: exec.any_environment() }
  :started(server) = exec.start(program, options) else panic("the server didn't start")
  if Exec.stream(server, :output)?.next() is none { panic("the server didn't start") }
  server
}

fn sign_up(name: Str) -> web.Client {
  url = settings.url("URL") else panic("URL isn't set")
  var api = web.Client { site: web.site(url) }
  token =
    api.post_json<Joined>("/join", json.encode(Login { name, password: "a long password" })).token
  api.auth = web.bearer_from_secret(copy token, url)
  api
}

// It leaves room for `add_top_layer`.
fn create_chart(lead: web.Client) -> Text {
  chart = NewChart { name: "Port", currency: "USD", top: top - width }
  lead.post_json<Created>("/charts", json.encode(chart)).id
}

fn add_top_layer(lead: web.Client, id: Str) -> Layers {
  lead.post_json<Layers>("/charts/{id}/layers/add", json.encode(NewLayer {
    from: top - width,
    to: top,
  }))
}

fn price_layer(lead: web.Client, id: Str, layer: Int, new: Price, was: Price?) -> Layers {
  body = NewPrice { from: layer * width, to: (layer + 1) * width, price: new, was }
  lead.post_json<Layers>("/charts/{id}/layers/price", json.encode(body))
}

// Each insurer offers 20% of each layer, so each is scaled down to 10%.
fn fill(lead: web.Client, id: Str) {
  for i in 1..layer_count {
    _ = lead.post_json<Layers>("/charts/{id}/layers/split", json.encode(Boundary { at: i * width }))
  }

  _ = add_top_layer(lead, id)
  for i in 0..layer_count { _ = price_layer(lead, id, i, price, none) }

  for n in 0..insurer_count {
    insurer = "insurer {n}"
    _ = lead.post_json<Person>("/charts/{id}/people", json.encode(Person {
      name: insurer,
      role: "insurer",
    }))

    for i in 0..layer_count {
      offer = NewOffer {
        insurer,
        from: i * width,
        to: (i + 1) * width,
        price,
        offered: 20,
        guaranteed: 5,
        currency: "USD",
      }

      _ = lead.post_json<Created>("/charts/{id}/offers", json.encode(offer))
    }
  }
}

fn check_layers(lead: web.Client, id: Str) {
  layers = lead.get_json<Layers>("/charts/{id}/layers").layers
  if layers.count(layer => layer.placed == 100 and layer.offers.size == insurer_count)
      != layer_count {
    panic("the chart isn't as it was saved")
  }

  if add_top_layer(lead, id).layers != layers { panic("adding a layer again changed the chart") }
}

fn check_total_loss(lead: web.Client, id: Str) {
  loss = lead.get_json<Loss>("/charts/{id}/loss?amount={top}")
  if loss.uncovered != 0
      or loss.payments.values() != List.filled(insurer_count, Money(top / insurer_count)) {
    panic("a total loss isn't shared equally")
  }
}

fn check_premiums(lead: web.Client, id: Str) {
  premiums = lead.get_json<Premiums>("/charts/{id}/premiums")
  total = layer_count * top
  if premiums.premium != Money(total)
      or premiums.commission != Money(total / 4)
      or premiums.net != Money(total / 4 * 3)
      or premiums.unplaced != 0
      or premiums.insurers.values()
        != List.filled(insurer_count, Earnings { gross: Money(total / insurer_count) }) {
    panic("the premiums aren't shared equally")
  }
}

fn check_participation(insurer: web.Client, id: Str) {
  own = insurer.get_json<Participation>("/charts/{id}/participation").offers
  if own.size != layer_count
      or own.any(offer => offer.share != 10 or offer.gross != Money(top / 10)) {
    panic("an insurer's shares are wrong")
  }
}

fn join_lowest_layers(lead: web.Client, id: Str) {
  joined = lead.post_json<Layers>("/charts/{id}/layers/join", json.encode(Boundary { at: width }))
  if joined.unconfirmed.size != 2 * insurer_count { panic("a join didn't flag its offers") }
  if lead.get_json<Gaps>("/charts/{id}/gaps").gaps != [Gap { unplaced: 100 }] {
    panic("a join didn't leave a gap")
  }
}

fn reprice_top_layer(lead: web.Client, id: Str) {
  cut = price_layer(lead, id, layer_count - 1, Price { ..price, premium: 1 }, price)
  if cut.unconfirmed.count(offer => offer.reason == "price") != insurer_count {
    panic("a new price didn't flag its offers")
  }
}

fn correct_currency(lead: web.Client, id: Str) {
  correction = json.encode(Correction { name: "𝄞".repeat(200), currency: "CAD" })
  _ = lead.request("/charts/{id}", web.Request { method: "PATCH", body: :json(correction) })
  corrected = lead.get_json<Layers>("/charts/{id}/layers")
  if corrected.unconfirmed.size != layer_count * insurer_count {
    panic("a new currency didn't flag every offer")
  }
}

fn main() {
  var server = start()
  lead = sign_up("lead")
  insurers = List.filled_by(insurer_count, n => sign_up("insurer {n}"))
  id = create_chart(lead)
  fill(lead, id)

  // The chart is really on the disk.
  _ = exec.stop(server, :kill, 0s)
  server = start()
  check_layers(lead, id)
  check_total_loss(lead, id)
  check_premiums(lead, id)
  check_participation(insurers[0], id)

  // Each of these changes some terms, and checks that their offers are flagged.
  join_lowest_layers(lead, id)
  reprice_top_layer(lead, id)
  correct_currency(lead, id)

  // On Windows, :term is a kill.
  stopped = exec.stop(server, :term, 10s)
  if stopped is not :exited(0) and Process.system() is not :windows {
    panic("the server didn't stop cleanly")
  }
}
