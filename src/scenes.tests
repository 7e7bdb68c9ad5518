// Helpers for the tests that run the real server on a simulated network, disk and clock.
import json { Json }
import server/scenarios { Reply, TestClient, anonymous, as_user, kill, start }
import ./main
import ./units { Money, Percent, Premium, Price, Share }

pub fn with_server(scene: fn()) { scenarios.run(main.main, scene) }

pub fn sign_up(name: Str) -> TestClient {
  as_user(name).with_login(anonymous().post("/join", "name={name}&password={name}+password", :form))
}

// Creates a chart with one layer from 0 to `top`, and returns its path.
pub fn new_chart(lead: TestClient, top: Money = 100, name: Str = "Port") -> Text {
  body = json.object().put("name", name).put("currency", "USD").put("top", top)
  created = lead.post("/charts", body.finish())
  "/charts/{created.text_at("id")}"
}

pub fn person(name: Str, role: Str) -> Text {
  json.object().put("name", name).put("role", role).finish()
}

// Signs someone up, and has the lead add them to the chart.
pub fn bring_in(lead: TestClient, chart: Str, name: Str, role: Str) -> TestClient {
  client = sign_up(name)
  expect lead.post("{chart}/people", person(name, role)).status() == 201
  client
}

// A chart's path, with its lead Ann, the broker Bo, and the insurers Atlas and Boreal.
pub data Placement {
  chart: Text,
  ann: TestClient,
  bo: TestClient,
  atlas: TestClient,
  boreal: TestClient,
}

// A placement in USD, with one unpriced layer and no offers.
pub fn set_up_placement(top: Money = 100, name: Str = "Port") -> Placement {
  ann = sign_up("ann")
  chart = new_chart(ann, top, name)
  bo = bring_in(ann, chart, "bo", "broker")
  atlas = bring_in(ann, chart, "atlas", "insurer")
  boreal = bring_in(ann, chart, "boreal", "insurer")
  Placement { chart, ann, bo, atlas, boreal }
}

pub const ten_m: Money = 10_000_000
pub const fifty_m: Money = 50_000_000
pub const lower_price = priced(1_000_000, 10)
pub const upper_price = priced(600_000, 12.5)

// A placement with the layers 0-10m and 10m-50m, and no offers. Only the upper one is priced.
pub fn set_up_two_layers(name: Str = "Port") -> Placement {
  placement = set_up_placement(fifty_m, name)
  Placement { chart, bo, .. } = placement
  expect bo.post("{chart}/layers/split", `{"at":10000000}`).status() == 200
  expect post_price(bo, chart, ten_m, fifty_m, upper_price).status() == 200
  placement
}

// Those two layers, both priced and fully placed. Atlas has all of the lower one, and a guaranteed
// 40% of the upper one, where Boreal's 80% is scaled down to 60%. Cedar is an insurer with no
// offers.
pub fn set_up_fully_placed() -> Placement {
  placement = set_up_two_layers()
  Placement { chart, ann, bo, .. } = placement
  _ = bring_in(ann, chart, "cedar", "insurer")
  expect post_price(bo, chart, 0, ten_m, lower_price).status() == 200
  for made in [
    post_offer(bo, chart, offer_of("atlas", 100).on(0, ten_m).at(lower_price)),
    post_offer(bo, chart, upper_offer("atlas", 40).guaranteeing(40)),
    post_offer(bo, chart, upper_offer("boreal", 80)),
  ] {
    expect made.status() == 201 and made.text_at("status") == "confirmed"
  }

  placement
}

// The body of a request that records an offer. Its types are loose, so that it can be invalid.
pub data SentOffer {
  insurer: Text,
  offered: Percent,
  from: Money = 0,
  to: Money = 100,
  guaranteed: Percent = 0,
  price: Price? = none,
  currency: Text? = none,
  replaces: Text? = none,
}

pub SentOffer is Json { writes_null = true }

// An offer on the one layer of `set_up_placement`, unless it's given another band by `on`.
pub fn offer_of(insurer: Str, offered: Percent) -> SentOffer { SentOffer { insurer, offered } }

// An offer on the upper layer of `set_up_two_layers`, at its price.
pub fn upper_offer(insurer: Str = "atlas", offered: Percent = 40) -> SentOffer {
  offer_of(insurer, offered).on(ten_m, fifty_m).at(upper_price)
}

pub fn SentOffer.on(self, from: Money, to: Money) -> SentOffer { SentOffer { ..self, from, to } }

pub fn SentOffer.at(self, price: Price) -> SentOffer { SentOffer { ..self, price } }

pub fn SentOffer.guaranteeing(self, guaranteed: Percent) -> SentOffer {
  SentOffer { ..self, guaranteed }
}

pub fn SentOffer.naming(self, currency: Text?) -> SentOffer { SentOffer { ..self, currency } }

pub fn SentOffer.replacing(self, replaces: Text?) -> SentOffer { SentOffer { ..self, replaces } }

pub fn post_offer(broker: TestClient, chart: Str, offer: SentOffer) -> Reply {
  broker.post("{chart}/offers", json.encode(offer))
}

// Sends an offer that has to be taken, whether or not it's confirmed.
pub fn record_offer(broker: TestClient, chart: Str, offer: SentOffer) {
  expect post_offer(broker, chart, offer).status() == 201
}

pub fn priced(premium: Premium, brokerage: Share) -> Price { Price { premium, brokerage } }

pub fn post_price(
  broker: TestClient,
  chart: Str,
  from: Money,
  to: Money,
  price: Price,
  was: Price? = none,
  currency: Text? = none,
) -> Reply {
  body = json.object()
    .put("from", from)
    .put("to", to)
    .put("price", price)
    .put("was", was)
    .put("currency", currency)
  broker.post("{chart}/layers/price", body.finish())
}

// Who pays what of a loss, as in `{"atlas":4000000.00}`.
pub fn payments(lead: TestClient, chart: Str, loss: Int = 20_000_000) -> Text {
  lead.get("{chart}/loss?amount={loss}").json_at("payments")
}

pub fn restart() {
  kill()
  start([])
}

pub fn is_conflict(reply: Reply, code: Str) -> Bool {
  reply.status() == 409 and reply.text_at("error") == code
}

// A number in a reply, with no zeros at the end of its decimals.
pub fn number(reply: Reply, path: Str) -> Text { reply.json_at(path).without_trailing_zeros() }

// A field of a reply, in short. A price is written as in "600 at 12.5".
fn field(reply: Reply, path: Str) -> Text {
  value = reply.json_at(path)
  if value == "null" { return value }
  if value.starts_with(`"`) { return reply.text_at(path) }
  if not path.ends_with("price") { return number(reply, path) }
  "{number(reply, "{path}.premium")} at {number(reply, "{path}.brokerage")}"
}

// Some fields of one object in a reply, as in "atlas 40" for the names "insurer share".
pub fn fields(reply: Reply, names: Str, prefix: Str = "") -> Text {
  names.words().map(name => field(reply, "{prefix}{name}")).join(" ")
}

// The same for each object in a list, with commas between them.
pub fn rows(reply: Reply, list: Str, names: Str) -> Text {
  List.filled_by(reply.int_at("{list}.size"), i => fields(reply, names, "{list}.{i}.")).join(", ")
}

// The bands of a list in a reply, as in "0-40 40-100".
pub fn bands(reply: Reply, list: Str) -> Text {
  List
    .filled_by(reply.int_at("{list}.size"), i => {
      "{number(reply, "{list}.{i}.from")}-{number(reply, "{list}.{i}.to")}"
    })
    .join(" ")
}
