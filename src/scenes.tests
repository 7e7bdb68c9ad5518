// Helpers for the tests that run the real server on a simulated network, disk and clock.
import json
import server/scenarios { Reply, TestClient, anonymous, as_user }
import ./main
import ./units { Money, Percent }

pub fn with_server(scene: fn()) { scenarios.run(main.main, scene) }

pub fn sign_up(name: Str) -> TestClient {
  as_user(name).with_login(anonymous().post("/join", "name={name}&password={name}+password", :form))
}

// Creates a chart with one layer from 0 to `top`, and returns its path.
pub fn new_chart(lead: TestClient, top: Money = 100) -> Text {
  body = json.object().put("name", "Port").put("currency", "USD").put("top", top)
  created = lead.post("/charts", body.finish())
  "/charts/{created.text_at("id")}"
}

pub fn person(name: Str, role: Str) -> Text {
  json.object().put("name", name).put("role", role).finish()
}

// Signs someone up, and has the lead add them to the chart.
pub fn bring_in(lead: TestClient, chart: Str, name: Str, role: Str) -> TestClient {
  client = sign_up(name)
  expect lead.post("{chart}/people", person(name, role)).status() == 201
  client
}

// A new chart's path, with its lead Ann, the broker Bo, and the insurers Atlas and Boreal.
pub fn set_up_placement(
  top: Money = 100,
) -> (Text, TestClient, TestClient, TestClient, TestClient) {
  ann = sign_up("ann")
  chart = new_chart(ann, top)
  bo = bring_in(ann, chart, "bo", "broker")
  atlas = bring_in(ann, chart, "atlas", "insurer")
  boreal = bring_in(ann, chart, "boreal", "insurer")
  (chart, ann, bo, atlas, boreal)
}

pub fn post_offer(
  broker: TestClient,
  chart: Str,
  insurer: Str,
  from: Money,
  to: Money,
  offered: Percent,
  guaranteed: Percent = 0,
  replaces: Text? = none,
) -> Reply {
  body = json.object()
    .put("insurer", insurer)
    .put("from", from)
    .put("to", to)
    .put("offered", offered)
    .put("guaranteed", guaranteed)
    .put("replaces", replaces)
  broker.post("{chart}/offers", body.finish())
}

// A number in a reply, with no zeros at the end of its decimals.
pub fn number(reply: Reply, path: Str) -> Text { reply.json_at(path).without_trailing_zeros() }

// The bands of a list in a reply, as in "0-40 40-100".
pub fn bands(reply: Reply, list: Str) -> Text {
  List
    .filled_by(reply.int_at("{list}.size"), i => {
      "{number(reply, "{list}.{i}.from")}-{number(reply, "{list}.{i}.to")}"
    })
    .join(" ")
}
