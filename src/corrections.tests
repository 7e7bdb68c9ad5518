// Correcting a chart's name or currency, and what that does to the rest of it.
import json
import tasks
import server/scenarios { Reply, TestClient, anonymous }
import ./scenes {
  Placement, fields, new_chart, number, offer_of, post_offer, record_offer, restart, rows,
  set_up_two_layers, sign_up, ten_m, upper_offer, with_server,
}

with scenarios

test "everyone on a chart sees its corrected name, which outlasts a restart" {
  with_server(() => {
    Placement { chart, ann, bo, atlas, .. } = set_up_two_layers(name: "Prot")
    (id, other) = (chart.trim_prefix("/charts/"), new_chart(ann, name: "Prot"))
    corrected = ann.patch(chart, `{"name":"Port"}`)
    expect corrected.status() == 200
    expect fields(corrected, "id name currency lead role") == "{id} Port USD ann lead"

    if each(false, true) { restart() }

    expect ann.get(chart).body == corrected.body
    expect ann.get(other).text_at("name") == "Prot"
    for member in [bo, atlas] {
      expect member.get(chart).text_at("name") == "Port"
      expect rows(member.get("/charts"), "charts", "id name") == "{id} Port"
    }

    // Two charts may have the same name.
    expect ann.patch(other, `{"name":"Port"}`).status() == 200
  })
}

test "a corrected currency keeps the chart's layers, prices and people" {
  with_server(() => {
    Placement { chart, ann, .. } = set_up_two_layers(name: "Prot")
    corrected = ann.patch(chart, `{"currency":"CAD"}`)
    expect corrected.status() == 200 and fields(corrected, "name currency") == "Prot CAD"
    expect rows(ann.get("{chart}/layers"), "layers", "from to price")
      == "0 10000000 null, 10000000 50000000 600000 at 12.5"
    expect rows(ann.get("{chart}/people"), "people", "name role")
      == "ann lead, atlas insurer, bo broker, boreal insurer"

    both = ann.patch(chart, `{"name":"Harbour","currency":"EUR"}`)
    expect fields(both, "name currency") == "Harbour EUR"
  })
}

test "a corrected name leaves an offer confirmed, even if the same currency is sent with it" {
  with_server(() => {
    Placement { chart, ann, bo, .. } = set_up_two_layers(name: "Prot")
    id = post_offer(bo, chart, upper_offer()).text_at("id")
    body = each(`{"name":"Port"}`, `{"name":"Port","currency":"USD"}`)
    expect ann.patch(chart, body).status() == 200
    expect rows(bo.get("{chart}/layers"), "layers.1.offers", "id status gross")
      == "{id} confirmed 240000"
    expect number(ann.get("{chart}/loss?amount=20000000"), "payments.atlas") == "4000000"
  })
}

test "a new currency unconfirms an offer until it's recorded again, even if it's changed back" {
  with_server(() => {
    Placement { chart, ann, bo, atlas, .. } = set_up_two_layers(name: "Prot")
    id = post_offer(bo, chart, upper_offer()).text_at("id")
    for body in [`{"currency":"CAD"}`, `{"currency":"USD"}`] {
      expect ann.patch(chart, body).status() == 200
      expect rows(bo.get("{chart}/layers"), "unconfirmed", "id from to price offered")
        == "{id} 10000000 50000000 600000 at 12.5 40"
      expect rows(atlas.get("{chart}/participation"), "offers", "status reason share gross")
        == "unconfirmed reconfirm 0 0"
      expect rows(ann.get("{chart}/gaps"), "gaps", "unplaced") == "100, 100"
      expect number(ann.get("{chart}/loss?amount=20000000"), "uncovered") == "20000000"
    }

    again = post_offer(bo, chart, upper_offer().naming("USD").replacing(id)).text_at("id")
    expect rows(bo.get("{chart}/layers"), "layers.1.offers", "id status gross")
      == "{again} confirmed 240000"
  })
}

test "a new currency leaves the lead's other charts and their offers alone" {
  with_server(() => {
    Placement { chart, ann, bo, .. } = set_up_two_layers(name: "Prot")
    record_offer(bo, chart, upper_offer())
    before = (ann.get(chart).body, ann.get("{chart}/layers").body)
    expect ann.patch(new_chart(ann, name: "Prot"), `{"currency":"CAD"}`).status() == 200
    expect (ann.get(chart).body, ann.get("{chart}/layers").body) == before
  })
}

test "sending what a chart already has changes nothing, and nor does a null" {
  with_server(() => {
    Placement { chart, ann, bo, .. } = set_up_two_layers(name: "Prot")
    record_offer(bo, chart, upper_offer())
    before = (ann.get(chart).body, ann.get("{chart}/layers").body)
    same = ann.patch(chart, `{"name":"Prot","currency":"USD"}`)
    expect same.status() == 200 and (same.body, ann.get("{chart}/layers").body) == before

    renamed = ann.patch(chart, `{"name":"Port","currency":null}`)
    expect fields(renamed, "name currency") == "Port USD"
    expect fields(ann.patch(chart, `{"name":null,"currency":"CAD"}`), "name currency") == "Port CAD"
  })
}

fn name_of_length(length: Size) -> Text { json.object().put("name", "é".repeat(length)).finish() }

test "a correction that's empty, invalid or has another field gets 400, and changes nothing" {
  with_server(() => {
    Placement { chart, ann, .. } = set_up_two_layers(name: "Prot")
    bodies: List<Text> = [
      `{}`,
      `{"name":null,"currency":null}`,
      `{"name":""}`,
      `{"name":"","currency":"CAD"}`,
      name_of_length(201),
      `{"name":"Port","currency":"cad"}`,
      `{"name":"Port","currency":""}`,
      `{"name":"Port","top":100}`,
      `{"name":"Port","top":null}`,
      `{"name":"Port","lead":"bo"}`,
    ]
    for body in bodies {
      expect ann.patch(chart, body).status() == 400
      expect fields(ann.get(chart), "name currency") == "Prot USD"
    }

    expect ann.patch(chart, name_of_length(200)).status() == 200
  })
}

test "only its lead can correct a chart" {
  with_server(() => {
    Placement { chart, ann, bo, atlas, .. } = set_up_two_layers(name: "Prot")
    senders = [bo, atlas, sign_up("stranger"), anonymous()]
    expect senders.map(it => it.patch(chart, `{"name":"Port"}`).status()) == [403, 403, 404, 401]
    expect ann.get(chart).text_at("name") == "Prot"
  })
}

// Requests 0 and 1 each correct one field, and request 2 records an offer.
fn send_write(ann: TestClient, bo: TestClient, chart: Str, i: Int) -> Reply {
  client = (if i == 2 { bo } else { ann }).with_header("idempotency-key", "key-{i}")
  match i {
    0 => client.patch(chart, `{"name":"Port"}`)
    1 => client.patch(chart, `{"currency":"CAD"}`)
    else => post_offer(client, chart, offer_of("atlas", 10).on(0, ten_m).naming("USD"))
  }
}

// This runs many times, each with a different order, crash, power loss or disk fault.
test "writes at the same time are all kept, and a currency is never saved without its effect" {
  set_time_limit(2m)
  with_server(() => {
    Placement { chart, ann, bo, .. } = set_up_two_layers(name: "Prot")
    record_offer(bo, chart, upper_offer())
    replies = simulate(() => tasks.map_index(3, i => send_write(ann, bo, chart, i)))

    (saved, layers) = (ann.get(chart), ann.get("{chart}/layers"))
    if replies[0].end is :status(200) { expect saved.text_at("name") == "Port" }
    if replies[1].end is :status(200) { expect saved.text_at("currency") == "CAD" }
    if replies[2].end is :status(201) { expect layers.contains(replies[2].text_at("id")) }
    expect (layers.int_at("layers.1.offers.size") == 1) == (saved.text_at("currency") == "USD")

    retries = tasks.map_index(3, i => send_write(ann, bo, chart, i))
    expect retries.map(reply => reply.status()) == [200, 200, 201]
    expect fields(ann.get(chart), "name currency") == "Port CAD"
    expect ann.get("{chart}/layers").json_at("unconfirmed").contains(retries[2].text_at("id"))
  })
}
