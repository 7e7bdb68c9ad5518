// Tests of the whole server, which find each route by themselves.
import tasks
import server/access_test { Customer }
import server/request_search
import server/scenarios { Reply, TestClient, anonymous }
import ./scenes {
  Placement, SentOffer, bring_in, new_chart, offer_of, post_offer, post_price, priced, record_offer,
  set_up_placement, sign_up, with_server,
}

fn set_up_customer(name: Str) -> Customer {
  lead = sign_up(name)
  chart = new_chart(lead)
  broker = bring_in(lead, chart, "{name}-broker", "broker")
  insurer = bring_in(lead, chart, "{name}-insurer", "insurer")
  spare = bring_in(lead, chart, "{name}-spare", "broker")
  expect lead.patch(chart, `{"name":"Harbour","currency":"CAD"}`).status() == 200
  expect broker.post("{chart}/layers/split", `{"at":40}`).status() == 200
  offer = offer_of(insurer.name, 30).naming("CAD")
  lower = offer.on(0, 40).guaranteeing(60)
  first = post_offer(broker, chart, SentOffer { ..lower, offered: 70 }).text_at("id")
  record_offer(broker, chart, SentOffer { ..lower, offered: 80 }.replacing(first))
  record_offer(broker, chart, offer.on(40, 70))
  expect broker.post("{chart}/layers/split", `{"at":60}`).status() == 200
  expect broker.post("{chart}/layers/move", `{"from":60,"to":70}`).status() == 200
  expect broker.post("{chart}/layers/split", `{"at":80}`).status() == 200
  expect broker.post("{chart}/layers/join", `{"at":80}`).status() == 200
  expect broker.post("{chart}/layers/add", `{"from":100,"to":120}`).status() == 200
  expect post_price(broker, chart, 100, 120, priced(4, 10), currency: "CAD").status() == 200
  expect post_price(broker, chart, 100, 120, priced(5, 10), was: priced(4, 10), currency: "CAD")
      .status()
    == 200
  record_offer(broker, chart, offer.on(100, 120).at(priced(5, 10)))
  expect broker.post("{chart}/layers/move", `{"from":120,"to":120,"is_top":true}`).status() == 200
  Customer {
    people: [lead, broker, insurer],
    refused: [
      (broker, "POST DELETE /charts/:id/people/*"),
      (broker, "/charts/:id/gaps"),
      (broker, "/charts/:id/loss"),
      (broker, "/charts/:id/premiums"),
      (broker, "PATCH DELETE /charts/:id"),

      // These cover a new route too, even if it was left out of privacy.stet.
      (insurer, "/charts/:id/* except /charts/:id /charts/:id/participation"),
      (insurer, "POST PUT PATCH DELETE /charts/:id/*"),
    ],
    leavers: [(spare, lead.new_request("DELETE", "{chart}/people/{spare.name}", ""))],
  }
}

test "each route keeps one placement's people out of another's" with scenarios {
  set_time_limit(5m)

  // Insurers work with many brokers, so a lead may add any account to their own chart.
  access_test.run(with_server, set_up_customer, [:shared_input("POST /charts/:id/people", "name")])
}

test "no sequence of requests breaks a rule" (seed: request_search.Seed) with scenarios {
  set_time_limit(2m)
  request_search.run(with_server, seed, set_up_customer)
}

// Request 0 splits the chart's upper layer, and the others each record an offer on its lower one.
fn send_edit(broker: TestClient, chart: Str, i: Int) -> Reply {
  client = broker.with_header("idempotency-key", "key-{i}")
  if i == 0 { return client.post("{chart}/layers/split", `{"at":70}`) }
  post_offer(client, chart, offer_of(if i == 1 { "atlas" } else { "boreal" }, 60).on(0, 40))
}

// This runs many times, each with a different crash, power loss or disk fault.
test "whatever fails, an acknowledged edit is kept and a retry doesn't repeat it" with scenarios {
  set_time_limit(2m)
  with_server(() => {
    Placement { chart, ann, bo, .. } = set_up_placement()
    expect ann.post("{chart}/layers/split", `{"at":40}`).status() == 200
    brokers = [ann, bo, ann]
    replies = simulate(() => tasks.map_index(3, i => send_edit(brokers[i], chart, i)))

    saved = ann.get("{chart}/layers")
    if replies[0].end is :status(200) { expect saved.int_at("layers.size") == 3 }
    for reply in replies {
      if reply.end is :status(201) { expect saved.contains(reply.text_at("id")) }
    }

    retries = tasks.map_index(3, i => send_edit(brokers[i], chart, i))
    expect retries.map(reply => reply.status()) == [200, 201, 201]
    expect ann.get("{chart}/layers").int_at("layers.0.offers.size") == 2
  })
}

test "anyone can ask whether the server is up" with scenarios {
  with_server(() => { expect anonymous().get("/healthz").status() == 200 })
}
