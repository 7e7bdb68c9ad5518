// Tests of the whole server, which find each route by themselves.
import server/access_test { Customer }
import server/request_search
import server/scenarios
import ./scenes { bring_in, new_chart, post_offer, sign_up, with_server }

fn set_up_customer(name: Str) -> Customer {
  lead = sign_up(name)
  chart = new_chart(lead)
  broker = bring_in(lead, chart, "{name}-broker", "broker")
  insurer = bring_in(lead, chart, "{name}-insurer", "insurer")
  spare = bring_in(lead, chart, "{name}-spare", "broker")
  expect broker.post("{chart}/layers/split", `{"at":40}`).status() == 200
  first = post_offer(broker, chart, insurer.name, 0, 40, 70, 60)
  expect post_offer(broker, chart, insurer.name, 0, 40, 80, 60, first.text_at("id")).status() == 201
  expect post_offer(broker, chart, insurer.name, 40, 70, 30).status() == 201
  expect broker.post("{chart}/layers/split", `{"at":60}`).status() == 200
  expect broker.post("{chart}/layers/move", `{"from":60,"to":70}`).status() == 200
  expect broker.post("{chart}/layers/join", `{"at":70}`).status() == 200
  Customer {
    people: [lead, broker, insurer],
    refused: [
      (broker, "POST DELETE /charts/:id/people/*"),
      (broker, "/charts/:id/gaps"),
      (broker, "/charts/:id/loss"),
      (broker, "DELETE /charts/:id"),
      (insurer, "/charts/:id/people/*"),
      (insurer, "/charts/:id/layers/*"),
      (insurer, "/charts/:id/offers/*"),
      (insurer, "/charts/:id/gaps"),
      (insurer, "/charts/:id/loss"),
      (insurer, "DELETE /charts/:id"),
    ],
    leavers: [(spare, lead.new_request("DELETE", "{chart}/people/{spare.name}", ""))],
  }
}

test "each route keeps one placement's people out of another's" with scenarios {
  set_time_limit(5m)

  // Insurers work with many brokers, so a lead may add any account to their own chart.
  access_test.run(with_server, set_up_customer, [:shared_input("POST /charts/:id/people", "name")])
}

test "no sequence of requests breaks a rule" (seed: request_search.Seed) with scenarios {
  request_search.run(with_server, seed, set_up_customer)
}
