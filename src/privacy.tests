// privacy.stet's proofs stop at the handlers, so these compare all that the whole server sends.
import json
import server/scenarios { Reply, TestClient, anonymous }
import server/two_worlds
import ./scenes {
  Placement, bring_in, new_chart, number, offer_of, person, post_offer, post_price, priced,
  record_offer, set_up_placement, sign_up, with_server,
}
import ./units { Money }

with scenarios

// two_worlds can't make up these requests by itself. The defaults suit `work_above_40`.
fn try_redrawing(
  outsider: TestClient,
  chart: Str,
  boundary: Money = 70,
  top: Money = 200,
  layer: (Money, Money) = (150, 200),
) {
  _ = outsider.post("{chart}/layers/move", from_to(boundary, boundary + 10))
  _ = outsider.post("{chart}/layers/join", json.object().put("at", boundary).finish())
  _ = outsider.post("{chart}/layers/add", from_to(top, top + 100))
  _ = post_price(outsider, chart, layer.0, layer.1, priced(7, 10))
}

fn from_to(from: Money, to: Money) -> Text {
  json.object().put("from", from).put("to", to).finish()
}

// The scene runs with and without Boreal's offer, and then the others try every route.
test "until its share is scaled down, an insurer can't tell that another has made an offer" {
  two_worlds.run(with_server, worlds => {
    Placement { chart, ann, bo, atlas, .. } = set_up_placement()
    stranger = sign_up("stranger")
    expect bo.post("{chart}/layers/split", `{"at":40}`).status() == 200
    _ = worlds.secretly(
      owner: ann,
      outsiders: [atlas, stranger, anonymous()],
      () => post_offer(ann, chart, offer_of("boreal", 70).on(0, 40).guaranteeing(50)),
    )
    record_offer(bo, chart, offer_of("atlas", 30).on(0, 40))
    for outsider in [atlas, stranger, anonymous()] {
      try_redrawing(outsider, chart, boundary: 40, top: 100, layer: (0, 40))
    }
  })
}

test "a scaled share doesn't tell an insurer who its rivals are, or what they offered" {
  set_time_limit(5m)
  two_worlds.run(with_server, worlds => {
    Placement { chart, ann, atlas, .. } = set_up_placement()
    _ = bring_in(ann, chart, "cedar", "insurer")

    // Either way, Atlas is scaled down from 60% to 40%.
    _ = worlds.secretly_either(
      owner: ann,
      outsiders: [atlas],
      () => post_offer(ann, chart, offer_of("boreal", 90)),
      () => {
        record_offer(ann, chart, offer_of("boreal", 40).guaranteeing(40))
        post_offer(ann, chart, offer_of("cedar", 30))
      },
    )
    record_offer(ann, chart, offer_of("atlas", 60))
    expect number(atlas.get("{chart}/participation"), "offers.0.share") == "40"
    try_redrawing(atlas, chart)
  })
}

// Does all that a lead can do to a chart, but leaves its layers below 40 alone.
fn work_above_40(lead: TestClient, chart: Str) -> Reply {
  expect lead.post("{chart}/people", person("cedar", "insurer")).status() == 201
  expect lead.delete("{chart}/people/bo").status() == 204
  withdrawn = post_offer(lead, chart, offer_of("cedar", 80).on(40, 100)).text_at("id")
  replaced = post_offer(lead, chart, offer_of("boreal", 80).on(40, 100)).text_at("id")
  expect lead.post("{chart}/layers/split", `{"at":70}`).status() == 200
  expect lead.delete("{chart}/offers/{withdrawn}").status() == 204
  record_offer(lead, chart, offer_of("boreal", 50).on(70, 100).replacing(replaced))
  expect lead.post("{chart}/layers/move", `{"from":100,"to":150}`).status() == 200
  expect lead.post("{chart}/layers/add", `{"from":150,"to":200}`).status() == 200
  expect post_price(lead, chart, 150, 200, priced(7, 10)).status() == 200
  record_offer(lead, chart, offer_of("boreal", 50).on(150, 200).at(priced(7, 10)))

  // This one is unconfirmed, and touches every layer.
  post_offer(lead, chart, offer_of("cedar", 10).on(0, 200))
}

test "an insurer can't tell of others' unconfirmed offers, other layers or who is on the chart" {
  set_time_limit(5m)
  two_worlds.run(with_server, worlds => {
    Placement { chart, ann, atlas, .. } = set_up_placement()
    (stranger, _) = (sign_up("stranger"), sign_up("cedar"))
    expect ann.post("{chart}/layers/split", `{"at":40}`).status() == 200
    expect post_offer(ann, chart, offer_of("atlas", 30).on(0, 40)).text_at("status") == "confirmed"
    _ = worlds.secretly(owner: ann, outsiders: [atlas, stranger], () => work_above_40(ann, chart))
    expect post_offer(ann, chart, offer_of("atlas", 20).on(10, 40)).text_at("status")
      == "unconfirmed"
    for outsider in [atlas, stranger] { try_redrawing(outsider, chart) }
  })
}

// Anyone can lead a chart of their own, and so see the id that a new offer is given.
test "an offer's id doesn't tell how many have been recorded on other charts" {
  set_time_limit(5m)
  two_worlds.run(with_server, worlds => {
    Placement { chart, ann, atlas, .. } = set_up_placement()
    own = new_chart(atlas)
    expect atlas.post("{own}/people", person("boreal", "insurer")).status() == 201
    _ = worlds.secretly(
      owner: ann,
      outsiders: [atlas],
      () => post_offer(ann, chart, offer_of("boreal", 70)),
    )
    expect post_offer(atlas, own, offer_of("boreal", 1)).status() == 201
    try_redrawing(atlas, chart)
  })
}
