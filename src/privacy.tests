// privacy.stet's proofs stop at the handlers, so these compare all that the whole server sends.
import server/scenarios { Reply, TestClient, anonymous }
import server/two_worlds
import ./scenes {
  Placement, bring_in, new_chart, number, offer_of, person, post_offer, post_price, priced,
  record_offer, set_up_placement, sign_up, with_server,
}

with scenarios

// two_worlds can't make up these requests by itself.
fn try_redrawing(outsider: TestClient, chart: Str) {
  _ = outsider.post("{chart}/layers/move", `{"from":70,"to":80}`)
  _ = outsider.post("{chart}/layers/join", `{"at":70}`)
  _ = outsider.post("{chart}/layers/add", `{"from":200,"to":300}`)
  _ = post_price(outsider, chart, 150, 200, priced(7, 10))
}

test "a scaled share doesn't tell an insurer who its rivals are, or what they offered" {
  set_time_limit(5m)
  two_worlds.run(with_server, worlds => {
    Placement { chart, ann, atlas, .. } = set_up_placement()
    _ = bring_in(ann, chart, "cedar", "insurer")

    // Either way, Atlas is scaled down from 60% to 40%.
    _ = worlds.secretly_either(
      owner: ann,
      outsiders: [atlas],
      () => post_offer(ann, chart, offer_of("boreal", 90)),
      () => {
        record_offer(ann, chart, offer_of("boreal", 40).guaranteeing(40))
        post_offer(ann, chart, offer_of("cedar", 30))
      },
    )
    record_offer(ann, chart, offer_of("atlas", 60))
    expect number(atlas.get("{chart}/participation"), "offers.0.share") == "40"
    try_redrawing(atlas, chart)
  })
}

// Does all that a lead can do to a chart, but leaves its layers below 40 alone.
fn work_above_40(lead: TestClient, chart: Str) -> Reply {
  expect lead.post("{chart}/people", person("cedar", "insurer")).status() == 201
  expect lead.delete("{chart}/people/bo").status() == 204
  withdrawn = post_offer(lead, chart, offer_of("cedar", 80).on(40, 100)).text_at("id")
  replaced = post_offer(lead, chart, offer_of("boreal", 80).on(40, 100)).text_at("id")
  expect lead.post("{chart}/layers/split", `{"at":70}`).status() == 200
  expect lead.delete("{chart}/offers/{withdrawn}").status() == 204
  record_offer(lead, chart, offer_of("boreal", 50).on(70, 100).replacing(replaced))
  expect lead.post("{chart}/layers/move", `{"from":100,"to":150}`).status() == 200
  expect lead.post("{chart}/layers/add", `{"from":150,"to":200}`).status() == 200
  expect post_price(lead, chart, 150, 200, priced(7, 10)).status() == 200
  record_offer(lead, chart, offer_of("boreal", 50).on(150, 200).at(priced(7, 10)))

  // This one is unconfirmed, and touches every layer.
  post_offer(lead, chart, offer_of("cedar", 10).on(0, 200))
}

test "an insurer can't tell of others' unconfirmed offers, other layers or who is on the chart" {
  set_time_limit(5m)
  two_worlds.run(with_server, worlds => {
    Placement { chart, ann, atlas, .. } = set_up_placement()
    (stranger, _) = (sign_up("stranger"), sign_up("cedar"))
    expect ann.post("{chart}/layers/split", `{"at":40}`).status() == 200
    expect post_offer(ann, chart, offer_of("atlas", 30).on(0, 40)).text_at("status") == "confirmed"
    _ = worlds.secretly(owner: ann, outsiders: [atlas, stranger], () => work_above_40(ann, chart))
    expect post_offer(ann, chart, offer_of("atlas", 20).on(10, 40)).text_at("status")
      == "unconfirmed"
    for outsider in [atlas, stranger] { try_redrawing(outsider, chart) }
  })
}

// Anyone can lead a chart of their own, and so see the id that a new offer is given.
test "an offer's id doesn't tell how many have been recorded on other charts" {
  set_time_limit(5m)
  two_worlds.run(with_server, worlds => {
    Placement { chart, ann, atlas, .. } = set_up_placement()
    own = new_chart(atlas)
    expect atlas.post("{own}/people", person("boreal", "insurer")).status() == 201
    _ = worlds.secretly(
      owner: ann,
      outsiders: [atlas],
      () => post_offer(ann, chart, offer_of("boreal", 70)),
    )
    expect post_offer(atlas, own, offer_of("boreal", 1)).status() == 201
    try_redrawing(atlas, chart)
  })
}

test "a broker who becomes an insurer can't get the layers by repeating an old request" {
  with_server(() => {
    Placement { chart, ann, bo, .. } = set_up_placement()
    record_offer(ann, chart, offer_of("boreal", 70))
    repeater = bo.with_header("idempotency-key", "split")
    for _ in 0..2 {
      expect repeater.post("{chart}/layers/split", `{"at":40}`).contains("boreal")
    }

    expect ann.delete("{chart}/people/bo").status() == 204
    expect ann.post("{chart}/people", person("bo", "insurer")).status() == 201
    expect repeater.post("{chart}/layers/split", `{"at":40}`).text_at("error") == "not_allowed"
  })
}

test "once a chart is deleted, a repeated split shows none of it" {
  with_server(() => {
    Placement { chart, ann, bo, .. } = set_up_placement()
    repeater = bo.with_header("idempotency-key", "split")
    expect repeater.post("{chart}/layers/split", `{"at":40}`).status() == 200
    record_offer(ann, chart, offer_of("boreal", 70).on(0, 40))
    expect ann.delete(chart).status() == 204
    expect repeater.post("{chart}/layers/split", `{"at":40}`).text_at("error") == "not_found"
    expect bo.post("{chart}/layers/split", `{"at":40}`).status() == 404
  })
}
