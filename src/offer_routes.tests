import tasks
import server/scenarios
import ./scenes {
  Placement, bands, bring_in, fields, is_conflict, number, offer_of, payments, post_offer,
  record_offer, rows, set_up_placement, set_up_two_layers, sign_up, upper_offer, with_server,
}
import ./units { Money }

test "a split flags an offer, and recording it on the new terms confirms it" with scenarios {
  with_server(() => {
    Placement { chart, ann, bo, .. } = set_up_placement()
    made = post_offer(bo, chart, offer_of("atlas", 30))
    expect made.status() == 201 and made.text_at("status") == "confirmed"

    split = ann.post("{chart}/layers/split", `{"at":40}`)
    expect split.int_at("layers.0.offers.size") == 0 and split.int_at("layers.1.offers.size") == 0
    expect bands(split, "unconfirmed") == "0-100"
    expect split.text_at("unconfirmed.0.status") == "unconfirmed"

    // The old offer stays flagged until a broker replaces it, here once both halves are agreed.
    record_offer(bo, chart, offer_of("atlas", 30).on(0, 40))
    expect bands(ann.get("{chart}/layers"), "unconfirmed") == "0-100"
    record_offer(bo, chart, offer_of("atlas", 12.5).on(40, 100).replacing(made.text_at("id")))
    merged = ann.get("{chart}/layers")
    expect merged.int_at("unconfirmed.size") == 0
    expect number(merged, "layers.1.offers.0.offered") == "12.5"
  })
}

test "an offer that crosses with a split ends up unconfirmed, whichever is first" with scenarios {
  with_server(() => {
    Placement { chart, ann, bo, .. } = set_up_placement()
    statuses = simulate(
      only: [],
      () => tasks.all(
        () => ann.post("{chart}/layers/split", `{"at":40}`).status(),
        () => post_offer(bo, chart, offer_of("atlas", 30)).status(),
      ),
    )
    expect statuses == (200, 201)
    merged = ann.get("{chart}/layers")
    expect bands(merged, "layers") == "0-40 40-100" and bands(merged, "unconfirmed") == "0-100"
  })
}

test "of two brokers who replace the same offer at once, one is told" with scenarios {
  with_server(() => {
    Placement { chart, ann, bo, .. } = set_up_placement()
    first = post_offer(ann, chart, offer_of("atlas", 30)).text_at("id")
    brokers = [ann, bo]
    replies = simulate(only: [], () => tasks.map_index(2, i => {
      post_offer(brokers[i], chart, offer_of("atlas", 40).replacing(first))
    }))

    expect replies.map(reply => reply.status()).sorted() == [201, 409]
    offers = ann.get("{chart}/layers")
    expect offers.int_at("layers.0.offers.size") == 1
    expect replies.any(reply => reply.contains(offers.text_at("layers.0.offers.0.id")))
  })
}

test "a broker who withdraws an offer that was replaced is told to read the chart again"
    with scenarios {
  with_server(() => {
    Placement { chart, ann, bo, .. } = set_up_two_layers()
    cy = bring_in(ann, chart, "cy", "broker")
    first = post_offer(bo, chart, upper_offer()).text_at("id")
    second = post_offer(cy, chart, upper_offer("atlas", 45).replacing(first)).text_at("id")
    missed = bo.delete("{chart}/offers/{first}")
    expect is_conflict(missed, "no_such_offer") and missed.contains("Read the chart again.")
    expect missed.body == post_offer(bo, chart, upper_offer().replacing(first)).body
    expect payments(ann, chart) == `{"atlas":4500000.00}`

    (insurer, stranger) = (bring_in(ann, chart, "cedar", "insurer"), sign_up("stranger"))
    for id in [first, second, "unused"] {
      expect insurer.delete("{chart}/offers/{id}").status() == 403
      expect stranger.delete("{chart}/offers/{id}").status() == 404
    }

    repeater = bo.with_header("idempotency-key", "withdrawal")
    for _ in 0..2 {
      expect repeater.delete("{chart}/offers/{second}").status() == 204
    }

    for id in [second, "unused"] {
      expect is_conflict(bo.delete("{chart}/offers/{id}"), "no_such_offer")
    }
  })
}

test "of a withdrawal and a replacement that cross, one is taken and the other is told"
    with scenarios {
  with_server(() => {
    Placement { chart, ann, bo, .. } = set_up_two_layers()
    cy = bring_in(ann, chart, "cy", "broker")
    id = post_offer(bo, chart, upper_offer()).text_at("id")
    (withdrawal, replacement) = simulate(
      only: [],
      () => tasks.all(
        () => bo.delete("{chart}/offers/{id}"),
        () => post_offer(cy, chart, upper_offer("atlas", 45).replacing(id)),
      ),
    )
    if withdrawal.status() == 204 {
      expect is_conflict(replacement, "no_such_offer") and payments(ann, chart) == `{}`
    } else {
      expect is_conflict(withdrawal, "no_such_offer")
      expect payments(ann, chart) == `{"atlas":4500000.00}`
    }
  })
}

test "of two guarantees made at once that can't both be kept, one is refused" with scenarios {
  with_server(() => {
    Placement { chart, ann, bo, .. } = set_up_placement()
    (first, second) = simulate(
      only: [],
      () => tasks.all(
        () => post_offer(ann, chart, offer_of("atlas", 60).guaranteeing(60)).status(),
        () => post_offer(bo, chart, offer_of("boreal", 60).guaranteeing(60)).status(),
      ),
    )
    expect [first, second].sorted() == [201, 409]
  })
}

test "an offer has to make sense, and be recorded by a broker for an insurer" with scenarios {
  with_server(() => {
    Placement { chart, bo, atlas, .. } = set_up_placement()
    expect post_offer(bo, chart, offer_of("atlas", 0)).status() == 400
    expect post_offer(bo, chart, offer_of("atlas", 100.0001)).status() == 400
    expect post_offer(bo, chart, offer_of("atlas", 10).guaranteeing(10.0001)).status() == 400
    expect post_offer(bo, chart, offer_of("atlas", 10).on(100, 100)).status() == 400

    for name in ["ann", "nobody"] {
      refused = post_offer(bo, chart, offer_of(name, 10))
      expect refused.text_at("error") == "no_such_insurer"
    }

    expect post_offer(atlas, chart, offer_of("atlas", 10)).status() == 403
  })
}

test "an insurer can only be removed once its offers are withdrawn" with scenarios {
  with_server(() => {
    Placement { chart, ann, bo, atlas, .. } = set_up_placement()
    id = post_offer(bo, chart, offer_of("atlas", 30).on(0, each(100, 50))).text_at("id")
    expect ann.delete("{chart}/people/atlas").text_at("error") == "has_offers"
    expect atlas.delete("{chart}/offers/{id}").status() == 403
    expect bo.delete("{chart}/offers/{id}").status() == 204
    expect is_conflict(bo.delete("{chart}/offers/{id}"), "no_such_offer")
    expect ann.delete("{chart}/people/atlas").status() == 204
  })
}

test "an oversubscribed layer is scaled down, and scaled back up when an offer goes"
    with scenarios {
  with_server(() => {
    Placement { chart, ann, bo, .. } = set_up_placement()
    expect number(post_offer(ann, chart, offer_of("atlas", 60).guaranteeing(20)), "share") == "60"
    second = post_offer(bo, chart, offer_of("boreal", 80).guaranteeing(20))
    expect number(second, "share") == "56"
    merged = bo.get("{chart}/layers")
    expect number(merged, "layers.0.offered") == "140"
      and number(merged, "layers.0.placed") == "100"
    expect number(merged, "layers.0.offers.0.share") == "44"

    expect bo.delete("{chart}/offers/{second.text_at("id")}").status() == 204
    expect number(bo.get("{chart}/layers"), "layers.0.offers.0.share") == "60"
    expect number(post_offer(bo, chart, offer_of("boreal", 80).on(0, 50)), "share") == "0"
  })
}

test "an offer outlasts its broker, and a replacement in another currency isn't cover"
    with scenarios {
  with_server(() => {
    Placement { chart, ann, bo, .. } = set_up_two_layers()
    made = post_offer(bo, chart, upper_offer("ATLAS"))
    expect fields(made, "status insurer") == "confirmed atlas"
    expect ann.delete("{chart}/people/bo").status() == 204
    expect payments(ann, chart) == `{"atlas":4000000.00}`

    again = post_offer(ann, chart, upper_offer("ATLAS").naming("GBP").replacing(made.text_at("id")))
    expect again.status() == 201 and fields(again, "status reason") == "unconfirmed reconfirm"
    expect payments(ann, chart) == `{}`
  })
}

test "a spare 0.0001% goes to the oldest offer, and a replaced one counts as new" with scenarios {
  with_server(() => {
    Placement { chart, ann, bo, .. } = set_up_two_layers()
    _ = bring_in(ann, chart, "cedar", "insurer")
    first = post_offer(bo, chart, upper_offer("atlas", 50)).text_at("id")
    for insurer in ["boreal", "cedar"] { record_offer(bo, chart, upper_offer(insurer, 50)) }
    expect rows(bo.get("{chart}/layers"), "layers.1.offers", "insurer share gross")
      == "atlas 33.3334 200000.4, boreal 33.3333 199999.8, cedar 33.3333 199999.8"

    record_offer(bo, chart, upper_offer("atlas", 50).replacing(first))
    expect rows(bo.get("{chart}/layers"), "layers.1.offers", "insurer share gross")
      == "boreal 33.3334 200000.4, cedar 33.3333 199999.8, atlas 33.3333 199999.8"
  })
}

test "a chart with 2,000 offers takes no more, but one can still be replaced" with scenarios {
  set_time_limit(5m)
  with_server(() => {
    Placement { chart, ann, bo, .. } = set_up_two_layers()
    first = post_offer(bo, chart, upper_offer()).text_at("id")
    for to in 1..=1_999 { record_offer(bo, chart, upper_offer().on(0, Money(to))) }
    expect is_conflict(post_offer(bo, chart, upper_offer("boreal")), "too_many_offers")
    expect is_conflict(post_offer(bo, chart, upper_offer()), "offer_exists")

    raised = post_offer(bo, chart, upper_offer("atlas", 45).replacing(first))
    expect raised.status() == 201 and raised.text_at("status") == "confirmed"
    expect payments(ann, chart) == `{"atlas":4500000.00}`
  })
}
