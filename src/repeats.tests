// Requests that are repeated with their Idempotency-Key, and what's stored for them.
import tasks
import server/scenarios { Call, TestClient, served_routes, set_disk_fault, stored_rows, wait }
import ./scenes {
  Placement, bands, bring_in, is_conflict, new_chart, offer_of, person, post_offer, post_price,
  priced, record_offer, restart, rows, set_up_placement, set_up_two_layers, sign_up, upper_offer,
  with_server,
}
import ./units { Money }

with scenarios

fn without_key(write: Call) -> Call {
  Call { ..write, headers: write.headers.filter(((name, _)) => name != "idempotency-key") }
}

fn with_key(write: Call, key: Str) -> Call {
  Call { ..write, headers: without_key(write).headers + [("idempotency-key", key)] }
}

fn stored_size() -> Int { stored_rows().sum(row => row.key.size + row.value.size) }

test "splits that change nothing don't fill the store with copies of the chart" {
  with_server(() => {
    Placement { chart, ann, .. } = set_up_placement()
    for to in 1..=30 {
      record_offer(ann, chart, offer_of("atlas", 10).on(0, Money(to)))
    }

    before = stored_size()
    for i in 0..10 {
      keyed = ann.with_header("idempotency-key", "key-{i}")
      expect keyed.post("{chart}/layers/split", `{"at":100}`).status() == 200
    }

    expect stored_size() - before <= 10 * 1_000
  })
}

// A request with a key, for each route that writes to a chart. They work in this
// order if `sender` leads a chart from `set_up_placement`.
fn every_write(sender: TestClient, chart: Str) -> List<Call> {
  _ = sign_up("cy")
  earlier = post_offer(sender, chart, offer_of("boreal", 10)).text_at("id")
  writes: List<(Text, Text)> = [
    ("POST /charts", `{"name":"Mill","currency":"USD","top":100}`),
    ("POST /charts/:id/people", person("cy", "broker")),
    ("DELETE /charts/:id/people/:name", ""),
    ("POST /charts/:id/layers/split", `{"at":40}`),
    ("POST /charts/:id/layers/move", `{"from":40,"to":50}`),
    ("POST /charts/:id/layers/join", `{"at":50}`),
    ("POST /charts/:id/layers/add", `{"from":100,"to":120}`),
    ("POST /charts/:id/layers/price", `{"from":0,"to":100,"price":{"premium":5}}`),
    ("POST /charts/:id/offers", `{"insurer":"atlas","from":0,"to":100,"offered":10}`),
    ("DELETE /charts/:id/offers/:offer_id", ""),
    ("PATCH /charts/:id", `{"name":"Harbour","currency":"CAD"}`),
    ("DELETE /charts/:id", ""),
  ]

  // A new route has to be added above.
  served =
    served_routes().filter(((method, path)) => method != "GET" and path.starts_with("/charts"))
  expect served.map(((method, path)) => "{method} {path}").sorted()
    == writes.map(it => copy it.0).sorted()

  List.filled_by(writes.size, i => {
    (method, pattern) = writes[i].0.cut(' ')
    path = (pattern else panic("a route has a path"))
      .replace("/charts/:id", chart)
      .replace(":name", "cy")
      .replace(":offer_id", earlier)
    sender.with_header("idempotency-key", "key-{i}").new_request(method, path, writes[i].1)
  })
}

test "however large the chart is, every write stores little for its key, and can be repeated" {
  with_server(() => {
    Placement { chart, ann, .. } = set_up_placement()
    for to in 1..=each(0, 30) {
      record_offer(ann, chart, offer_of("atlas", 10).on(0, Money(to)))
    }

    for write in every_write(ann, chart) {
      before = stored_size()
      (first, repeat) = (write.send(), write.send())
      expect first.status() < 300 and stored_size() - before <= 1_500
      expect (repeat.status(), repeat.body) == (first.status(), first.body)
    }
  })
}

test "a repeated edit of the layers isn't made again, and gets the layers as they are now" {
  with_server(() => {
    Placement { chart, ann, bo, .. } = set_up_placement()
    repeater = bo.with_header("idempotency-key", "split")
    expect bands(repeater.post("{chart}/layers/split", `{"at":40}`), "layers") == "0-40 40-100"
    expect ann.post("{chart}/layers/move", `{"from":40,"to":50}`).status() == 200
    expect bands(repeater.post("{chart}/layers/split", `{"at":40}`), "layers") == "0-50 50-100"
    expect repeater.post("{chart}/layers/split", `{"at":60}`).text_at("error") == "key_reused"
  })
}

test "a repeated pricing isn't made again, even if the layer is back at the price that it saw" {
  with_server(() => {
    Placement { chart, ann, bo, .. } = set_up_placement()
    (high, low) = (priced(5, 10), priced(4, 10))
    repeater = bo.with_header("idempotency-key", "price")
    expect post_price(ann, chart, 0, 100, high).status() == 200
    expect rows(post_price(repeater, chart, 0, 100, low, high), "layers", "price") == "4 at 10"
    expect post_price(ann, chart, 0, 100, high, low).status() == 200
    expect rows(post_price(repeater, chart, 0, 100, low, high), "layers", "price") == "5 at 10"
  })
}

test "a repeated correction gets its first reply, and doesn't undo a later one" {
  with_server(() => {
    Placement { chart, ann, .. } = set_up_two_layers(name: "Prot")
    repeater = ann.with_header("idempotency-key", "correction")
    first = repeater.patch(chart, `{"name":"Port"}`)
    expect ann.patch(chart, `{"name":"Harbour"}`).status() == 200
    repeat = repeater.patch(chart, `{"name":"Port"}`)
    expect repeat.status() == 200 and repeat.body == first.body and repeat.text_at("name") == "Port"
    expect ann.get(chart).text_at("name") == "Harbour"
  })
}

test "a refused offer that's repeated doesn't bring back cover that was withdrawn" {
  with_server(() => {
    Placement { chart, ann, bo, .. } = set_up_two_layers()
    cy = bring_in(ann, chart, "cy", "broker")
    id = post_offer(cy, chart, upper_offer()).text_at("id")
    repeater = bo.with_header("idempotency-key", "offer")
    expect is_conflict(post_offer(repeater, chart, upper_offer()), "offer_exists")
    expect cy.delete("{chart}/offers/{id}").status() == 204

    expect is_conflict(post_offer(repeater, chart, upper_offer()), "offer_exists")
    restart()
    expect is_conflict(post_offer(repeater, chart, upper_offer()), "offer_exists")
    expect not cy.get("{chart}/layers").contains("atlas")

    afresh = if each(false, true) { bo.with_header("idempotency-key", "new") } else { bo }
    expect post_offer(afresh, chart, upper_offer()).status() == 201
  })
}

test "a refused join that's repeated doesn't remove a boundary that has come back" {
  with_server(() => {
    Placement { chart, ann, bo, .. } = set_up_two_layers()
    cy = bring_in(ann, chart, "cy", "broker")
    join = bo.with_header("idempotency-key", "join")
      .new_request("POST", "{chart}/layers/join", `{"at":10000000}`)
    expect cy.post("{chart}/layers/move", `{"from":10000000,"to":15000000}`).status() == 200
    expect is_conflict(join.send(), "no_such_boundary")
    expect cy.post("{chart}/layers/move", `{"from":15000000,"to":10000000}`).status() == 200
    expect is_conflict(join.send(), "no_such_boundary")
    expect cy.get("{chart}/layers").int_at("layers.size") == 2
  })
}

test "a broker who becomes an insurer can't get the layers by repeating an old request" {
  with_server(() => {
    Placement { chart, ann, bo, .. } = set_up_placement()
    record_offer(ann, chart, offer_of("boreal", 70))
    repeater = bo.with_header("idempotency-key", "split")
    for _ in 0..2 {
      expect repeater.post("{chart}/layers/split", `{"at":40}`).contains("boreal")
    }

    expect ann.delete("{chart}/people/bo").status() == 204
    expect ann.post("{chart}/people", person("bo", "insurer")).status() == 201
    expect repeater.post("{chart}/layers/split", `{"at":40}`).text_at("error") == "not_allowed"
  })
}

test "once a chart is deleted, a repeated split shows none of it" {
  with_server(() => {
    Placement { chart, ann, bo, .. } = set_up_placement()
    repeater = bo.with_header("idempotency-key", "split")
    expect repeater.post("{chart}/layers/split", `{"at":40}`).status() == 200
    record_offer(ann, chart, offer_of("boreal", 70).on(0, 40))
    expect ann.delete(chart).status() == 204
    expect repeater.post("{chart}/layers/split", `{"at":40}`).text_at("error") == "not_found"
    expect bo.post("{chart}/layers/split", `{"at":40}`).status() == 404
  })
}

test "once a chart is deleted, a repeated request doesn't show an offer that was on it" {
  with_server(() => {
    Placement { chart, ann, bo, .. } = set_up_placement()
    repeater = bo.with_header("idempotency-key", "offer")
    expect post_offer(repeater, chart, offer_of("atlas", 30)).status() == 201
    expect ann.delete(chart).status() == 204
    expect post_offer(repeater, chart, offer_of("atlas", 30)).status() == 404
  })
}

test "a stranger can't spoil a broker's retry by adding them to a chart and removing them" {
  with_server(() => {
    Placement { chart, bo, .. } = set_up_placement()
    repeater = bo.with_header("idempotency-key", "offer")
    id = post_offer(repeater, chart, offer_of("atlas", 30)).text_at("id")

    stranger = sign_up("stranger")
    other = new_chart(stranger)
    expect stranger.post("{other}/people", person("bo", "broker")).status() == 201
    expect stranger.delete("{other}/people/bo").status() == 204
    retry = post_offer(repeater, chart, offer_of("atlas", 30))
    expect retry.status() == 201 and retry.text_at("id") == id
  })
}

type Event = chart_deleted | removed | made_insurer | removed_from_another_chart

// Ann leads the chart, and it happens to the broker Bo.
fn make_happen(event: Event, ann: TestClient, chart: Str) {
  if event is :chart_deleted {
    expect ann.delete(chart).status() == 204
  } else if event is :removed_from_another_chart {
    other = new_chart(ann)
    expect ann.post("{other}/people", person("bo", "broker")).status() == 201
    expect ann.delete("{other}/people/bo").status() == 204
  } else {
    expect ann.delete("{chart}/people/bo").status() == 204
    if event is :made_insurer {
      expect ann.post("{chart}/people", person("bo", "insurer")).status() == 201
    }
  }
}

// Whether the repeat gets the refusal that the same request would get with no key.
fn is_refused_as_new(write: Call) -> Bool {
  repeat = write.send()
  repeat.status() is 403 | 404 and repeat.body == without_key(write).send().body
}

test "a broker's write can be repeated for just as long as they are a broker on its chart" {
  event = each(Event.all)
  with_server(() => {
    Placement { chart, ann, bo, .. } = set_up_placement()
    writes = every_write(bo, chart)
    firsts = writes.map(write => write.send())
    make_happen(event, ann, chart)
    for i, write in writes {
      if event is :removed_from_another_chart or not write.path.starts_with(chart) {
        expect write.send().status() == firsts[i].status()
      } else {
        expect is_refused_as_new(write)
      }
    }
  })
}

test "once a lead has deleted a chart, the only write to it that can be repeated is that one" {
  with_server(() => {
    Placement { chart, ann, .. } = set_up_placement()
    writes = every_write(ann, chart)
    for write in writes { expect write.send().status() < 300 }
    for write in writes {
      if write.method == "DELETE" and write.path == chart {
        expect write.send().status() == 204
      } else if write.path.starts_with(chart) {
        expect is_refused_as_new(write)
      }
    }
  })
}

fn all_of(lead: TestClient, chart: Str) -> List<Text> {
  ["", "/people", "/layers"].map(page => lead.get("{chart}{page}").body)
}

type Pick = Int where 0 <= it < 100

test "whatever is written meanwhile, a write that got 409 gets it again, and changes nothing" (
  picks: [Pick; 16],
) {
  set_time_limit(2m)
  with_server(() => {
    Placement { chart, ann, .. } = set_up_placement()
    writes = every_write(ann, chart)
      .filter(it => it.path.starts_with(chart) and not (it.method == "DELETE" and it.path == chart))
    var refused = List<(Call, Text)>()
    for i, pick in picks {
      write = with_key(writes[pick % writes.size], "pick-{i}")
      first = write.send()
      if first.status() == 409 { refused.push((write, first.body)) }
      expect not first.contains("x-partly-done")

      before = all_of(ann, chart)
      for (earlier, refusal) in refused {
        repeat = earlier.send()
        expect repeat.status() == 409 and repeat.body == refusal
      }

      expect all_of(ann, chart) == before
    }
  })
}

test "a 400, a 404 and a read aren't stored for their keys" {
  with_server(() => {
    Placement { chart, ann, bo, .. } = set_up_two_layers()
    mender = bo.with_header("idempotency-key", "offer")
    expect post_offer(mender, chart, upper_offer("atlas", 0)).status() == 400
    expect post_offer(mender, chart, upper_offer("atlas", 40)).status() == 201

    split = sign_up("zed")
      .with_header("idempotency-key", "split")
      .new_request("POST", "{chart}/layers/split", `{"at":5000000}`)
    expect split.send().status() == 404
    expect ann.post("{chart}/people", person("zed", "broker")).status() == 201
    reader = ann.with_header("idempotency-key", "read")
    expect reader.get("{chart}/layers").int_at("layers.size") == 2
    expect split.send().status() == 200
    expect reader.get("{chart}/layers").int_at("layers.size") == 3
  })
}

test "a refusal is kept for a day, even if its key is sent with another request" {
  with_server(() => {
    Placement { chart, ann, bo, .. } = set_up_two_layers()
    cy = bring_in(ann, chart, "cy", "broker")
    id = post_offer(cy, chart, upper_offer()).text_at("id")
    repeater = bo.with_header("idempotency-key", "offer")
    expect is_conflict(post_offer(repeater, chart, upper_offer()), "offer_exists")
    another = upper_offer(each("boreal", "nobody"))
    expect is_conflict(post_offer(repeater, chart, another), "key_reused")
    expect cy.delete("{chart}/offers/{id}").status() == 204

    wait(23h + 59m)
    expect is_conflict(post_offer(repeater, chart, upper_offer()), "offer_exists")
    wait(2m)
    expect post_offer(repeater, chart, upper_offer()).status() == 201
  })
}

test "on a full disk, a 409 is only sent if it has no key to be stored for" {
  with_server(() => {
    Placement { chart, ann, bo, .. } = set_up_two_layers()
    cy = bring_in(ann, chart, "cy", "broker")
    record_offer(cy, chart, upper_offer())
    set_disk_fault(:full)
    expect is_conflict(post_offer(bo, chart, upper_offer()), "offer_exists")
    expect post_offer(bo.with_header("idempotency-key", "offer"), chart, upper_offer()).status()
      == 507
  })
}

test "someone who was refused for a full chart isn't added by a repeat, once there's room" {
  set_time_limit(5m)
  with_server(() => {
    Placement { chart, ann, .. } = set_up_placement()
    for i in 4..500 { _ = bring_in(ann, chart, "broker{i}", "broker") }
    _ = sign_up("cy")
    add = ann.with_header("idempotency-key", "add")
      .new_request("POST", "{chart}/people", person("cy", "broker"))
    first = add.send()
    expect is_conflict(first, "conflict")
    expect first.text_at("message") == "This chart has too many people."

    expect ann.delete("{chart}/people/bo").status() == 204
    expect add.send().body == first.body
    expect with_key(add, "new").send().status() == 201
  })
}

// This runs many times, each with a different order, crash, power loss or disk fault.
test "whatever fails, an offer that got 409 isn't recorded by its twin or its repeat" {
  set_time_limit(2m)
  with_server(() => {
    Placement { chart, ann, bo, .. } = set_up_two_layers()
    cy = bring_in(ann, chart, "cy", "broker")
    withdrawal = "{chart}/offers/{post_offer(cy, chart, upper_offer()).text_at("id")}"
    (repeater, withdrawer) =
      (bo.with_header("idempotency-key", "offer"), cy.with_header("idempotency-key", "withdrawal"))
    replies = simulate(() => tasks.map_index(3, i => {
      if i == 1 {
        withdrawer.delete(withdrawal)
      } else {
        post_offer(repeater, chart, upper_offer())
      }
    }))

    expect withdrawer.delete(withdrawal).status() == 204
    repeat = post_offer(repeater, chart, upper_offer())
    expect repeat.status() == 201 or is_conflict(repeat, "offer_exists")
    expect cy.get("{chart}/layers").contains("atlas") == (repeat.status() == 201)
    for reply in [replies[0], replies[2]] {
      if reply.end is :status(201 | 409) { expect reply.body == repeat.body }
    }
  })
}
