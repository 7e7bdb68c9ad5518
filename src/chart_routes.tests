import server/scenarios { anonymous, start }
import ./scenes { Placement, new_chart, person, set_up_placement, sign_up, with_server }

test "a signed-in member creates a chart" with scenarios {
  with_server(() => {
    ann = sign_up("ann")
    created = ann.post("/charts", `{"name":"Port","currency":"USD","top":100}`)
    expect created.status() == 201 and created.text_at("name") == "Port"
    expect ann.post("/charts", `{"name":"","currency":"USD","top":100}`).status() == 400
    expect ann.post("/charts", `{"name":"Port","currency":"usd","top":100}`).status() == 400
    expect ann.post("/charts", `{"name":"Port","currency":"USD","top":0}`).status() == 400
    expect anonymous().post("/charts", `{"name":"Port","currency":"USD","top":100}`).status() == 401
  })
}

test "a member lists their own charts, a page at a time" with scenarios {
  with_server(() => {
    (ann, bo) = (sign_up("ann"), sign_up("bo"))
    for _ in 0..3 { _ = new_chart(ann) }
    first = ann.get("/charts?limit=2")
    expect first.int_at("charts.size") == 2 and first.text_at("charts.0.role") == "lead"
    second = ann.get("/charts?limit=2&from={first.text_at("next")}")
    expect second.int_at("charts.size") == 1 and second.json_at("next") == "null"
    expect bo.get("/charts").int_at("charts.size") == 0
  })
}

test "a stranger can't see or delete a chart, and its lead can" with scenarios {
  with_server(() => {
    (ann, bo) = (sign_up("ann"), sign_up("bo"))
    chart = new_chart(ann)
    expect bo.get(chart).status() == 404 and bo.delete(chart).status() == 404
    expect ann.get(chart).text_at("currency") == "USD"
    expect ann.delete(chart).status() == 204
    expect ann.get(chart).status() == 404
  })
}

test "everyone on a chart is told its lead, and of nobody else" with scenarios {
  with_server(() => {
    Placement { chart, ann, bo, atlas, .. } = set_up_placement()
    for (member, role) in [(ann, "lead"), (bo, "broker"), (atlas, "insurer")] {
      expected = json.object()
        .put("id", chart.trim_prefix("/charts/"))
        .put("name", "Port")
        .put("currency", "USD")
        .put("lead", "ann")
        .put("role", role)
        .finish()
      expect member.get(chart).body == expected
      expect member.get("/charts").json_at("charts.0") == expected
    }

    expect bo.post("/charts", `{"name":"Port","currency":"USD","top":100}`).text_at("lead") == "bo"
  })
}

test "an insurer can tell look-alike charts apart by their leads" with scenarios {
  with_server(() => {
    atlas = sign_up("atlas")
    var leads = Map<Text, Text>()
    for name in ["ann", "zed"] {
      lead = sign_up(name)
      chart = new_chart(lead)
      expect lead.post("{chart}/people", person("atlas", "insurer")).status() == 201
      leads[chart] = name
    }

    start([])
    listed = atlas.get("/charts")
    expect listed.int_at("charts.size") == 2
    for i in 0..2 {
      chart = "/charts/{listed.text_at("charts.{i}.id")}"
      expect leads.get(chart) == listed.text_at("charts.{i}.lead")
      expect leads.get(chart) == atlas.get(chart).text_at("lead")
      expect atlas.get("{chart}/people").status() == 403
    }
  })
}

test "a member leads at most 1,000 charts, and that refusal isn't stored for its key"
    with scenarios {
  set_time_limit(5m)
  with_server(() => {
    zed = sign_up("zed")
    charts = List.filled_by(1_000, _ => new_chart(zed))
    create = zed.with_header("idempotency-key", "create")
      .new_request("POST", "/charts", `{"name":"Mill","currency":"USD","top":100}`)
    expect create.send().status() == 409
    expect zed.delete(charts[0]).status() == 204
    expect create.send().status() == 201

    expect zed.get("/charts").int_at("charts.size") == 50
    expect zed.get("/charts?limit=200").int_at("charts.size") == 200
    for limit in [0, 201] { expect zed.get("/charts?limit={limit}").status() == 400 }
  })
}
