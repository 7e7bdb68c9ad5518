import server/scenarios { anonymous }
import ./scenes { bring_in, new_chart, person, sign_up, with_server }

test "only the lead adds people, and only brokers see who they are" with scenarios {
  with_server(() => {
    ann = sign_up("ann")
    chart = new_chart(ann)
    (bo, atlas) = (bring_in(ann, chart, "bo", "broker"), bring_in(ann, chart, "atlas", "insurer"))
    expect bo.get("{chart}/people").json_at("people.1") == person("atlas", "insurer")
    expect atlas.get("{chart}/people").status() == 403
    expect atlas.get("/charts").text_at("charts.0.role") == "insurer"

    _ = sign_up("cy")
    expect bo.post("{chart}/people", person("cy", "broker")).status() == 403
    expect ann.post("{chart}/people", person("cy", "lead")).status() == 400
    expect ann.post("{chart}/people", person("di", "broker")).text_at("error") == "no_such_account"
    expect ann.post("{chart}/people", person("Bo", "insurer")).text_at("error")
      == "already_on_chart"
  })
}

test "someone who is removed loses the chart, and the lead can't be removed" with scenarios {
  with_server(() => {
    ann = sign_up("ann")
    chart = new_chart(ann)
    bo = bring_in(ann, chart, "bo", "broker")
    expect ann.delete("{chart}/people/bo").status() == 204
    expect bo.get(chart).status() == 404
    expect ann.delete("{chart}/people/bo").status() == 404
    expect ann.delete("{chart}/people/ann").text_at("error") == "is_lead"
  })
}

test "a lead can't leave, take another role or add a second lead" with scenarios {
  with_server(() => {
    (ann, _) = (sign_up("ann"), sign_up("zed"))
    chart = new_chart(ann)
    removal = ann.delete("{chart}/people/ann")
    expect removal.status() == 409 and removal.text_at("error") == "is_lead"
    demotion = ann.post("{chart}/people", person("ann", "broker"))
    expect demotion.status() == 409 and demotion.text_at("error") == "already_on_chart"
    expect ann.post("{chart}/people", person("zed", "lead")).status() == 400

    expect ann.get(chart).text_at("lead") == "ann"
    expect ann.get("{chart}/people").json_at("people") == "[{person("ann", "lead")}]"
  })
}

test "a name may have spaces and accents, but can't be an email address" with scenarios {
  with_server(() => {
    ann = sign_up("ann")
    chart = new_chart(ann)
    _ = bring_in(ann, chart, "Zürich Re", "insurer")
    expect ann.delete("{chart}/people/Z%C3%BCrich%20Re").status() == 204
    login = `{"name":"uw@atlas.example","password":"a long password"}`
    expect anonymous().post("/join", login).text_at("error") == "bad_name"
  })
}
