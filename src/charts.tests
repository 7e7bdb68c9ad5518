import server/scenarios { anonymous }
import ./scenes { sign_up, with_server }

test "a signed-in member creates a chart" with scenarios {
  with_server(() => {
    ann = sign_up("ann")
    created = ann.post("/charts", `{"name":"Port","currency":"USD"}`)
    expect created.status() == 201 and created.text_at("name") == "Port"
    expect ann.post("/charts", `{"name":"","currency":"USD"}`).status() == 400
    expect ann.post("/charts", `{"name":"Port","currency":"usd"}`).status() == 400
    expect anonymous().post("/charts", `{"name":"Port","currency":"USD"}`).status() == 401
  })
}
