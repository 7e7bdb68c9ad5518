// Which names can sign up, how long a token lasts, and what a repeat gets from the routes that
// ignore its key.
import json
import server/scenarios { TestClient, anonymous, as_user, day, wait }
import ./scenes { is_conflict, sign_up, with_server }

with scenarios

const login = `{"name":"ann","password":"ann password"}`

fn new_session() -> TestClient { as_user("ann").with_login(anonymous().post("/login", login)) }

test "a token ends after 20 further logins, if it's unused" {
  (logins, status) = each((19, 200), (20, 401))
  with_server(() => {
    first = sign_up("ann")
    later = List.filled_by(logins, _ => new_session())
    expect first.get("/charts").status() == status
    expect later.all(client => client.get("/charts").status() == 200)
  })
}

test "a login beyond 20 tokens ends the one that has gone unused the longest" {
  with_server(() => {
    first = sign_up("ann")
    later = List.filled_by(19, _ => new_session())
    wait(day)
    expect first.get("/charts").status() == 200
    last = new_session()
    expect [first, later[0], later[1], last].map(client => client.get("/charts").status())
      == [200, 401, 200, 200]
  })
}

test "a token ends after 30 days even if it's used, and logging in gives another" {
  with_server(() => {
    ann = sign_up("ann")
    wait(day * 29)
    expect ann.get("/charts").status() == 200
    wait(day * 2)
    expect ann.get("/charts").status() == 401
    expect new_session().get("/charts").status() == 200
  })
}

test "signing up, logging in and logging out ignore their keys" {
  with_server(() => {
    joiner = anonymous().with_header("idempotency-key", "join")
    expect joiner.post("/join", login).status() == 200
    expect is_conflict(joiner.post("/join", login), "taken")

    entrant = anonymous().with_header("idempotency-key", "login")
    tokens = List.filled_by(2, _ => entrant.post("/login", login).text_at("token"))
    expect tokens[0] != tokens[1]

    leaver = new_session().with_header("idempotency-key", "logout")
    expect leaver.post("/logout", "").status() == 204
    expect leaver.post("/logout", "").status() == 401
  })
}

fn joining_status(name: Str) -> Int {
  body = json.object().put("name", name).put("password", "a long password")
  anonymous().post("/join", body.finish()).status()
}

test "a name has no slash and at most 64 bytes, and only simple differences of case are ignored" {
  with_server(() => {
    expect joining_status("Tryg A/S") == 400
    expect joining_status("x".repeat(65)) == 400 and joining_status("é".repeat(33)) == 400
    expect joining_status("x".repeat(64)) == 200
    expect joining_status("Große Rück") == 200 and joining_status("GROSSE RÜCK") == 200
    expect joining_status("ann") == 200 and joining_status("ANN") == 409
  })
}
