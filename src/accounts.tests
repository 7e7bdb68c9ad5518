// How long a token lasts, and what a repeat gets from the routes that ignore its key.
import server/scenarios { TestClient, anonymous, as_user, day, wait }
import ./scenes { is_conflict, sign_up, with_server }

with scenarios

const login = `{"name":"ann","password":"ann password"}`

fn new_session() -> TestClient { as_user("ann").with_login(anonymous().post("/login", login)) }

test "a token ends after 20 further logins, if it's unused" {
  (logins, status) = each((19, 200), (20, 401))
  with_server(() => {
    first = sign_up("ann")
    later = List.filled_by(logins, _ => new_session())
    expect first.get("/charts").status() == status
    expect later.all(client => client.get("/charts").status() == 200)
  })
}

test "a login beyond 20 tokens ends the one that has gone unused the longest" {
  with_server(() => {
    first = sign_up("ann")
    later = List.filled_by(19, _ => new_session())
    wait(day)
    expect first.get("/charts").status() == 200
    last = new_session()
    expect [first, later[0], later[1], last].map(client => client.get("/charts").status())
      == [200, 401, 200, 200]
  })
}

test "a token ends after 30 days even if it's used, and logging in gives another" {
  with_server(() => {
    ann = sign_up("ann")
    wait(day * 29)
    expect ann.get("/charts").status() == 200
    wait(day * 2)
    expect ann.get("/charts").status() == 401
    expect new_session().get("/charts").status() == 200
  })
}

test "signing up, logging in and logging out ignore their keys" {
  with_server(() => {
    joiner = anonymous().with_header("idempotency-key", "join")
    expect joiner.post("/join", login).status() == 200
    expect is_conflict(joiner.post("/join", login), "taken")

    entrant = anonymous().with_header("idempotency-key", "login")
    tokens = List.filled_by(2, _ => entrant.post("/login", login).text_at("token"))
    expect tokens[0] != tokens[1]

    leaver = new_session().with_header("idempotency-key", "logout")
    expect leaver.post("/logout", "").status() == 204
    expect leaver.post("/logout", "").status() == 401
  })
}
