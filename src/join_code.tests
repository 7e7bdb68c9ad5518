import io
import json
import server/scenarios {
  Reply, TestClient, anonymous, checkpoint, count_writes_containing, run_command, start,
  stored_rows,
}
import ./main
import ./scenes { sign_up, with_server }

const code = "harbour-tower-2027"

expect is_valid("x".repeat(16)) and is_valid("x".repeat(200))
expect not is_valid("x".repeat(15)) and not is_valid("x".repeat(201))
expect is_valid("!{code}~")
expect not is_valid("{code}{each(" ", "\t", "\n", "\u{7f}", "é")}")

fn login(name: Str) -> Text {
  json.object().put("name", name).put("password", "{name} password").finish()
}

fn sending(sent: Str) -> TestClient { anonymous().with_header("Join-Code", sent) }

fn is_refused(reply: Reply) -> Bool {
  reply.status() == 403 and reply.text_at("error") == "bad_join_code"
}

test "once a code is set, only exactly that code signs anyone up" with scenarios {
  with_server(() => {
    _ = sign_up("ann")
    start(["JOIN_CODE={code}"])
    before = stored_rows()
    wrong = ["", "harbour-tower-202", "harbour-tower-20277", "HARBOUR-TOWER-2027"]
    for stranger in [anonymous()] + wrong.map(sent => sending(sent)) {
      refusal = stranger.post("/join", login("zed"))
      expect is_refused(refusal)
      expect stranger.post("/join", login("ann")).body == refusal.body
    }

    expect stored_rows() == before
    expect anonymous().post("/login", login("zed")).status() == 401
    zed = anonymous().with_login(sending(code).post("/join", login("zed")))
    expect zed.get("/charts").status() == 200
  })
}

test "setting or changing the code leaves accounts, tokens and logging in alone" with scenarios {
  with_server(() => {
    ann = sign_up("ann")
    for setting in [code, "another-code-for-2028"] {
      start(["JOIN_CODE={setting}"])
      expect ann.get("/charts").status() == 200
      expect anonymous().post("/login", login("ann")).status() == 200
    }

    expect is_refused(sending(code).post("/join", login("zed")))
  })
}

test "with no code set, the header is ignored" with scenarios {
  with_server(() => {
    zed = anonymous().with_login(sending("anything").post("/join", login("zed")))
    expect zed.get("/charts").status() == 200
  })
}

test "a bad setting stops the server before it makes any data" with scenarios {
  bad = each("", "short", "harbour tower 2027", "x".repeat(201))
  scenarios.run(main.main, autostart: false, () => {
    ended = run_command("DATA=fresh JOIN_CODE='{bad}'")
    expect ended.exit_code == 2 and ended.stderr.contains("JOIN_CODE: must be 16 to 200")
    expect bad.is_empty() or not ended.stderr.contains(bad)
    expect io.list_names("fresh") fails io.Error { reason: :missing, .. }

    start(["DATA=fresh", "JOIN_CODE={code}"])
    expect not io.list_names("fresh").is_empty()
  })
}

test "the code is never stored, logged or sent back, and a repeat needs it too" with scenarios {
  with_server(() => {
    since = checkpoint()
    start(["JOIN_CODE={code}"])
    keyed = sending(code).with_header("idempotency-key", "join")
    replies = [
      keyed.post("/join", login("zed")),
      sending(code).post("/join", login("zed")),
      sending(code).post("/join", "[]"),
      sending("{code}7").post("/join", login("cy")),
      anonymous().with_header("idempotency-key", "join").post("/join", login("zed")),
    ]
    expect replies.map(reply => reply.status()) == [200, 409, 400, 403, 403]
    expect not replies.any(reply => reply.contains(code))
    expect count_writes_containing(code) == 0 and since.places_reached(code) == []
  })
}
