// Tests of the whole server, which find each route by themselves.
import server/access_test { Customer }
import server/request_search
import server/scenarios
import ./scenes { log_in, new_chart, sign_up, with_server }

fn set_up_customer(name: Str) -> Customer {
  (lead, spare) = (sign_up(name), log_in(name))
  _ = new_chart(lead)
  Customer { people: [lead], leavers: [(spare, spare.new_request("POST", "/logout", ""))] }
}

test "each route keeps one placement's people out of another's" with scenarios {
  set_time_limit(5m)
  access_test.run(with_server, set_up_customer)
}

test "no sequence of requests breaks a rule" (seed: request_search.Seed) with scenarios {
  request_search.run(with_server, seed, set_up_customer)
}
