// Requests that are repeated with their Idempotency-Key, and what's stored for them.
import server/scenarios { stored_rows }
import ./scenes { post_offer, set_up_placement, with_server }
import ./units { Money }

with scenarios

fn stored_size() -> Int { stored_rows().sum(row => row.key.size + row.value.size) }

test "splits that change nothing don't fill the store with copies of the chart" {
  with_server(() => {
    (chart, ann, _, _, _) = set_up_placement()
    for to in 1..=30 {
      expect post_offer(ann, chart, "atlas", 0, Money(to), 10).status() == 201
    }

    before = stored_size()
    for i in 0..10 {
      keyed = ann.with_header("idempotency-key", "key-{i}")
      expect keyed.post("{chart}/layers/split", `{"at":100}`).status() == 200
    }

    expect stored_size() - before <= 10 * 1_000
  })
}
