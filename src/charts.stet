// The routes for charts as a whole.
import codec
import json { Json }
import server/http { Created, Reply, Request, Response, SignedIn }
import server/private_rows { Private }
import server/verbs { Verbs }
import ./state { Chart, ChartName, Currency, database }

pub fn add_routes(edit router: http.Router<Text>) { router.write("POST /charts", create) }

data NewChart is Json { name: ChartName, currency: Currency }
data ChartReply is Json { id: Text, name: Text, currency: Text }

fn create(caller: SignedIn<Text>, request: Request, new: NewChart) -> Response {
  // An id from `tx.new_id()` would tell an insurer how busy the brokers have been.
  id = codec.hex(Random.bytes(16))
  database.write(request, caller, (state, tx) => {
    chart = Chart { name: new.name, currency: new.currency, lead: tx.user_id }
    state.charts.insert(id, Private(id, chart))
    Created(ChartReply { id, name: new.name, currency: new.currency }).respond()
  })
}
