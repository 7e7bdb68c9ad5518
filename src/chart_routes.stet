// The routes for charts as a whole.
import codec
import error
import json { Json }
import server/http { Created, Reply, Request, Response, SignedIn }
import server/private_rows { Private }
import server/saved_state { Tx }
import server/verbs { Verbs }
import ./access { Viewer }
import ./repeats { Outcome }
import ./state { Chart, ChartName, Role, Seat, State, database }
import ./tower { Top, Tower }
import ./units { Currency }

pub fn add_routes(edit router: http.Router<Text>) {
  router.write("POST /charts", create)
  router.read("GET /charts", list)
  router.read("GET /charts/:id", show)
  router.write("PATCH /charts/:id", correct)
  router.write("DELETE /charts/:id", delete)
}

// `lead` is the name of the lead's account, and `role` is the caller's.
pub data ChartReply is Json { id: Text, name: Text, currency: Text, lead: Text, role: Role }

pub fn chart_for(state: State, caller: SignedIn<Text>, id: Str) -> ChartReply {
  // Everyone on the chart is sent the name on its lead's seat.
  claim succeeds == (state.seat(caller.id, id) is not none)
  claim if succeeds { state.is_led_by(result.lead, id) }

  reply_for(state, access.viewer_for(state, caller, id), id)
}

fn reply_for(state: State, viewer: Viewer, id: Str) -> ChartReply {
  chart = access.chart(state, viewer)
  lead = access.lead_name(state, viewer)
  ChartReply { id, name: chart.name, currency: chart.currency, lead, role: viewer.role }
}

data NewChart is Json { name: ChartName, currency: Currency, top: Top }

fn create(caller: SignedIn<Text>, request: Request, new: NewChart) -> Response {
  // An id from `tx.new_id()` would tell an insurer how busy the brokers have been.
  id = codec.hex(Random.bytes(16))
  database.write(request, caller, (state, tx) => {
    lead = tx.members.get(tx.user_id) else panic("accounts are never removed")
    state.charts.insert(id, Private(id, Chart { name: new.name, currency: new.currency }))
    state.towers.insert(id, Private(id, Tower(new.top)))
    state.seats.insert((id, tx.user_id), Private(id, Seat { name: lead.name, role: :lead }))
    Created(chart_for(state, caller, id)).respond()
  })
}

pub type PageSize = Int where 1 <= it <= 200
pub data Wanted is http.Query { from: Text = "", limit: PageSize = 50 }

pub data ChartsReply { charts: List<ChartReply>, next: Text? }
ChartsReply is Json { writes_null = true }

fn list(caller: SignedIn<Text>, request: Request, wanted: Wanted) -> ChartsReply {
  database.read(request, state => charts_for(state, caller, wanted))
}

pub fn charts_for(state: State, caller: SignedIn<Text>, wanted: Wanted) -> ChartsReply {
  seats = state.seats.all_with_key(it => it.member, caller.id)
  page = seats.page(wanted.from, wanted.limit, ((id, _), _) => chart_for(state, caller, id))
  ChartsReply { charts: page.items, next: page.next }
}

fn show(caller: SignedIn<Text>, request: Request, id: Str) -> ChartReply {
  database.read(request, state => chart_for(state, caller, id))
}

// A field that's none stays as it is.
pub data Correction is Json { name: ChartName?, currency: Currency? }

fn correct(caller: SignedIn<Text>, request: Request, id: Str, new: Correction) -> Outcome {
  error.check(new.name is not none or new.currency is not none, "Give a `name` or a `currency`.")
  access.write(request, caller, id, :manage, (state, tx) => correct_in(edit state, tx, id, new))
}

pub fn correct_in(edit state: State, tx: Tx, id: Str, new: Correction) -> Response {
  // The lead's correction is always taken, and nobody else's is.
  claim succeeds == ((old state).seat(tx.user_id, id)?.role == :lead)
  claim if fails { identical(state, old state) }

  // It changes nobody's seat, and no other chart.
  claim identical(state, State { ..old state, charts: state.charts, towers: state.towers })
  claim state.charts.differs_only_at(old state.charts, id)
  claim state.towers.differs_only_at(old state.towers, id)

  // A field that's sent is saved, and any other stays.
  claim if succeeds {
    (old state).chart(id) is some(was)
      and state.chart(id) is some(now)
      and now.name == (new.name else was.name)
      and now.currency == (new.currency else was.currency)
  }

  // No band, price or offer is lost, and no insurer is held to its offer in another currency.
  claim if state.chart(id)?.currency == (old state).chart(id)?.currency {
    identical(state.towers, old state.towers)
  } else {
    (old state).tower(id) is some(was)
      and state.tower(id) is some(now)
      and now.unconfirms_all_of(was)
  }

  viewer = access.writer_for(state, tx, id)
  viewer.permit(:manage)
  chart = access.chart(state, viewer)
  var corrected = Chart { ..chart, name: new.name else chart.name }
  if new.currency is some(currency) and currency != chart.currency {
    corrected.currency = currency
    corrected.has_changed_currency = true
    access.save_tower(edit state, viewer, access.tower(state, viewer).in_new_currency())
  }

  state.charts.put(id, Private(id, corrected))
  Reply.respond(reply_for(state, viewer, id))
}

// Its reply is empty, and a repeat should get that even though the caller's seat has gone.
fn delete(caller: SignedIn<Text>, request: Request, id: Str) -> Response {
  database.write(request, caller, (state, tx) => delete_in(edit state, tx, id))
}

pub fn delete_in(edit state: State, tx: Tx, id: Str) -> Response {
  access.writer_for(state, tx, id).permit(:manage)
  state.charts.remove(id)
  state.towers.remove(id)
  _ = state.seats.remove_range(:under(id))
  http.empty(204)
}
