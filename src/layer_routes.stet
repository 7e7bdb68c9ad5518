// The routes that show a chart's layers to its brokers, and redraw them.
import error
import json { Json }
import server/http { Request, Response, SignedIn }
import server/saved_state { Tx }
import server/verbs { Verbs }
import ./access
import ./boundaries { Conflict, Edit }
import ./broker_view { TowerReply, layers_for, write_and_show }
import ./state { State, database }
import ./units { Amount, Band }

pub fn add_routes(edit router: http.Router<Text>) {
  router.read("GET /charts/:id/layers", show)
  router.write("POST /charts/:id/layers/split", split)
  router.write("POST /charts/:id/layers/move", move)
  router.write("POST /charts/:id/layers/join", join)
  router.write("POST /charts/:id/layers/add", add)
}

fn show(caller: SignedIn<Text>, request: Request, id: Str) -> TowerReply {
  database.read(request, state => layers_for(state, caller, id))
}

data Boundary is Json { at: Amount }
data Move is Json { from: Amount, to: Amount, is_top: Bool? }

// `from` is the top, as the broker saw it.
data NewLayer is Json { from: Amount, to: Amount }

fn split(caller: SignedIn<Text>, request: Request, id: Str, boundary: Boundary) -> Response {
  redraw(caller, request, id, :split(boundary.at))
}

fn move(caller: SignedIn<Text>, request: Request, id: Str, wanted: Move) -> Response {
  Move { from, to, is_top } = wanted
  redraw(caller, request, id, if is_top == true { :move_top(from, to) } else { :move(from, to) })
}

fn join(caller: SignedIn<Text>, request: Request, id: Str, boundary: Boundary) -> Response {
  redraw(caller, request, id, :join(boundary.at))
}

fn add(caller: SignedIn<Text>, request: Request, id: Str, new: NewLayer) -> Response {
  units.check_band(new.from, new.to)
  redraw(caller, request, id, :add(Band { from: new.from, to: new.to }))
}

fn redraw(caller: SignedIn<Text>, request: Request, id: Str, change: Edit) -> Response {
  write_and_show(caller, request, id, (state, tx) => redraw_in(edit state, tx, id, change))
}

// Merges the edit into the chart as it now is.
pub fn redraw_in(edit state: State, tx: Tx, id: Str, change: Edit) -> Response {
  claim if succeeds { state.differs_only_in_tower(old state, id) }
  claim if fails error.Error(refused) { (old state).may_refuse(tx.user_id, id, refused) }

  // A broker's edit is saved whenever the boundaries allow it, and loses no offer.
  claim if (old state).tower(id) is some(was) {
    succeeds == ((old state).is_broker(tx.user_id, id) and boundaries.allows(was.ladder(), change))
  }

  claim if succeeds {
    (old state).tower(id) is some(was)
      and state.tower(id) is some(now)
      and now.may_follow(was)
      and now.keeps_offers_of(was, none)
      and every amount: Amount {
        now.ladder().has(amount) == boundaries.has_after(was.ladder(), change, amount)
      }
  }

  // A layer keeps its price if it keeps its band, and otherwise has none.
  claim if succeeds {
    (old state).tower(id) is some(was) and state.tower(id) is some(now) and now.keeps_prices_of(was)
  }

  // A move that's meant for the top moves no other boundary.
  claim if succeeds and change is :move_top(_, _) {
    (old state).tower(id) is some(was) and state.tower(id) is some(now) and every amount: Amount {
      if was.ladder().has(amount) and amount != was.top() { now.ladder().has(amount) }
    }
  }

  // added_layer_proof.stet proves from this that adding a layer changes no share and no payment.
  claim if succeeds and change is :add(band) {
    (old state).tower(id) is some(was)
      and state.tower(id) is some(now)
      and now.extends(was)
      and now.has_layer(band)
  }

  viewer = access.writer_for(state, tx, id)
  var tower = access.tower(state, viewer)
  tower.redraw(change) catch conflict { fail refusal(conflict) }
  access.save_tower(edit state, viewer, tower)
  http.empty(204)
}

fn refusal(conflict: Conflict) -> error.Error {
  match conflict {
    :outside_chart => error.conflict("That is above the top of the chart.", code: "outside_chart")
    :no_such_boundary =>
      error.conflict("No boundary is there now. Read the chart again.", code: "no_such_boundary")
    :crosses_boundary =>
      error.conflict("A boundary has to stay between its neighbors.", code: "crosses_boundary")
    :outer_boundary =>
      error.conflict("A chart always starts at 0 and has a top.", code: "outer_boundary")
    :not_the_top =>
      error.conflict("That isn't the top now. Read the chart again.", code: "not_the_top")
    :too_many_layers => error.conflict("This chart has too many layers.", code: "too_many_layers")
  }
}
