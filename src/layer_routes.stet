// The routes that show a chart's layers to its brokers, and redraw and price them.
import error
import format { Flat }
import json { Json }
import server/http { Request, Response, SignedIn }
import server/saved_state { Tx }
import server/verbs { Verbs }
import ./access
import ./boundaries { Conflict, Edit }
import ./layer { Layer }
import ./offer { Offer }
import ./offer_view { OfferView }
import ./reasons
import ./shares { Line }
import ./state { State, database }
import ./terms { CurrencyConflict, Figures }
import ./tower { PriceConflict, Pricing, Tower }
import ./units { Amount, Band, Currency, Percent, Price, Share }

pub fn add_routes(edit router: http.Router<Text>) {
  router.read("GET /charts/:id/layers", show)
  router.write("POST /charts/:id/layers/split", split)
  router.write("POST /charts/:id/layers/move", move)
  router.write("POST /charts/:id/layers/join", join)
  router.write("POST /charts/:id/layers/add", add)
  router.write("POST /charts/:id/layers/price", reprice)
}

pub data OfferReply is Json { id: Text, insurer: Text, view: Flat<OfferView> }

spec fn OfferReply.shows(self, line: Line) -> Bool {
  (@id, @insurer) == (line.offer.id, line.offer.insurer.name) and @view.value.shows(line)
}

spec fn show_all(offers: [OfferReply], lines: [Line], tower: Tower) -> Bool {
  offers.size == lines.size and every i, line in lines {
    offers[i].shows(line) and reasons.explains(offers[i].view.value.reason, line, tower)
  }
}

pub fn OfferReply.new(line: Line, layers: [Figures]) -> OfferReply {
  claim result.shows(line) and result.view.value.reason == reasons.of(line, layers)

  Offer { id, insurer, .. } = line.offer
  OfferReply { id, insurer: insurer.name, view: Flat(OfferView(line, layers)) }
}

pub data LayerReply {
  from: Amount,
  to: Amount,
  price: Price?,
  offered: Percent,
  placed: Share,
  offers: List<OfferReply>,
}

pub LayerReply is Json { writes_null = true }

fn LayerReply.new(layer: Layer) -> LayerReply {
  LayerReply {
    from: layer.band.from,
    to: layer.band.to,
    price: layer.price,
    offered: layer.offered(),
    placed: shares.placed(layer),
    offers: shares.lines(layer).map(line => OfferReply(line, [layer.figures()])),
  }
}

pub data TowerReply is Json { layers: List<LayerReply>, unconfirmed: List<OfferReply> }

fn reply_for(tower: Tower) -> TowerReply {
  figures = tower.figures()
  TowerReply {
    layers: tower.layers.map(layer => LayerReply(layer)),
    unconfirmed: shares.unconfirmed_lines(tower).map(line => OfferReply(line, figures)),
  }
}

fn show(caller: SignedIn<Text>, request: Request, id: Str) -> TowerReply {
  database.read(request, state => layers_for(state, caller, id))
}

pub fn layers_for(state: State, caller: SignedIn<Text>, id: Str) -> TowerReply {
  // Brokers, and nobody else, are sent every saved layer and offer, with its status and its share.
  claim succeeds == state.is_broker(caller.id, id)
  claim if succeeds {
    state.tower(id) is some(saved)
      and show_all(result.unconfirmed, shares.unconfirmed_lines(saved), saved)
      and result.layers.size == saved.layers.size
      and every i, layer in saved.layers {
        (result.layers[i].from, result.layers[i].to) == (layer.band.from, layer.band.to)
          and result.layers[i].price == layer.price
          and result.layers[i].offered == layer.offers.sum(offer => offer.offered)
          and result.layers[i].placed == min(layer.offers.sum(offer => offer.offered), 100)
          and show_all(result.layers[i].offers, shares.lines(layer), saved)
      }
  }

  reply_for(access.tower(state, access.viewer_for(state, caller, id)))
}

data Boundary is Json { at: Amount }
data Move is Json { from: Amount, to: Amount, is_top: Bool? }

// `from` is the top, as the broker saw it.
data NewLayer is Json { from: Amount, to: Amount }

fn split(caller: SignedIn<Text>, request: Request, id: Str, boundary: Boundary) -> Response {
  redraw(caller, request, id, :split(boundary.at))
}

fn move(caller: SignedIn<Text>, request: Request, id: Str, wanted: Move) -> Response {
  Move { from, to, is_top } = wanted
  redraw(caller, request, id, if is_top == true { :move_top(from, to) } else { :move(from, to) })
}

fn join(caller: SignedIn<Text>, request: Request, id: Str, boundary: Boundary) -> Response {
  redraw(caller, request, id, :join(boundary.at))
}

fn add(caller: SignedIn<Text>, request: Request, id: Str, new: NewLayer) -> Response {
  error.check(new.from < new.to, "`from` must be less than `to`.")
  redraw(caller, request, id, :add(Band { from: new.from, to: new.to }))
}

fn redraw(caller: SignedIn<Text>, request: Request, id: Str, change: Edit) -> Response {
  write_and_show(caller, request, id, (state, tx) => redraw_in(edit state, tx, id, change))
}

// A write's reply is stored for a day under its idempotency key, so the layers are read afterward.
fn write_and_show(
  caller: SignedIn<Text>,
  request: Request,
  id: Str,
  change: saved_state.Edit<State, Response>,
) -> Response {
  match access.write(request, caller, id, :edit_placement, change) {
    :saved(_) => http.json_of(200, layers_for(database.state(), caller, id))
    :refused(reply) => reply
  }
}

// Merges the edit into the chart as it now is.
pub fn redraw_in(edit state: State, tx: Tx, id: Str, change: Edit) -> Response {
  claim if succeeds { state.differs_only_in_tower(old state, id) }
  claim if fails error.Error(refused) { (old state).may_refuse(tx.user_id, id, refused) }

  // A broker's edit is saved whenever the boundaries allow it, and loses no offer.
  claim if (old state).tower(id) is some(was) {
    succeeds == ((old state).is_broker(tx.user_id, id) and boundaries.allows(was.ladder(), change))
  }

  claim if succeeds {
    (old state).tower(id) is some(was)
      and state.tower(id) is some(now)
      and now.may_follow(was)
      and now.keeps_offers_of(was, none)
      and every amount: Amount {
        now.ladder().has(amount) == boundaries.has_after(was.ladder(), change, amount)
      }
  }

  // A layer keeps its price if it keeps its band, and otherwise has none.
  claim if succeeds {
    (old state).tower(id) is some(was) and state.tower(id) is some(now) and now.keeps_prices_of(was)
  }

  // A move that's meant for the top moves no other boundary.
  claim if succeeds and change is :move_top(_, _) {
    (old state).tower(id) is some(was) and state.tower(id) is some(now) and every amount: Amount {
      if was.ladder().has(amount) and amount != was.top() { now.ladder().has(amount) }
    }
  }

  // added_layer_proof.stet proves from this that adding a layer changes no share and no payment.
  claim if succeeds and change is :add(band) {
    (old state).tower(id) is some(was)
      and state.tower(id) is some(now)
      and now.extends(was)
      and now.has_layer(band)
  }

  viewer = access.writer_for(state, tx, id)
  var tower = access.tower(state, viewer)
  tower.redraw(change) catch conflict { fail refusal(conflict) }
  access.save_tower(edit state, viewer, tower)
  http.empty(204)
}

fn refusal(conflict: Conflict) -> error.Error {
  match conflict {
    :outside_chart => error.conflict("That is above the top of the chart.", code: "outside_chart")
    :no_such_boundary =>
      error.conflict("No boundary is there now. Read the chart again.", code: "no_such_boundary")
    :crosses_boundary =>
      error.conflict("A boundary has to stay between its neighbors.", code: "crosses_boundary")
    :outer_boundary =>
      error.conflict("A chart always starts at 0 and has a top.", code: "outer_boundary")
    :not_the_top =>
      error.conflict("That isn't the top now. Read the chart again.", code: "not_the_top")
    :too_many_layers => error.conflict("This chart has too many layers.", code: "too_many_layers")
  }
}

data NewPrice is Json { from: Amount, to: Amount, price: Price, was: Price?, currency: Currency? }

fn reprice(caller: SignedIn<Text>, request: Request, id: Str, new: NewPrice) -> Response {
  error.check(new.from < new.to, "`from` must be less than `to`.")
  band = Band { from: new.from, to: new.to }
  pricing = Pricing { band, price: new.price, was: new.was, currency: new.currency }
  write_and_show(caller, request, id, (state, tx) => reprice_in(edit state, tx, id, pricing))
}

pub fn reprice_in(edit state: State, tx: Tx, id: Str, pricing: Pricing) -> Response {
  claim if succeeds { state.differs_only_in_tower(old state, id) }
  claim if fails error.Error(refused) { (old state).may_refuse(tx.user_id, id, refused) }

  // A broker's price is saved just if it's surely in the chart's currency, and that layer has it
  // already or has the one that they saw.
  claim if (old state).tower(id) is some(was) and (old state).currency(id) is some(chart_currency) {
    succeeds == ((old state).is_broker(tx.user_id, id) and was.can_reprice(pricing, chart_currency))
  }

  claim if succeeds {
    (old state).tower(id) is some(was)
      and (old state).currency(id) is not none
      and state.tower(id) is some(now)
      and now.reprices(was, pricing)
      and now.may_follow(was)
  }

  viewer = access.writer_for(state, tx, id)
  var tower = access.tower(state, viewer)
  chart_currency = access.chart(state, viewer).chart_currency()
  tower.reprice(pricing, chart_currency) catch failure {
    fail match failure {
      CurrencyConflict(conflict) => conflict.refusal()
      PriceConflict(conflict) => price_refusal(conflict)
    }
  }

  access.save_tower(edit state, viewer, tower)
  http.empty(204)
}

fn price_refusal(conflict: PriceConflict) -> error.Error {
  match conflict {
    :no_such_layer =>
      error.conflict("That band isn't a layer now. Read the chart again.", code: "no_such_layer")
    :price_changed => error.conflict(
      "That isn't the layer's price now. Read the chart again.",
      code: "price_changed",
    )
  }
}
