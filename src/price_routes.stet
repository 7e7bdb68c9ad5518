// The route by which brokers price a layer.
import error
import json { Json }
import server/http { Request, Response, SignedIn }
import server/saved_state { Tx }
import server/verbs { Verbs }
import ./access
import ./broker_view { write_and_show }
import ./state { State }
import ./terms { CurrencyConflict }
import ./tower { PriceConflict, Pricing }
import ./units { Amount, Band, Currency, Price }

pub fn add_routes(edit router: http.Router<Text>) {
  router.write("POST /charts/:id/layers/price", reprice)
}

data NewPrice is Json { from: Amount, to: Amount, price: Price, was: Price?, currency: Currency? }

fn reprice(caller: SignedIn<Text>, request: Request, id: Str, new: NewPrice) -> Response {
  units.check_band(new.from, new.to)
  band = Band { from: new.from, to: new.to }
  pricing = Pricing { band, price: new.price, was: new.was, currency: new.currency }
  write_and_show(caller, request, id, (state, tx) => reprice_in(edit state, tx, id, pricing))
}

pub fn reprice_in(edit state: State, tx: Tx, id: Str, pricing: Pricing) -> Response {
  claim if succeeds { state.differs_only_in_tower(old state, id) }
  claim if fails error.Error(refused) { (old state).may_refuse(tx.user_id, id, refused) }

  // A broker's price is saved just if it's surely in the chart's currency, and that layer has it
  // already or has the one that they saw.
  claim if (old state).tower(id) is some(was) and (old state).currency(id) is some(chart_currency) {
    succeeds == ((old state).is_broker(tx.user_id, id) and was.can_reprice(pricing, chart_currency))
  }

  claim if succeeds {
    (old state).tower(id) is some(was)
      and (old state).currency(id) is not none
      and state.tower(id) is some(now)
      and now.reprices(was, pricing)
      and now.may_follow(was)
  }

  viewer = access.writer_for(state, tx, id)
  var tower = access.tower(state, viewer)
  chart_currency = access.chart(state, viewer).chart_currency()
  tower.reprice(pricing, chart_currency) catch failure {
    fail match failure {
      CurrencyConflict(conflict) => conflict.refusal()
      PriceConflict(conflict) => refusal(conflict)
    }
  }

  access.save_tower(edit state, viewer, tower)
  http.empty(204)
}

fn refusal(conflict: PriceConflict) -> error.Error {
  match conflict {
    :no_such_layer =>
      error.conflict("That band isn't a layer now. Read the chart again.", code: "no_such_layer")
    :price_changed => error.conflict(
      "That isn't the layer's price now. Read the chart again.",
      code: "price_changed",
    )
  }
}
