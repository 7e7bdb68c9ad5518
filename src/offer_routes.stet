// The routes by which brokers record and withdraw insurers' offers.
import error
import json { Json }
import server/http { Created, Reply, Request, Response, SignedIn }
import server/saved_state { Tx }
import server/verbs { Verbs }
import ./access { Viewer }
import ./broker_view { OfferReply }
import ./offer { Insurer, Offer }
import ./repeats { Outcome }
import ./shares
import ./state { State }
import ./terms { ChartCurrency, CurrencyConflict }
import ./tower { Refusal, Tower, recording_keeps_the_rest, replacing_keeps_the_rest }
import ./units { Amount, Band, Currency, Price, Share }

pub fn add_routes(edit router: http.Router<Text>) {
  router.write("POST /charts/:id/offers", record)
  router.write("DELETE /charts/:id/offers/:offer_id", withdraw)
}

pub type Offered = Share where it > 0, "must be more than 0"

// `from`, `to`, `price` and `currency` are the layer as the insurer was shown it.
pub data NewOffer is Json {
  insurer: Text,
  from: Amount,
  to: Amount,
  price: Price?,
  currency: Currency?,
  offered: Offered,
  guaranteed: Share = 0,
  replaces: Text?,
}

fn record(caller: SignedIn<Text>, request: Request, id: Str, new: NewOffer) -> Outcome {
  units.check_band(new.from, new.to)
  error.check(new.guaranteed <= new.offered, "`guaranteed` can't be more than `offered`.")
  access.write(request, caller, id, :edit_placement, (state, tx) => {
    offer_id = tx.new_id()
    record_in(edit state, tx, id, offer_id, new)
  })
}

// Whether `offer` is the one that was sent, and is from an insurer on the chart.
spec fn is_as_sent(state: State, tx: Tx, chart: Str, new: NewOffer, offer: Offer) -> Bool {
  tx.members.by_name(new.insurer) is some(member)
    and state.seat(member.id, chart)?.role == :insurer
    and offer.insurer == Insurer { id: member.id, name: member.name }
    and (offer.band.from, offer.band.to) == (new.from, new.to)
    and offer.offered == new.offered
    and offer.guaranteed == new.guaranteed
    and offer.price == new.price
    and offer.currency == new.currency
}

pub fn record_in(edit state: State, tx: Tx, id: Str, offer_id: Str, new: NewOffer) -> Response {
  claim if succeeds { state.differs_only_in_tower(old state, id) }
  claim if fails error.Error(refused) { (old state).may_refuse(tx.user_id, id, refused) }

  // What's saved is the offer that was sent, and every earlier one but the one that it replaces.
  claim if succeeds {
    (old state).tower(id) is some(was)
      and state.tower(id) is some(now)
      and state.currency(id) is some(chart_currency)
      and not chart_currency.is_left_in_doubt_by(new.currency)
      and now.may_follow(was)
      and now.keeps_figures_of(was)
      and now.keeps_offers_of(was, new.replaces)
      and any offer: Offer {
        offer.id == offer_id
          and is_as_sent(old state, tx, id, new, offer)
          and now.is_confirmed(offer) == now.has_terms_of(offer, chart_currency)
          and every other: Offer {
            now.holds(other) == (other == offer or (was.holds(other) and other.id != new.replaces))
          }
      }
  }

  // A broker's offer is saved whenever the chart can take it.
  claim if (old state).is_broker(tx.user_id, id)
      and (old state).tower(id) is some(was)
      and (old state).currency(id) is some(chart_currency)
      and not chart_currency.is_left_in_doubt_by(new.currency) {
    every offer: Offer {
      if offer.id == offer_id
          and is_as_sent(old state, tx, id, new, offer)
          and can_take(was, offer, new.replaces, chart_currency) {
        succeeds
      }
    }
  }

  viewer = access.writer_for(state, tx, id)
  var tower = access.tower(state, viewer)
  chart_currency = access.chart(state, viewer).chart_currency()

  // This comes before any other conflict. An offer in another currency is kept, as unconfirmed.
  if chart_currency.conflict_with(new.currency) == :currency_needed {
    fail CurrencyConflict.currency_needed.refusal()
  }

  offer = Offer {
    id: offer_id,
    insurer: insurer_named(state, tx, viewer, new.insurer),
    band: Band { from: new.from, to: new.to },
    offered: new.offered,
    guaranteed: new.guaranteed,
    price: new.price,
    currency: new.currency,
  }

  spec was = tower
  {
    if new.replaces is some(earlier) {
      tower.replace(earlier, offer, chart_currency)
      proof replacing_keeps_the_rest(was, tower, earlier, offer, chart_currency)
    } else {
      tower.record(offer, chart_currency)
      proof recording_keeps_the_rest(was, tower, offer, chart_currency)
    }
  } catch reason {
    fail refusal(reason)
  }

  // This is the offer that the second claim is about.
  prove is_as_sent(state, tx, id, new, offer)
    and tower.is_confirmed(offer) == tower.has_terms_of(offer, chart_currency)

  lines = shares.all_lines(tower)
  recorded = lines.first_where(line => line.offer.id == offer.id) else panic("it was just recorded")
  reply = OfferReply(recorded, tower.figures())
  access.save_tower(edit state, viewer, tower)
  Created(reply).respond()
}

spec fn can_take(was: Tower, offer: Offer, replaces: Text?, chart_currency: ChartCurrency) -> Bool {
  if replaces is some(id) {
    was.can_replace(id, offer, chart_currency)
  } else {
    was.has_room_for(offer, chart_currency)
  }
}

fn insurer_named(state: State, tx: Tx, viewer: Viewer, name: Str) -> Insurer {
  if tx.members.by_name(name) is some(member)
      and access.seat(state, viewer, member.id)?.role == :insurer {
    return Insurer { id: member.id, name: member.name }
  }

  fail error.conflict("No insurer on this chart has that name.", code: "no_such_insurer")
}

fn withdraw(caller: SignedIn<Text>, request: Request, id: Str, offer_id: Str) -> Outcome {
  access.write(
    request,
    caller,
    id,
    :edit_placement,
    (state, tx) => withdraw_in(edit state, tx, id, offer_id),
  )
}

pub fn withdraw_in(edit state: State, tx: Tx, id: Str, offer_id: Str) -> Response {
  claim if succeeds { state.differs_only_in_tower(old state, id) }
  claim if fails error.Error(refused) { (old state).may_refuse(tx.user_id, id, refused) }

  // A broker can withdraw any offer, and what's saved lacks just that one.
  claim if (old state).tower(id) is some(was) {
    succeeds == ((old state).is_broker(tx.user_id, id) and was.has_id(offer_id))
  }

  claim if succeeds {
    (old state).tower(id) is some(was)
      and state.tower(id) is some(now)
      and now.drops(was, offer_id)
      and now.may_follow(was)
  }

  viewer = access.writer_for(state, tx, id)
  var tower = access.tower(state, viewer)
  if tower.withdraw(offer_id) is none { fail refusal(:no_such_offer) }
  access.save_tower(edit state, viewer, tower)
  http.empty(204)
}

fn refusal(reason: Refusal) -> error.Error {
  match reason {
    :no_such_offer => error.conflict(
      "That offer has been replaced or withdrawn. Read the chart again.",
      code: "no_such_offer",
    )
    :other_insurer => error.conflict("That offer is another insurer's.", code: "other_insurer")
    :offer_exists => error.conflict(
      "This insurer has an offer on that band. Name it in `replaces`.",
      code: "offer_exists",
    )
    :over_guaranteed =>
      error.conflict("The layer's guaranteed shares would exceed 100%.", code: "over_guaranteed")
    :too_many_offers => error.conflict("This chart has too many offers.", code: "too_many_offers")
  }
}
