// What brokers are shown of a chart's layers and offers.
import format { Flat }
import json { Json }
import server/http { Request, Response, SignedIn }
import server/saved_state
import ./access
import ./layer { Layer }
import ./offer { Offer }
import ./offer_view { OfferView }
import ./reasons
import ./shares { Line }
import ./state { State, database }
import ./terms { Figures }
import ./tower { Tower }
import ./units { Amount, Percent, Price, Share }

pub data OfferReply is Json { id: Text, insurer: Text, view: Flat<OfferView> }

spec fn OfferReply.shows(self, line: Line) -> Bool {
  (@id, @insurer) == (line.offer.id, line.offer.insurer.name) and @view.value.shows(line)
}

spec fn show_all(offers: [OfferReply], lines: [Line], tower: Tower) -> Bool {
  offers.size == lines.size and every i, line in lines {
    offers[i].shows(line) and reasons.explains(offers[i].view.value.reason, line, tower)
  }
}

pub fn OfferReply.new(line: Line, layers: [Figures]) -> OfferReply {
  claim result.shows(line) and result.view.value.reason == reasons.of(line, layers)

  Offer { id, insurer, .. } = line.offer
  OfferReply { id, insurer: insurer.name, view: Flat(OfferView(line, layers)) }
}

pub data LayerReply {
  from: Amount,
  to: Amount,
  price: Price?,
  offered: Percent,
  placed: Share,
  offers: List<OfferReply>,
}

pub LayerReply is Json { writes_null = true }

fn LayerReply.new(layer: Layer) -> LayerReply {
  LayerReply {
    from: layer.band.from,
    to: layer.band.to,
    price: layer.price,
    offered: layer.offered(),
    placed: shares.placed(layer),
    offers: shares.lines(layer).map(line => OfferReply(line, [layer.figures()])),
  }
}

pub data TowerReply is Json { layers: List<LayerReply>, unconfirmed: List<OfferReply> }

fn reply_for(tower: Tower) -> TowerReply {
  figures = tower.figures()
  TowerReply {
    layers: tower.layers.map(layer => LayerReply(layer)),
    unconfirmed: shares.unconfirmed_lines(tower).map(line => OfferReply(line, figures)),
  }
}

pub fn layers_for(state: State, caller: SignedIn<Text>, id: Str) -> TowerReply {
  // Brokers, and nobody else, are sent every saved layer and offer, with its status and its share.
  claim succeeds == state.is_broker(caller.id, id)
  claim if succeeds {
    state.tower(id) is some(saved)
      and show_all(result.unconfirmed, shares.unconfirmed_lines(saved), saved)
      and result.layers.size == saved.layers.size
      and every i, layer in saved.layers {
        (result.layers[i].from, result.layers[i].to) == (layer.band.from, layer.band.to)
          and result.layers[i].price == layer.price
          and result.layers[i].offered == layer.offers.sum(offer => offer.offered)
          and result.layers[i].placed == min(layer.offers.sum(offer => offer.offered), 100)
          and show_all(result.layers[i].offers, shares.lines(layer), saved)
      }
  }

  reply_for(access.tower(state, access.viewer_for(state, caller, id)))
}

// Edits the layers, and replies with all of them. They're read afterward, since a write's own reply
// is stored for a day under its idempotency key.
pub fn write_and_show(
  caller: SignedIn<Text>,
  request: Request,
  id: Str,
  change: saved_state.Edit<State, Response>,
) -> Response {
  match access.write(request, caller, id, :edit_placement, change) {
    :saved(_) => http.json_of(200, layers_for(database.state(), caller, id))
    :refused(reply) => reply
  }
}
