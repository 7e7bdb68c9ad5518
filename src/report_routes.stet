// The routes that report on a chart to its lead, and to each insurer.
import format { Flat }
import json { Json }
import server/http { Request, SignedIn }
import server/verbs { Verbs }
import ./access
import ./gaps { Gap }
import ./offer_view { OfferView }
import ./participation { Participation }
import ./premiums { Premiums }
import ./reasons
import ./settlement { Settlement }
import ./shares { Line }
import ./state { State, database }
import ./terms { Figures }
import ./tower { Tower }
import ./units { Amount, Price }

pub fn add_routes(edit router: http.Router<Text>) {
  router.read("GET /charts/:id/gaps", show_gaps)
  router.read("GET /charts/:id/loss", show_loss)
  router.read("GET /charts/:id/premiums", show_premiums)
  router.read("GET /charts/:id/participation", show_participation)
}

fn tower_to_report(state: State, caller: SignedIn<Text>, id: Str) -> Tower {
  viewer = access.viewer_for(state, caller, id)
  viewer.permit(:see_reports)
  access.tower(state, viewer)
}

// Everything above `top` is uncovered too.
pub data GapsReply is Json { gaps: List<Gap>, top: Amount }

fn show_gaps(caller: SignedIn<Text>, request: Request, id: Str) -> GapsReply {
  database.read(request, state => gaps_for(state, caller, id))
}

pub fn gaps_for(state: State, caller: SignedIn<Text>, id: Str) -> GapsReply {
  // The lead, and nobody else, is sent the gaps in the saved chart.
  claim succeeds == (state.seat(caller.id, id)?.role == :lead)
  claim if succeeds {
    state.tower(id) is some(saved)
      and result.gaps == gaps.gaps(saved)
      and saved.ladder().last() == result.top
  }

  tower = tower_to_report(state, caller, id)
  GapsReply { gaps: gaps.gaps(tower), top: tower.top() }
}

data SampleLoss is http.Query { amount: Amount }

fn show_loss(caller: SignedIn<Text>, request: Request, id: Str, sample: SampleLoss) -> Settlement {
  database.read(request, state => loss_for(state, caller, id, sample.amount))
}

pub fn loss_for(state: State, caller: SignedIn<Text>, id: Str, loss: Amount) -> Settlement {
  // The lead, and nobody else, is sent that loss as the saved chart would settle it.
  claim succeeds == (state.seat(caller.id, id)?.role == :lead)
  claim if succeeds {
    state.tower(id) is some(saved) and identical(result, settlement.settle(saved, loss))
  }

  settlement.settle(tower_to_report(state, caller, id), loss)
}

fn show_premiums(caller: SignedIn<Text>, request: Request, id: Str) -> Premiums {
  database.read(request, state => premiums_for(state, caller, id))
}

pub fn premiums_for(state: State, caller: SignedIn<Text>, id: Str) -> Premiums {
  // The lead, and nobody else, is sent the saved chart's premiums.
  claim succeeds == (state.seat(caller.id, id)?.role == :lead)
  claim if succeeds {
    state.tower(id) is some(saved) and identical(result, premiums.of(saved))
  }

  premiums.of(tower_to_report(state, caller, id))
}

// `max_payment` is what the insurer pays if a loss takes the whole layer.
pub data OwnOffer is Json { view: Flat<OfferView>, max_payment: Amount }

spec fn OwnOffer.shows(self, line: Line) -> Bool {
  band = line.offer.band
  @view.value.shows(line)
    and @max_payment.units == (band.to.units - band.from.units) * line.share.units / 1_000_000
}

fn OwnOffer.new(line: Line, layers: [Figures]) -> OwnOffer {
  band = line.offer.band
  max_payment = units.part_of(band.to - band.from, line.share)
  OwnOffer { view: Flat(OfferView(line, layers)), max_payment }
}

pub data OwnLayer { from: Amount, to: Amount, price: Price? }
pub OwnLayer is Json { writes_null = true }

fn OwnLayer.new(figures: Figures) -> OwnLayer {
  OwnLayer { from: figures.band.from, to: figures.band.to, price: figures.price }
}

pub data ParticipationReply is Json { offers: List<OwnOffer>, layers: List<OwnLayer> }

fn ParticipationReply.new(part: Participation) -> ParticipationReply {
  claim result.layers.size == part.layers.size and result.offers.size == part.lines.size
  claim every i, line in part.lines {
    result.offers[i].shows(line)
      and result.offers[i].view.value.reason == reasons.of(line, part.layers)
  }

  claim every i, figures in part.layers {
    result.layers[i]
      == OwnLayer { from: figures.band.from, to: figures.band.to, price: figures.price }
  }

  ParticipationReply {
    offers: part.lines.map(line => OwnOffer(line, part.layers)),
    layers: part.layers.map(figures => OwnLayer(figures)),
  }
}

fn show_participation(caller: SignedIn<Text>, request: Request, id: Str) -> ParticipationReply {
  database.read(request, state => participation_for(state, caller, id))
}

pub fn participation_for(state: State, caller: SignedIn<Text>, id: Str) -> ParticipationReply {
  // Every insurer on the chart is sent the whole of its own part.
  claim succeeds == (state.seat(caller.id, id)?.role == :insurer)
  claim if succeeds {
    state.tower(id) is some(saved)
      and result == ParticipationReply(participation.of(saved, caller.id))
  }

  // Its reasons are those of the whole chart, though they're worked out from its own part.
  claim if succeeds {
    state.tower(id) is some(saved) and every i, line in participation.of(saved, caller.id).lines {
      reasons.explains(result.offers[i].view.value.reason, line, saved)
    }
  }

  ParticipationReply(access.own_part(state, access.viewer_for(state, caller, id)))
}
