// What follows from the promises of `record`, `withdraw` and `replace`, put in the words that other
// proofs need. These are steps, and promise nothing more.
part of tower

pub proof fn recording_keeps_the_rest(
  was: Tower,
  now: Tower,
  offer: Offer,
  chart_currency: ChartCurrency,
) {
  require now.adds(was, offer, chart_currency), not was.has_id(offer.id)
  claim every other: Offer { now.holds(other) == (other == offer or was.holds(other)) }
  claim now.is_confirmed(offer) == now.has_terms_of(offer, chart_currency)
  claim now.keeps_offers_of(was, none)
}

proof fn withdrawing_keeps_the_rest(was: Tower, now: Tower, id: Str) {
  require now.drops(was, id)
  claim every other: Offer { now.holds(other) == (other.id != id and was.holds(other)) }
  claim now.keeps_offers_of(was, id)
}

pub proof fn replacing_keeps_the_rest(
  was: Tower,
  now: Tower,
  id: Str,
  offer: Offer,
  chart_currency: ChartCurrency,
) {
  require now.replaces(was, id, offer, chart_currency), not was.has_id(offer.id)
  claim every other: Offer {
    now.holds(other) == (other == offer or (other.id != id and was.holds(other)))
  }

  claim now.is_confirmed(offer) == now.has_terms_of(offer, chart_currency)
  claim now.keeps_offers_of(was, id) and now.keeps_figures_of(was)

  prove every between: Tower {
    if between.drops(was, id) and now.adds(between, offer, chart_currency) {
      now.keeps_offers_of(was, id)
        and now.is_confirmed(offer) == now.has_terms_of(offer, chart_currency)
        and every other: Offer {
          now.holds(other) == (other == offer or (other.id != id and was.holds(other)))
        }
    }
  } by {
    withdrawing_keeps_the_rest(was, between, id)
    recording_keeps_the_rest(between, now, offer, chart_currency)
  }
}
