// The terms that an offer is made on: a band, a price and a currency. Each layer has its own band
// and price, and they all have the chart's currency.
import error
import ./units { Band, Currency, Price }

// The numbers in a layer's terms. They stay the same if the chart's currency changes.
pub data Figures { band: Band, price: Price? }

// What an insurer is shown of a layer, and agrees to by making an offer. `currency` is none if the
// offer named none.
pub data Terms { figures: Figures, currency: Currency? }

// Whether a layer with these figures, on a chart in this currency, has all three terms.
pub fn Terms.are_met_by(self, layer: Figures, chart_currency: ChartCurrency) -> Bool {
  @figures == layer and chart_currency.conflict_with(@currency) is none
}

// `has_changed` stays true if the currency is changed back.
pub data ChartCurrency { code: Currency, has_changed: Bool = false }

// Whether a request that names this currency, or none, is surely in the chart's.
pub spec fn ChartCurrency.is_meant_by(self, named: Currency?) -> Bool {
  named == @code or (named is none and not @has_changed)
}

// Once a chart has had two currencies, a request that names none could be in either.
pub spec fn ChartCurrency.is_left_in_doubt_by(self, named: Currency?) -> Bool {
  named is none and @has_changed
}

pub type CurrencyConflict = currency_needed | currency_changed

// Why an offer's or a pricing's amounts can't be taken to be in the chart's currency, or none if
// they can. No other code judges the currency that a request names.
pub fn ChartCurrency.conflict_with(self, named: Currency?) -> CurrencyConflict? {
  claim (result is none) == @is_meant_by(named)
  claim (result == :currency_needed) == @is_left_in_doubt_by(named)

  match named {
    none if @has_changed => :currency_needed
    some(code) if code != @code => :currency_changed
    else => none
  }
}

pub fn CurrencyConflict.refusal(self) -> error.Error {
  match self {
    :currency_needed => error.conflict(
      "This chart's currency has changed. Give the `currency` that these amounts are in.",
      code: "currency_needed",
    )
    :currency_changed => error.conflict(
      "That isn't the chart's currency now. Read the chart again.",
      code: "currency_changed",
    )
  }
}
