// The stored data. The rules that every change to it follows are in state_rules.stet.
part state_rules

import error
import server/private_rows { Private }
import server/saved_state { Tx }
import server/store
import ./offer { Offer }
import ./terms { ChartCurrency }
import ./tower { Tower }
import ./units { Currency }

pub type ChartName = Text where 1 <= it.char_count() <= 200

// What a chart is about, which everyone on it may see. `has_changed_currency` stays true if the
// currency is changed back.
pub data Chart { name: ChartName, currency: Currency, has_changed_currency: Bool = false }

pub fn Chart.chart_currency(self) -> ChartCurrency {
  ChartCurrency { code: @currency, has_changed: @has_changed_currency }
}

pub type Role = lead | broker | insurer

// A member's place on a chart. `name` is their account's, which never changes.
pub data Seat { name: Text, role: Role }

pub const max_people = 500

// A lead's seat is found by its member in `lead`, and by its chart in `led_chart`.
pub data SeatIndexes {
  member: store.Index<Text>,
  lead: store.Index<Text>,
  led_chart: store.Index<Text>,
}

pub SeatIndexes is store.Indexes<(Text, Text), Private<Seat>> {
  fn add_keys(edit self, key: (Text, Text), stored: Private<Seat>) {
    @member.add(key.1)
    if stored.read_for_index(@lead).role is :lead {
      @lead.add(key.1)
      @led_chart.add_unique(key.0)
    }
  }
}

// The owner of each `Private` row is its chart's id. Handlers look inside them through access.stet.
pub type State {
  pub charts: store.Table<Text, Private<Chart>> = store.Table(),
  pub towers: store.Table<Text, Private<Tower>> = store.Table(),  // by chart

  // By chart and member.
  pub seats: store.Table<(Text, Text), Private<Seat>, store.InMemory, SeatIndexes> = store.Table(),
}

pub State is store.Tables

pub const database = saved_state.Database<State>.new()

pub State is saved_state.Stored {
  keeps_members = true

  // This runs after every change, whichever route made it. If a rule is broken, nothing is saved.
  fn rules(before: State, after: State, edit tx: Tx) {
    // These are proved of every route, and are also checked on every change.
    keep_to_roles(before, after, edit tx)
    keep_rows_with_their_chart(before, after, edit tx)
    keep_one_lead(before, after, edit tx)

    // These are only proved, since checking them would compare every offer with every other. Keep
    // a `proved require` here, or those in the calls above won't be passed on to the routes.
    if not tx.skips_proof {
      proved require every id: Text { after.keeps_offers_since(before, id) }
      proved require every id: Text { after.minds_currency_since(before, id) }
      proved require every id: Text {
        if before.has_cover_in_own_currency(id) { after.has_cover_in_own_currency(id) }
      }
    }

    // These are only checked.
    check_limits(before, after, edit tx)
  }
}

// Returns none if the member isn't on this chart.
pub fn State.seat(self, member: Str, chart: Str) -> Seat? {
  // The routes and the rules both rely on this, so it's tied to the table here.
  claim if @seats.row((chart, member)) is some(stored) {
    result == stored.read(private_rows.read_as(chart))
  } else {
    result is none
  }

  stored = try @seats.get((chart, member))
  stored.read(private_rows.read_as(chart))
}

// The name and currency that are saved for a chart. Only claims can call this.
pub spec fn State.chart(self, chart: Str) -> Chart? {
  stored = try @charts.row(chart)
  stored.read(private_rows.read_as(chart))
}

// The currency that's saved for a chart. Claims use this, so as to share no code with the routes.
pub spec fn State.currency(self, id: Str) -> ChartCurrency? {
  chart = try @chart(id)
  ChartCurrency { code: chart.currency, has_changed: chart.has_changed_currency }
}

// The layers and offers that are saved for a chart. Only claims can call this.
pub spec fn State.tower(self, chart: Str) -> Tower? {
  stored = try @towers.row(chart)
  stored.read(private_rows.read_as(chart))
}

pub spec fn State.is_broker(self, member: Str, chart: Str) -> Bool {
  @seat(member, chart) is some(seat) and seat.role is :lead | :broker
}

// A broker's refusal is a conflict. A 404 would say that what they meant to change has gone, when
// another broker may only have replaced it.
pub spec fn State.may_refuse(self, member: Str, chart: Str, refusal: error.Error) -> Bool {
  (refusal.status == 409) == @is_broker(member, chart)
}

// Whether the chart has a lead, and no lead by any other name.
pub spec fn State.is_led_by(self, name: Str, chart: Str) -> Bool {
  any member: Text { @seat(member, chart)?.role == :lead } and every member: Text {
    if @seat(member, chart) is some(seat) and seat.role is :lead { seat.name == name }
  }
}

// Whether nothing but this chart's layers and offers has changed since `was`.
pub spec fn State.differs_only_in_tower(self, was: State, chart: Str) -> Bool {
  identical(self, State { ..was, towers: @towers }) and @towers.differs_only_at(was.towers, chart)
}
