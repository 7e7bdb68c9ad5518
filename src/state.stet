// The stored data, and the rules that every change to it follows.
import error
import server/private_rows { Private }
import server/saved_state { Tx }
import server/store
import ./offer { Offer }
import ./terms { ChartCurrency }
import ./tower { Tower }
import ./units { Currency }

pub type ChartName = Text where 1 <= it.char_count() <= 200

// What a chart is about, which everyone on it may see. `has_changed_currency` stays true if the
// currency is changed back.
pub data Chart { name: ChartName, currency: Currency, has_changed_currency: Bool = false }

pub fn Chart.chart_currency(self) -> ChartCurrency {
  ChartCurrency { code: @currency, has_changed: @has_changed_currency }
}

pub type Role = lead | broker | insurer

// A member's place on a chart. `name` is their account's, which never changes.
pub data Seat { name: Text, role: Role }

pub const max_people = 500

// A lead's seat is found by its member in `lead`, and by its chart in `led_chart`.
pub data SeatIndexes {
  member: store.Index<Text>,
  lead: store.Index<Text>,
  led_chart: store.Index<Text>,
}

pub SeatIndexes is store.Indexes<(Text, Text), Private<Seat>> {
  fn add_keys(edit self, key: (Text, Text), stored: Private<Seat>) {
    @member.add(key.1)
    if stored.read_for_index(@lead).role is :lead {
      @lead.add(key.1)
      @led_chart.add_unique(key.0)
    }
  }
}

// The owner of each `Private` row is its chart's id. Handlers look inside them through access.stet.
pub type State {
  pub charts: store.Table<Text, Private<Chart>> = store.Table(),
  pub towers: store.Table<Text, Private<Tower>> = store.Table(),  // by chart

  // By chart and member.
  pub seats: store.Table<(Text, Text), Private<Seat>, store.InMemory, SeatIndexes> = store.Table(),
}

pub State is store.Tables

pub const database = saved_state.Database<State>.new()

pub State is saved_state.Stored {
  keeps_members = true

  // This runs after every change, whichever route made it. If a rule is broken, nothing is saved.
  fn rules(before: State, after: State, edit tx: Tx) {
    // A new table won't compile until it's listed here.
    State { charts, towers, seats } = after

    // Whoever creates a chart leads it.
    by_lead = charts.all_changes(before.charts, (id, _, _) => { before.may_manage(tx.user_id, id) })
      and seats.all_changes(before.seats, ((id, _), _, _) => before.may_manage(tx.user_id, id))
    kept_by_lead = tx.keeps_rule("only its lead can change a chart's name or people", by_lead)
    proved require kept_by_lead

    by_broker = towers.all_changes(before.towers, (id, _, _) => before.may_edit(tx.user_id, id))
    kept_by_broker =
      tx.keeps_rule("only its brokers can change a chart's layers and offers", by_broker)
    proved require kept_by_broker

    true_owners = charts.all_changes(before.charts, (id, _, row) => is_owned_by(row, id))
      and towers.all_changes(before.towers, (id, _, row) => is_owned_by(row, id))
      and seats.all_changes(before.seats, ((id, _), _, row) => is_owned_by(row, id))
    kept_true_owners = tx.keeps_rule("a row belongs to the chart in its key", true_owners)
    proved require kept_true_owners

    nothing_left = charts.all_changes(before.charts, (id, _, row) => {
      row is not none or (seats.count_under(id) == 0 and not towers.has(id))
    })

    kept_nothing_left = tx.keeps_rule("a deleted chart leaves nothing behind", nothing_left)
    proved require kept_nothing_left

    led_by_creator = charts.all_changes(before.charts, (id, was, _) => {
      was is not none or after.is_lead(tx.user_id, id)
    })

    kept_led_by_creator = tx.keeps_rule("a new chart is led by its creator", led_by_creator)
    proved require kept_led_by_creator

    // A lead's seat comes and goes with its chart, and is never edited.
    one_lead = seats.all_changes(before.seats, ((id, member), _, _) => {
      if after.is_lead(member, id) {
        member == tx.user_id and charts.has(id) and not before.charts.has(id)
      } else {
        not (before.is_lead(member, id) and charts.has(id))
      }
    })

    kept_one_lead = tx.keeps_rule("a chart keeps its one lead", one_lead)
    proved require kept_one_lead

    tx.guard_rule(
      "a member leads at most 1,000 charts",
      seats.count_by(it => it.lead, tx.user_id) <= 1_000,
      message: "You lead too many charts.",
    )

    // This has no `message`, since `access.write` couldn't store that 409. The route refuses first.
    tx.guard_rule(
      "a chart has at most 500 people",
      seats.all_changes(before.seats, ((id, _), _, _) => seats.count_under(id) <= max_people),
    )

    // No route loses an offer by accident, or leaves one confirmed in another currency. This is
    // only proved, since testing it on each change would compare every offer with every other. The
    // `if` is for tests that break a rule on purpose.
    if not tx.skips_proof {
      proved require every id: Text {
        if before.tower(id) is some(was) and charts.has(id) {
          after.tower(id) is some(now)
            and if after.chart(id)?.currency == before.chart(id)?.currency {
              now.may_follow(was)
            } else {
              now.unconfirms_all_of(was)
            }
        }
      }

      // No route makes an offer cover in a currency that it may not have been made in.
      proved require every id: Text {
        if before.has_cover_in_own_currency(id) { after.has_cover_in_own_currency(id) }
      }

      // A chart remembers that its currency has changed, and then takes no offer that names none.
      proved require every id: Text { after.minds_currency_since(before, id) }

      // The rules on leads only look at the rows that changed. This says that that's enough.
      proved require every id: Text {
        if before.has_one_lead(id) { after.keeps_lead_of(before, id, tx.user_id) }
      }
    }
  }
}

fn is_owned_by<T>(row: Private<T>?, chart: Str) -> Bool {
  if row is some(stored) { stored.owner == chart } else { true }
}

fn State.may_manage(self, member: Str, chart: Str) -> Bool {
  not @charts.has(chart) or @is_lead(member, chart)
}

fn State.may_edit(self, member: Str, chart: Str) -> Bool {
  @may_manage(member, chart) or @seat(member, chart)?.role == :broker
}

fn State.is_lead(self, member: Str, chart: Str) -> Bool { @seat(member, chart)?.role == :lead }

// Returns none if the member isn't on this chart.
pub fn State.seat(self, member: Str, chart: Str) -> Seat? {
  // The routes and the rules both rely on this, so it's tied to the table here.
  claim if @seats.row((chart, member)) is some(stored) {
    result == stored.read(private_rows.read_as(chart))
  } else {
    result is none
  }

  stored = try @seats.get((chart, member))
  stored.read(private_rows.read_as(chart))
}

// The name and currency that are saved for a chart. Only claims can call this.
pub spec fn State.chart(self, chart: Str) -> Chart? {
  stored = try @charts.row(chart)
  stored.read(private_rows.read_as(chart))
}

// The currency that's saved for a chart. Claims use this, so as to share no code with the routes.
pub spec fn State.currency(self, id: Str) -> ChartCurrency? {
  chart = try @chart(id)
  ChartCurrency { code: chart.currency, has_changed: chart.has_changed_currency }
}

// The layers and offers that are saved for a chart. Only claims can call this.
pub spec fn State.tower(self, chart: Str) -> Tower? {
  stored = try @towers.row(chart)
  stored.read(private_rows.read_as(chart))
}

pub spec fn State.is_broker(self, member: Str, chart: Str) -> Bool {
  @seat(member, chart) is some(seat) and seat.role is :lead | :broker
}

// A broker's refusal is a conflict. A 404 would say that what they meant to change has gone, when
// another broker may only have replaced it.
pub spec fn State.may_refuse(self, member: Str, chart: Str, refusal: error.Error) -> Bool {
  (refusal.status == 409) == @is_broker(member, chart)
}

// Whether each confirmed offer named the chart's currency, or named none and the chart has had no
// other. That's so of a chart that was saved before offers could name one.
spec fn State.has_cover_in_own_currency(self, id: Str) -> Bool {
  chart = @chart(id) else return true
  tower = @tower(id) else return true
  every offer: Offer {
    if tower.is_confirmed(offer) {
      offer.currency == chart.currency
        or (offer.currency is none and not chart.has_changed_currency)
    }
  }
}

// Whether the chart is marked just if its currency has ever changed, and if so has gained no offer
// that names none.
spec fn State.minds_currency_since(self, was: State, id: Str) -> Bool {
  (some(earlier), some(chart)) = (was.chart(id), @chart(id)) else return true
  (some(earlier_tower), some(tower)) = (was.tower(id), @tower(id)) else return true
  has_changed = earlier.has_changed_currency or chart.currency != earlier.currency
  chart.has_changed_currency == has_changed and every offer: Offer {
    if has_changed and offer.currency is none and tower.holds(offer) { earlier_tower.holds(offer) }
  }
}

// Whether the chart has exactly one lead if it exists, and otherwise none.
spec fn State.has_one_lead(self, chart: Str) -> Bool {
  is_led = any member: Text { @seat(member, chart)?.role == :lead }
  is_led == @charts.has(chart) and every one: Text, other: Text {
    if @seat(one, chart)?.role == :lead and @seat(other, chart)?.role == :lead { one == other }
  }
}

// Whether the chart is led by whoever led it in `was`, or if it's new by `creator`.
spec fn State.keeps_lead_of(self, was: State, chart: Str, creator: Str) -> Bool {
  every member: Text {
    should_lead = if was.charts.has(chart) {
      was.seat(member, chart)?.role == :lead
    } else {
      member == creator
    }

    (@seat(member, chart)?.role == :lead) == (@charts.has(chart) and should_lead)
  }
}

// It's so on a new server, and every change keeps it so.
pub proof fn always_one_lead(before: State, after: State, chart: Str, creator: Text) {
  claim State {}.has_one_lead(chart)
  claim if before.has_one_lead(chart) and after.keeps_lead_of(before, chart, creator) {
    after.has_one_lead(chart)
  }

  // A new chart's lead is its creator.
  prove if after.keeps_lead_of(before, chart, creator) and not before.charts.has(chart) {
    (after.seat(creator, chart)?.role == :lead) == after.charts.has(chart)
  }
}

// Whether the chart has a lead, and no lead by any other name.
pub spec fn State.is_led_by(self, name: Str, chart: Str) -> Bool {
  any member: Text { @seat(member, chart)?.role == :lead } and every member: Text {
    if @seat(member, chart) is some(seat) and seat.role is :lead { seat.name == name }
  }
}

// Whether nothing but this chart's layers and offers has changed since `was`.
pub spec fn State.differs_only_in_tower(self, was: State, chart: Str) -> Bool {
  identical(self, State { ..was, towers: @towers }) and @towers.differs_only_at(was.towers, chart)
}
