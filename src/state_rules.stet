// The rules that `State.rules` applies to every change, by subject. `tx.skips_proof` is only true
// in the tests that break a rule on purpose.
part of state

// Who may change what.
fn keep_to_roles(before: State, after: State, edit tx: Tx) {
  // A new table won't compile until it's listed here.
  State { charts, towers, seats } = after

  by_lead = charts.all_changes(before.charts, (id, _, _) => before.may_manage(tx.user_id, id))
    and seats.all_changes(before.seats, ((id, _), _, _) => before.may_manage(tx.user_id, id))
  kept_by_lead = tx.keeps_rule("only its lead can change a chart's name or people", by_lead)
  proved require kept_by_lead

  by_broker = towers.all_changes(before.towers, (id, _, _) => before.may_edit(tx.user_id, id))
  kept_by_broker =
    tx.keeps_rule("only its brokers can change a chart's layers and offers", by_broker)
  proved require kept_by_broker
}

// Anyone may create a chart that doesn't exist yet.
fn State.may_manage(self, member: Str, chart: Str) -> Bool {
  not @charts.has(chart) or @is_lead(member, chart)
}

fn State.may_edit(self, member: Str, chart: Str) -> Bool {
  @may_manage(member, chart) or @seat(member, chart)?.role == :broker
}

fn State.is_lead(self, member: Str, chart: Str) -> Bool { @seat(member, chart)?.role == :lead }

// Each row belongs to one chart, and goes when that does.
fn keep_rows_with_their_chart(before: State, after: State, edit tx: Tx) {
  State { charts, towers, seats } = after

  true_owners = charts.all_changes(before.charts, (id, _, row) => is_owned_by(row, id))
    and towers.all_changes(before.towers, (id, _, row) => is_owned_by(row, id))
    and seats.all_changes(before.seats, ((id, _), _, row) => is_owned_by(row, id))
  kept_true_owners = tx.keeps_rule("a row belongs to the chart in its key", true_owners)
  proved require kept_true_owners

  nothing_left = charts.all_changes(before.charts, (id, _, row) => {
    row is not none or (seats.count_under(id) == 0 and not towers.has(id))
  })

  kept_nothing_left = tx.keeps_rule("a deleted chart leaves nothing behind", nothing_left)
  proved require kept_nothing_left
}

fn is_owned_by<T>(row: Private<T>?, chart: Str) -> Bool {
  if row is some(stored) { stored.owner == chart } else { true }
}

// A chart has exactly one lead, its creator, for as long as it exists.
fn keep_one_lead(before: State, after: State, edit tx: Tx) {
  State { charts, seats, .. } = after

  led_by_creator = charts.all_changes(before.charts, (id, was, _) => {
    was is not none or after.is_lead(tx.user_id, id)
  })

  kept_led_by_creator = tx.keeps_rule("a new chart is led by its creator", led_by_creator)
  proved require kept_led_by_creator

  // A lead's seat comes and goes with its chart, and is never edited.
  one_lead = seats.all_changes(before.seats, ((id, member), _, _) => {
    if after.is_lead(member, id) {
      member == tx.user_id and charts.has(id) and not before.charts.has(id)
    } else {
      not (before.is_lead(member, id) and charts.has(id))
    }
  })

  kept_one_lead = tx.keeps_rule("a chart keeps its one lead", one_lead)
  proved require kept_one_lead

  // Those two only look at the rows that changed. This proves that that's enough.
  if not tx.skips_proof {
    proved require every id: Text {
      if before.has_one_lead(id) { after.keeps_lead_of(before, id, tx.user_id) }
    }
  }
}

// Whether the chart has exactly one lead if it exists, and otherwise none.
spec fn State.has_one_lead(self, chart: Str) -> Bool {
  is_led = any member: Text { @seat(member, chart)?.role == :lead }
  is_led == @charts.has(chart) and every one: Text, other: Text {
    if @seat(one, chart)?.role == :lead and @seat(other, chart)?.role == :lead { one == other }
  }
}

// Whether the chart is led by whoever led it in `was`, or if it's new by `creator`.
spec fn State.keeps_lead_of(self, was: State, chart: Str, creator: Str) -> Bool {
  every member: Text {
    should_lead = if was.charts.has(chart) {
      was.seat(member, chart)?.role == :lead
    } else {
      member == creator
    }

    (@seat(member, chart)?.role == :lead) == (@charts.has(chart) and should_lead)
  }
}

// It's so on a new server, and every change keeps it so.
pub proof fn always_one_lead(before: State, after: State, chart: Str, creator: Text) {
  claim State {}.has_one_lead(chart)
  claim if before.has_one_lead(chart) and after.keeps_lead_of(before, chart, creator) {
    after.has_one_lead(chart)
  }

  // A new chart's lead is its creator.
  prove if after.keeps_lead_of(before, chart, creator) and not before.charts.has(chart) {
    (after.seat(creator, chart)?.role == :lead) == after.charts.has(chart)
  }
}

// Whether no offer has been lost by accident, or carried over to new terms. A new currency
// unconfirms them all, and any other change has to be one that a Tower allows.
spec fn State.keeps_offers_since(self, was: State, id: Str) -> Bool {
  earlier = was.tower(id) else return true
  if not @charts.has(id) { return true }
  tower = @tower(id) else return false
  if @chart(id)?.currency == was.chart(id)?.currency {
    tower.may_follow(earlier)
  } else {
    tower.unconfirms_all_of(earlier)
  }
}

// Whether the chart is marked just if its currency has ever changed, and if so has gained no offer
// that names none.
spec fn State.minds_currency_since(self, was: State, id: Str) -> Bool {
  (some(earlier), some(chart)) = (was.chart(id), @chart(id)) else return true
  (some(earlier_tower), some(tower)) = (was.tower(id), @tower(id)) else return true
  has_changed = earlier.has_changed_currency or chart.currency != earlier.currency
  chart.has_changed_currency == has_changed and every offer: Offer {
    if has_changed and offer.currency is none and tower.holds(offer) { earlier_tower.holds(offer) }
  }
}

// Whether each confirmed offer named the chart's currency, or named none and the chart has had no
// other. That's so of a chart that was saved before offers could name one.
spec fn State.has_cover_in_own_currency(self, id: Str) -> Bool {
  chart = @chart(id) else return true
  tower = @tower(id) else return true
  every offer: Offer {
    if tower.is_confirmed(offer) {
      offer.currency == chart.currency
        or (offer.currency is none and not chart.has_changed_currency)
    }
  }
}

fn check_limits(before: State, after: State, edit tx: Tx) {
  seats = after.seats
  tx.guard_rule(
    "a member leads at most 1,000 charts",
    seats.count_by(it => it.lead, tx.user_id) <= 1_000,
    message: "You lead too many charts.",
  )

  // This has no `message`, since `repeats.write` couldn't store that 409. The route refuses first.
  tx.guard_rule(
    "a chart has at most 500 people",
    seats.all_changes(before.seats, ((id, _), _, _) => seats.count_under(id) <= max_people),
  )
}
