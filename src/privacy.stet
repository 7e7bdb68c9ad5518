// Proves that an insurer learns only its own part of a chart, and a stranger nothing. Nothing calls
// this code. It covers the functions that it lists, so add each new route's here, and have the
// route's handler only pass its inputs on.
import error
import server/http { SignedIn }
import server/saved_state { Tx }
import ./access { Action }
import ./boundaries { Edit }
import ./broker_view
import ./chart_routes { Correction, Wanted }
import ./layer_routes
import ./offer_routes { NewOffer }
import ./participation
import ./people_routes { NewPerson }
import ./price_routes
import ./report_routes
import ./state { State }
import ./tower { Pricing }
import ./units { Amount }

type Outcome<T, E> = replied(T) | refused(E)

// A refusal can give a secret away too, so it's compared as a reply is.
fn outcome<T, E>(reply: fn() -> T fails E) -> Outcome<T, E> {
  :replied(reply() catch refusal { return :refused(refusal) })
}

fn reads_alike<T, E>(a: State, b: State, reply: fn(State) -> T fails E) -> ProofOnly<Bool> {
  (first, second) = (outcome(() => reply(a)), outcome(() => reply(b)))
  proof_only(identical(first, second))
}

// Whether two states agree on all that an insurer or a stranger may know of a chart. They may
// differ in anything else, such as who is on it beside its lead and, for a stranger, whether it
// exists.
spec fn look_alike(a: State, b: State, member: Str, id: Str) -> Bool {
  match (a.seat(member, id)?.role, b.seat(member, id)?.role) {
    (none, none) => true
    (some(:insurer), some(:insurer)) => a.chart(id)?.name == b.chart(id)?.name
      and a.chart(id)?.currency == b.chart(id)?.currency
      and have_same_lead(a, b, id)
      and a.tower(id) is some(first)
      and b.tower(id) is some(second)
      and participation.is_same_part(first, second, member)
    else => false
  }
}

spec fn have_same_lead(a: State, b: State, id: Str) -> Bool {
  every member: Text {
    if a.seat(member, id)?.role == :lead { a.seat(member, id) == b.seat(member, id) }
  }
}

// In two such states, each GET of that chart gives the caller the same reply or the same refusal.
pub fn no_read_tells(
  a: State,
  b: State,
  caller: SignedIn<Text>,
  id: Str,
  loss: Amount,
) -> ProofOnly<Bool> fails nothing {
  claim result

  chart = reads_alike(a, b, state => chart_routes.chart_for(state, caller, id))
  seats = reads_alike(a, b, state => people_routes.people_for(state, caller, id))
  tower = reads_alike(a, b, state => broker_view.layers_for(state, caller, id))
  gaps = reads_alike(a, b, state => report_routes.gaps_for(state, caller, id))
  payments = reads_alike(a, b, state => report_routes.loss_for(state, caller, id, loss))
  premiums = reads_alike(a, b, state => report_routes.premiums_for(state, caller, id))
  part = reads_alike(a, b, state => report_routes.participation_for(state, caller, id))
  prove if look_alike(a, b, caller.id, id) { part } by {
    if a.seat(caller.id, id) is not none
        and a.tower(id) is some(first)
        and b.tower(id) is some(second) {
      participation.shows_nothing_else(first, second, caller.id)
    }
  }

  proof_only(
    not look_alike(a, b, caller.id, id)
      or (chart and seats and tower and gaps and payments and premiums and part)
  )
}

pub type Write =
  | correct_chart(Correction)
  | delete_chart
  | add_person(NewPerson)
  | remove_person(name: Text)
  | redraw(Edit)
  | reprice(Pricing)
  | record(offer_id: Text, new: NewOffer)
  | withdraw(offer_id: Text)

fn reply_to(edit state: State, tx: Tx, id: Str, write: Write) -> http.Response {
  match write {
    :correct_chart(new) => chart_routes.correct_in(edit state, tx, id, new)
    :delete_chart => chart_routes.delete_in(edit state, tx, id)
    :add_person(new) => people_routes.add_in(edit state, tx, id, new)
    :remove_person(name) => people_routes.remove_in(edit state, tx, id, name)
    :redraw(change) => layer_routes.redraw_in(edit state, tx, id, change)
    :reprice(pricing) => price_routes.reprice_in(edit state, tx, id, pricing)
    :record(offer_id, new) => offer_routes.record_in(edit state, tx, id, offer_id, new)
    :withdraw(offer_id) => offer_routes.withdraw_in(edit state, tx, id, offer_id)
  }
}

// Whatever is on the chart, a stranger's write gets one fixed refusal, and an insurer's another.
pub fn no_write_tells(edit state: State, tx: Tx, id: Str, write: Write) -> ProofOnly<Bool>
    fails nothing {
  claim result

  expected = match state.seat(tx.user_id, id)?.role {
    none => error.not_found()
    some(:insurer) => access.not_allowed()
    else => return proof_only(true)
  }

  _ = reply_to(edit state, tx, id, write) catch refusal {
    return proof_only(identical(refusal, expected))
  }

  proof_only(false)
}

// The check that comes before a write tells them nothing either.
pub fn no_admission_tells(
  a: State,
  b: State,
  caller: SignedIn<Text>,
  id: Str,
  action: Action,
) -> ProofOnly<Bool> fails nothing {
  claim result

  is_alike = reads_alike(a, b, state => access.admit(state, caller, id, action))
  proof_only(is_alike or not look_alike(a, b, caller.id, id))
}

// Nobody's list of charts depends on any chart's layers or offers.
pub fn no_list_tells(a: State, b: State, caller: SignedIn<Text>, wanted: Wanted) -> ProofOnly<Bool>
    fails nothing {
  claim result

  is_alike = reads_alike(a, b, state => chart_routes.charts_for(state, caller, wanted))
  proof_only(is_alike or not identical(b, State { ..a, towers: b.towers }))
}
