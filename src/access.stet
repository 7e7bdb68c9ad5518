// Who may do what. Handlers look inside rows only through these functions, and don't test the
// caller themselves.
import error
import server/http
import server/private_rows { Private, Reader }
import server/saved_state { Tx }
import ./participation { Participation }
import ./repeats { Outcome }
import ./state { Chart, Role, Seat, State, database }
import ./tower { Tower }

pub type Action = see_chart | see_own_part | see_placement | edit_placement | see_reports | manage

table may(role: Role, action: Action) -> Bool {
  _                | :see_chart                        => true
  :insurer         | :see_own_part                     => true
  :lead or :broker | :see_placement or :edit_placement => true
  :lead            | :see_reports or :manage           => true
  _                | _                                 => false
}

// A member who has a seat on one chart. The reader is private, so that handlers can't use it.
pub check Viewer { reader: Reader, member: Text, pub role: Role }

fn viewer_of(state: State, member: Str, chart: Str) -> Viewer {
  claim succeeds == (state.seat(member, chart) is not none)
  claim if succeeds {
    result.reader.owner == chart
      and result.member == member
      and state.seat(member, chart)?.role == result.role
  }

  // A stranger gets 404, as if the chart didn't exist.
  seat = error.found(state.seat(member, chart))
  Viewer { reader: private_rows.read_as(chart), member, role: seat.role }
}

pub fn viewer_for(state: State, caller: http.SignedIn<Text>, chart: Str) -> Viewer {
  viewer_of(state, caller.id, chart)
}

// Use this inside a change, where `tx` says who it's for.
pub fn writer_for(state: State, tx: Tx, chart: Str) -> Viewer {
  viewer_of(state, tx.user_id, chart)
}

// Makes a change to a chart. A repeat of the request gets the stored reply and skips `change`, so
// the caller's role is checked here first. `change` has to check it too, as it runs later.
pub fn write(
  request: http.Request,
  caller: http.SignedIn<Text>,
  chart: Str,
  action: Action,
  change: saved_state.Edit<State, http.Response>,
) -> Outcome {
  admit(database.state(), caller, chart, action)
  repeats.write(request, caller, change)
}

pub fn admit(state: State, caller: http.SignedIn<Text>, chart: Str, action: Action) {
  viewer_for(state, caller, chart).permit(action)
}

pub fn Viewer.permit(self, action: Action) {
  if not may(@role, action) { fail not_allowed() }
}

pub fn not_allowed() -> error.Error {
  error.forbidden("Your role on this chart doesn't allow that.", code: "not_allowed")
}

fn Viewer.chart_id(self) -> Str { @reader.owner }

fn Viewer.open<T: Copy + Owned>(self, row: Private<T>?) -> T {
  stored = row else panic("a chart that has a seat has all of its rows")
  stored.read(@reader) else panic("a row belongs to the chart in its key")
}

pub fn chart(state: State, viewer: Viewer) -> Chart {
  viewer.permit(:see_chart)
  viewer.open(state.charts.get(viewer.chart_id()))
}

// The lead is the only other person whom an insurer may know of.
pub fn lead_name(state: State, viewer: Viewer) -> Text {
  claim succeeds and state.is_led_by(result, viewer.chart_id())

  viewer.permit(:see_chart)
  (_, stored) =
    state.seats.find(it => it.led_chart, viewer.chart_id()) else panic("a chart keeps its lead")
  viewer.open(stored).name
}

pub fn seats(state: State, viewer: Viewer) -> List<Seat> {
  viewer.permit(:see_placement)
  state.seats.all().under(viewer.chart_id()).values().map(stored => viewer.open(stored))
}

// Another member's seat on the viewer's chart, if they have one.
pub fn seat(state: State, viewer: Viewer, member: Str) -> Seat? {
  viewer.permit(:see_placement)
  viewer.open(try state.seats.get((viewer.chart_id(), member)))
}

// Every layer, with every insurer's offers.
pub fn tower(state: State, viewer: Viewer) -> Tower {
  claim succeeds == (viewer.role is not :insurer)
  claim if succeeds { state.tower(viewer.chart_id()) == result }

  viewer.permit(:see_placement)
  viewer.open(state.towers.get(viewer.chart_id()))
}

pub fn save_tower(edit state: State, viewer: Viewer, take edited: Tower) {
  claim succeeds == (viewer.role is not :insurer)
  claim if succeeds {
    state.tower(viewer.chart_id()) == edited
      and state.towers.differs_only_at(old state.towers, viewer.chart_id())
  }

  viewer.permit(:edit_placement)
  state.towers.put(viewer.chart_id(), Private(viewer.chart_id(), edited))
}

// An insurer's only way to look inside the tower.
pub fn own_part(state: State, viewer: Viewer) -> Participation {
  claim if succeeds {
    every line in result.lines { line.offer.insurer.id == viewer.member }
  }

  claim succeeds == (viewer.role is :insurer)
  claim if succeeds {
    state.tower(viewer.chart_id()) is some(saved)
      and result == participation.of(saved, viewer.member)
  }

  viewer.permit(:see_own_part)
  participation.of(viewer.open(state.towers.get(viewer.chart_id())), viewer.member)
}
