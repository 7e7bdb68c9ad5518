// The routes that report on a chart to its lead.
import json { Json }
import server/http { Request, SignedIn }
import server/verbs { Verbs }
import ./access
import ./gaps { Gap }
import ./settlement { Settlement }
import ./state { State, database }
import ./tower { Tower }
import ./units { Amount }

pub fn add_routes(edit router: http.Router<Text>) {
  router.read("GET /charts/:id/gaps", show_gaps)
  router.read("GET /charts/:id/loss", show_loss)
}

fn tower_to_report(state: State, caller: SignedIn<Text>, id: Str) -> Tower {
  viewer = access.viewer_for(state, caller, id)
  viewer.permit(:see_reports)
  access.tower(state, viewer)
}

// Everything above `top` is uncovered too.
data GapsReply is Json { gaps: List<Gap>, top: Amount }

fn show_gaps(caller: SignedIn<Text>, request: Request, id: Str) -> GapsReply {
  database.read(request, state => {
    tower = tower_to_report(state, caller, id)
    GapsReply { gaps: gaps.gaps(tower), top: tower.top() }
  })
}

data SampleLoss is http.Query { amount: Amount }

fn show_loss(caller: SignedIn<Text>, request: Request, id: Str, sample: SampleLoss) -> Settlement {
  database.read(
    request,
    state => settlement.settle(tower_to_report(state, caller, id), sample.amount),
  )
}
