// The routes that report on a chart to its lead.
import json { Json }
import server/http { Request, SignedIn }
import server/verbs { Verbs }
import ./access
import ./gaps { Gap }
import ./state { database }
import ./units { Amount }

pub fn add_routes(edit router: http.Router<Text>) { router.read("GET /charts/:id/gaps", show_gaps) }

// Everything above `top` is uncovered too.
data GapsReply is Json { gaps: List<Gap>, top: Amount }

fn show_gaps(caller: SignedIn<Text>, request: Request, id: Str) -> GapsReply {
  database.read(request, state => {
    viewer = access.viewer_for(state, caller, id)
    viewer.permit(:see_reports)
    tower = access.tower(state, viewer)
    GapsReply { gaps: gaps.gaps(tower), top: tower.top() }
  })
}
