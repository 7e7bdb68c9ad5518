// Makes a write safe to repeat with its Idempotency-Key, even if it was refused with 409.
import serving
import server/http { Reply, Request, Response, SignedIn }
import server/saved_state
import ./state { State, database }

// How a write ended, and its reply. A handler can return this, or match on it to do more.
pub type Outcome = saved(Response) | refused(Response)

pub Outcome is Reply {
  fn respond(take self) -> Response {
    match take self {
      :saved(reply) | :refused(reply) => reply
    }
  }
}

// The store always keeps a success for its key, so a 409 is stored under this status, which is
// never sent. Its `keep_rejections_for` wouldn't do, as that keeps none once memory is half full.
const stored_conflict = 299

// Makes a change, or gives a repeat the first outcome. If `change` fails with 409, that's
// `:refused`, whether or not there's a key. Its other failures pass up, and aren't stored.
pub fn write(
  request: Request,
  caller: SignedIn<Text>,
  change: saved_state.Edit<State, Response>,
) -> Outcome {
  has_key = request.header("idempotency-key") is not none
  reply = database.write(request, caller, (state, tx) => {
    unchanged = copy state
    change(edit state, edit tx) catch refusal {
      if refusal.status != 409 { fail refusal }
      state = unchanged
      conflict = http.coded_errors(request, refusal)
      if has_key { with_status(stored_conflict, conflict) } else { conflict }
    }
  })

  if reply.status == stored_conflict {
    // Only the refusal was saved, so its sender mustn't be told that the write was partly done.
    serving.restart_side_effects()
    return :refused(with_status(409, reply))
  }

  if reply.status >= 400 { :refused(reply) } else { :saved(reply) }
}

fn with_status(status: u16, refusal: Response) -> Response {
  http.json(status, refusal.bytes()?.utf8() else panic("a refusal's body is JSON"))
}
