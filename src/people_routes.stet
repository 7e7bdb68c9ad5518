// The routes for who is on a chart.
import error
import json { Json }
import server/http { Created, Reply, Request, Response, SignedIn }
import server/private_rows { Private }
import server/saved_state { Tx }
import server/verbs { Verbs }
import ./access
import ./repeats { Outcome }
import ./state { Role, Seat, State, database, max_people }

pub fn add_routes(edit router: http.Router<Text>) {
  router.read("GET /charts/:id/people", list)
  router.write("POST /charts/:id/people", add)
  router.write("DELETE /charts/:id/people/:name", remove)
}

pub data Person is Json { name: Text, role: Role }
pub data PeopleReply is Json { people: List<Person> }

fn list(caller: SignedIn<Text>, request: Request, id: Str) -> PeopleReply {
  database.read(request, state => people_for(state, caller, id))
}

pub fn people_for(state: State, caller: SignedIn<Text>, id: Str) -> PeopleReply {
  seats = access.seats(state, access.viewer_for(state, caller, id))
  people = seats.map(seat => Person { name: seat.name, role: seat.role })
  PeopleReply { people: people.sorted_by(person => person.name[..]) }
}

pub type GuestRole = Role where it is not :lead, "must be broker or insurer"
pub data NewPerson is Json { name: Text, role: GuestRole }

fn add(caller: SignedIn<Text>, request: Request, id: Str, new: NewPerson) -> Outcome {
  access.write(request, caller, id, :manage, (state, tx) => add_in(edit state, tx, id, new))
}

pub fn add_in(edit state: State, tx: Tx, id: Str, new: NewPerson) -> Response {
  access.writer_for(state, tx, id).permit(:manage)
  member = tx.members.by_name(new.name)
    else fail error.conflict("Nobody has signed up with that name.", code: "no_such_account")
  if state.seats.has((id, member.id)) {
    fail error.conflict("They are already on this chart.", code: "already_on_chart")
  }

  if state.seats.count_under(id) >= max_people {
    fail error.conflict("This chart has too many people.")
  }

  state.seats.insert((id, member.id), Private(id, Seat { name: member.name, role: new.role }))
  Created(Person { name: member.name, role: new.role }).respond()
}

fn remove(caller: SignedIn<Text>, request: Request, id: Str, name: Str) -> Outcome {
  access.write(request, caller, id, :manage, (state, tx) => remove_in(edit state, tx, id, name))
}

pub fn remove_in(edit state: State, tx: Tx, id: Str, name: Str) -> Response {
  viewer = access.writer_for(state, tx, id)
  viewer.permit(:manage)
  member = error.found(tx.members.by_name(name))
  seat = error.found(access.seat(state, viewer, member.id))
  if seat.role is :lead {
    fail error.conflict("A chart keeps its lead.", code: "is_lead")
  }

  if access.tower(state, viewer).offers().any(offer => offer.insurer.id == member.id) {
    fail error.conflict("Withdraw this insurer's offers first.", code: "has_offers")
  }

  state.seats.remove((id, member.id))
  http.empty(204)
}
