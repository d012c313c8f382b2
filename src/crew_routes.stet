// The routes by which an admin says who holds each position.
import error
import json { Json }
import server/http { Request, Response, SignedIn, Staff }
import server/verbs { Verbs }
import ./access
import ./position { Position }
import ./state { admin_role, database, Seat }

pub fn add_routes(edit router: http.Router<Text>) {
  router.read("GET /crew", list)
  router.write("PUT /crew/:id", assign)
  router.write("DELETE /crew/:id", relieve)
}

data SeatView is Json { id: Text, name: Text, position: Position }
data CrewView is Json { crew: List<SeatView> }

fn list(caller: SignedIn<Text>, request: Request) -> CrewView {
  database.read(request, state => {
    if caller.role < admin_role { _ = access.seat_of(state, caller.id) }
    seats = state.crew.all().to_list()
    CrewView {
      crew: seats.map(((id, seat)) => SeatView { id, name: seat.name, position: seat.position }),
    }
  })
}

data Assignment is Json { position: Position }

fn assign(admin: Staff<Text>, request: Request, id: Str, body: Assignment) -> Response {
  database.write(request, admin, (state, tx) => {
    seat = Seat { name: error.found(tx.members.get(id)).name, position: body.position }
    if state.crew.has_conflict(id, seat) {
      fail error.conflict("Someone else holds that position.", code: "position_taken")
    }

    if state.crew.get(id) != seat { state.vacate(id) }
    state.crew.put(id, seat)
    http.json_of(200, SeatView { id, name: seat.name, position: seat.position })
  })
}

fn relieve(admin: Staff<Text>, request: Request, id: Str) -> Response {
  database.write(request, admin, (state, tx) => {
    if not state.crew.has(id) { fail error.not_found() }
    state.vacate(id)

    // A repeated write gets its first reply, without another look at the caller's position.
    tx.withhold_stored_responses(id)
    http.empty(204)
  })
}
