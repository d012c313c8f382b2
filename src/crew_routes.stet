// The routes by which an admin says who holds each position.
import error
import json { Json }
import server/http { Request, Response, Staff }
import server/verbs { Verbs }
import ./position { Position }
import ./state { database, Seat }

pub fn add_routes(edit router: http.Router<Text>) { router.write("PUT /crew/:id", assign) }

data Assignment is Json { position: Position }
data SeatView is Json { id: Text, name: Text, position: Position }

fn assign(admin: Staff<Text>, request: Request, id: Str, body: Assignment) -> Response {
  database.write(request, admin, (state, tx) => {
    seat = Seat { name: error.found(tx.members.get(id)).name, position: body.position }
    if state.crew.has_conflict(id, seat) {
      fail error.conflict("Someone else holds that position.", code: "position_taken")
    }

    state.crew.put(id, seat)
    http.json_of(200, SeatView { id, name: seat.name, position: seat.position })
  })
}
