// Accounts, and who holds each position.
import server/scenarios { anonymous, kill, start }
import ../main { with_server }
import ./calls {
  answer, assign, create, enter, join, log_in, open_poll, Person, refusal, release, waive, waived,
}
import ./setup { create_radio_plan, early_camera, name_of, poll_for_yes, seat, with_crew }

test "an admin assigns positions, and only controllers share one" with scenarios {
  with_server(() => {
    (admin, ann, bo) = (log_in("admin"), join("ann"), join("bo"))
    expect assign(ann.client, ann, "director").status() == 403
    expect assign(admin, ann, "astronaut").status() == 400
    expect assign(admin, Person { ..ann, id: "nobody" }, "thermal").status() == 404
    expect assign(admin, ann, "thermal").text_at("name") == "ann"

    kill()
    start([])
    expect refusal(assign(admin, bo, "thermal")) == "409 position_taken"
    for person in [ann, bo] { expect assign(admin, person, "controller").status() == 200 }
  })
}

test "the crew is listed for its members and the admin, until a member is relieved" with scenarios {
  with_server(() => {
    (admin, ann, bo) = (log_in("admin"), join("ann"), join("bo"))
    expect assign(admin, ann, "thermal").status() == 200
    expect admin.get("/crew").text_at("crew.0.position") == "thermal"
    expect ann.client.get("/crew").text_at("crew.0.name") == "ann"
    expect refusal(bo.client.get("/crew")) == "403 no_position"
    expect anonymous().get("/crew").status() == 401

    expect bo.client.delete("/crew/{ann.id}").status() == 403
    expect admin.delete("/crew/{ann.id}").status() == 204
    expect admin.delete("/crew/{ann.id}").status() == 404
    expect refusal(ann.client.get("/crew")) == "403 no_position"
    expect assign(admin, bo, "thermal").status() == 200
  })
}

test "an answer lapses when its giver leaves the position, and a waiver doesn't" with scenarios {
  with_crew(crew => {
    _ = create(crew.controller, early_camera)
    _ = waive(crew.thermal, 1, 1, 0)
    _ = open_poll(crew.director, 1, 1)
    theo = enter("/login", "theo")
    _ = answer(theo.client, 1, 1)
    expect assign(crew.admin, theo, "thermal").status() == 200
    expect crew.power.get("/plans/1").contains(`"vote"`)

    _ = if each(true, false) {
      crew.relieve(:comms)
      assign(crew.admin, theo, "comms")
    } else {
      crew.admin.delete("/crew/{theo.id}")
    }

    expect not crew.power.get("/plans/1").contains(`"vote"`) and waived(crew.power) == [1]
    expect answer(theo.client, 1, 1).status() == 403
  })
}

test "an empty seat is silent, and its next holder may withdraw the last one's waiver"
    with scenarios {
  with_crew(crew => {
    create_radio_plan(crew)
    expect waive(crew.comms, 1, 1, 0).status() == 200
    poll_for_yes(crew, 1, from: [:power, :comms])

    crew.relieve(:comms)
    expect refusal(release(crew.director, 1, 1)) == "409 not_ready"
    expect crew.director.get("/plans/1").json_at("poll.holdouts") == `["comms"]`

    next_holder = seat(crew.admin, "colm", "comms")
    expect next_holder.get("/plans/1").text_at("violations.0.waiver.signed.name") == "cleo"
    expect next_holder.delete("/plans/1/waivers/0?revision=1").status() == 204
    expect refusal(release(crew.director, 1, 1)) == "409 no_poll"

    expect waive(next_holder, 1, 1, 0).status() == 200
    expect open_poll(crew.director, 1, 1).status() == 200
    plan = crew.director.get("/plans/1")
    expect plan.int_at("revision") == 1 and plan.json_at("poll.holdouts") == `["power","comms"]`
  })
}

test "logging out ends just that session, and leaves a yes standing" with scenarios {
  with_crew(crew => {
    _ = create(crew.controller, "[]", 600)
    poll_for_yes(crew, 1)
    second_session = log_in(name_of(:power))
    expect crew.power.post("/logout", "").status() == 204

    sessions = [crew.power, second_session]
    expect sessions.map(it => it.get("/plans").status()) == [401, 200]
    kill()
    start([])
    expect sessions.map(it => it.get("/plans").status()) == [401, 200]
    expect release(crew.director, 1, 1).status() == 200
  })
}
