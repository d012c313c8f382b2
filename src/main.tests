// These tests run the real server on a simulated network, disk and clock.
import server/scenarios { Reply, TestClient, anonymous, as_user, kill, start }

const admin_settings: List<Text> = ["ADMIN_NAME=admin", "ADMIN_PASSWORD=admin password"]

fn with_server(scene: fn()) { scenarios.run(main, settings: admin_settings, scene) }

data Person { id: Text, client: TestClient }

fn enter(path: Str, name: Str) -> Person {
  reply = anonymous().post(path, "name={name}&password={name}+password", :form)
  Person { id: reply.text_at("id"), client: as_user(name).with_login(reply) }
}

fn join(name: Str) -> Person { enter("/join", name) }

fn log_in(name: Str) -> TestClient { enter("/login", name).client }

fn assign(by: TestClient, person: Person, position: Str) -> Reply {
  by.put("/crew/{person.id}", "\{\"position\":\"{position}\"}")
}

// A refusal's status and code, as in "409 position_taken".
fn refusal(reply: Reply) -> Text { "{reply.status()} {reply.text_at("error")}" }

test "an admin assigns positions, and only controllers share one" with scenarios {
  with_server(() => {
    (admin, ann, bo) = (log_in("admin"), join("ann"), join("bo"))
    expect assign(ann.client, ann, "director").status() == 403
    expect assign(admin, ann, "astronaut").status() == 400
    expect assign(admin, Person { ..ann, id: "nobody" }, "thermal").status() == 404
    expect assign(admin, ann, "thermal").text_at("name") == "ann"

    kill()
    start([])
    expect refusal(assign(admin, bo, "thermal")) == "409 position_taken"
    for person in [ann, bo] { expect assign(admin, person, "controller").status() == 200 }
  })
}

test "the crew is listed for its members and the admin, until a member is relieved" with scenarios {
  with_server(() => {
    (admin, ann, bo) = (log_in("admin"), join("ann"), join("bo"))
    expect assign(admin, ann, "thermal").status() == 200
    expect admin.get("/crew").text_at("crew.0.position") == "thermal"
    expect ann.client.get("/crew").text_at("crew.0.name") == "ann"
    expect refusal(bo.client.get("/crew")) == "403 no_position"
    expect anonymous().get("/crew").status() == 401

    expect bo.client.delete("/crew/{ann.id}").status() == 403
    expect admin.delete("/crew/{ann.id}").status() == 204
    expect admin.delete("/crew/{ann.id}").status() == 404
    expect refusal(ann.client.get("/crew")) == "403 no_position"
    expect assign(admin, bo, "thermal").status() == 200
  })
}
