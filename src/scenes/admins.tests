// Who is an admin after each start.
import server/scenarios { anonymous, as_user, start, TestClient }
import ../main { Build, with_builds, with_server }
import ./calls { assign, create, enter, join, log_in, refusal }
import ./setup { seat_crew, with_crew }

// Restarts the server with this ADMIN_NAME, and the password that `enter` uses for it.
fn start_naming(name: Str, build: Build = :current) {
  start([build.setting(), "ADMIN_NAME={name}", "ADMIN_PASSWORD={name} password"])
}

// Only an admin gets as far as being told that there's no such member.
fn is_admin(client: TestClient) -> Bool {
  status = client.delete("/crew/nobody").status()
  expect status is 403 | 404
  status == 404
}

test "a replaced admin keeps their position, and can't seat or relieve anyone" with scenarios {
  with_builds(first: :current, () => {
    crew = seat_crew()
    (first, pia) = (enter("/login", "admin"), enter("/login", "pia"))
    expect assign(crew.admin, first, "controller").status() == 200
    written = create(crew.admin, "[]")

    // An earlier build would have saved them both as admins.
    if each(false, true) { start_naming("second", :several_admins) }
    start_naming("second")
    for replaced in [crew.admin, log_in("admin")] {
      expect refusal(assign(replaced, pia, "comms")) == "403 forbidden"
      expect refusal(replaced.delete("/crew/{pia.id}")) == "403 forbidden"
      expect create(replaced, "[]").status() == 201
    }

    expect log_in("second").delete("/crew/{first.id}").status() == 204
    expect refusal(crew.admin.get("/crew")) == "403 no_position"
    expect crew.power.get("/plans/1").body == written.body
  })
}

test "a start that neither adds nor names an admin leaves the admin alone" with scenarios {
  with_crew(crew => {
    start_naming("second")
    for (name, password) in [
      ("", "second password"),
      ("admin", "admin password"),
      ("theo", "theo password"),
      ("third", "short"),
      ("second", "another password"),
    ] {
      start(["ADMIN_NAME={name}", "ADMIN_PASSWORD={password}"])
      expect [log_in("second"), crew.admin, crew.thermal].map(is_admin) == [true, false, false]
    }
  })
}

table AdminName | text: Str {
  unset         | ""
  first         | "admin"
  second        | "second"
  capitals      | "SECOND"
  address       | "ops@example.com"
  ordinary      | "ann"
  invalid       | "a/b"
}

type AdminBuild = Build where it is :current | :several_admins
data Restart { name: AdminName, has_good_password: Bool, build: AdminBuild }
type Restarts = List<Restart> where it.size <= 6

test "after any starts, the admins are just those whom the starts have left" (restarts: Restarts)
    with scenarios {
  set_time_limit(2m)
  with_builds(first: :current, () => {
    var sessions = Map<Text, TestClient>(), admins: List<Text> = ["admin"]
    sessions["admin"] = log_in("admin")
    sessions["ann"] = join("ann").client
    for Restart { name, has_good_password, build } in restarts {
      account = name.text.lower_ascii()
      start([
        build.setting(),
        "ADMIN_NAME={name.text}",
        "ADMIN_PASSWORD={if has_good_password { "{account} password" } else { "short" }}",
      ])

      if has_good_password and name is not :unset | :invalid and not sessions.has(account) {
        sessions[account] = log_in(account)
        admins.push(account)
      }

      if admins.has(account) and build is :current { admins = [account] }
      expect sessions.any((_, session) => is_admin(session))
      for member, session in sessions { expect is_admin(session) == admins.has(member) }
    }
  })
}

test "whatever fails as an admin is replaced, there's exactly one" with scenarios {
  set_time_limit(2m)
  with_server(() => {
    first = log_in("admin")
    simulate(() => start_naming("second"))
    start(["ADMIN_NAME="])
    reply = anonymous().post("/login", "name=second&password=second+password", :form)
    is_added = reply.status() == 200
    expect is_admin(first) != is_added
    if is_added { expect is_admin(as_user("second").with_login(reply)) }
  })
}
