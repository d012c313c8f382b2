// What scenes start from: a seated crew, sample plans, and shortcuts through clearance.
import server/scenarios { TestClient }
import ../craft { Craft }
import ../main { with_server }
import ../position { Position }
import ./calls {
  answer, assign, create, enter, join, log_in, open_poll, release, violations, waive,
}

// The account that holds each position in a `Crew`.
pub table name_of(position: Position) -> Str {
  :controller => "cora"
  :director   => "dina"
  :power      => "pia"
  :thermal    => "theo"
  :guidance   => "gus"
  :payload    => "paul"
  :comms      => "cleo"
}

pub data Crew {
  admin: TestClient,
  controller: TestClient,
  director: TestClient,
  power: TestClient,
  thermal: TestClient,
  guidance: TestClient,
  payload: TestClient,
  comms: TestClient,
}

pub fn Crew.new(admin: TestClient, holder: fn(Position) -> TestClient) -> Crew {
  Crew {
    admin,
    controller: holder(:controller),
    director: holder(:director),
    power: holder(:power),
    thermal: holder(:thermal),
    guidance: holder(:guidance),
    payload: holder(:payload),
    comms: holder(:comms),
  }
}

pub fn Crew.holder(self, position: Position) -> TestClient {
  [@controller, @director, @power, @thermal, @guidance, @payload, @comms][Int(position)]
}

pub fn seat(admin: TestClient, name: Str, position: Str) -> TestClient {
  person = join(name)
  expect assign(admin, person, position).status() == 200
  person.client
}

pub fn seat_crew() -> Crew {
  admin = log_in("admin")
  Crew(admin, position => seat(admin, name_of(position), position.name))
}

// Takes the position from the account that `name_of` gives.
pub fn Crew.relieve(self, position: Position) {
  expect @admin.delete("/crew/{enter("/login", name_of(position)).id}").status() == 204
}

pub fn with_crew(scene: fn(Crew)) { with_server(() => scene(seat_crew())) }

// The camera comes on 600 seconds before it's warm, and the heater is left on.
pub const early_camera = `
  [{"at":0,"action":"heater_on"},{"at":1,"action":"point_target"},
   {"at":400,"action":"camera_on"},{"at":1100,"action":"camera_off"}]
  `

// Its one violation is `radio_off_earth`, from 590 until 600, and it affects power and comms.
pub fn create_radio_plan(crew: Crew) {
  created = create(crew.controller, `[{"at":590,"action":"radio_on"}]`, 600)
  expect violations(created) == ["radio_off_earth 590 600"]
  expect created.json_at("affected") == `["power","comms"]`
}

pub const radio_pass = `
  [{"at":0,"action":"point_earth"},{"at":120,"action":"radio_on"},
   {"at":3000,"action":"radio_off"},{"at":3001,"action":"point_sun"}]
  `

pub const weak_battery = Craft { battery_joules: 450_000, pointing: :earth, radio_on: true }

// Opens a poll, and gets a yes from these positions. Any other that the plan affects stays silent.
pub fn poll_for_yes(crew: Crew, number: Int, revision: Int = 1, from: [Position] = [:power]) {
  expect open_poll(crew.director, number, revision).status() == 200
  for position in from {
    expect answer(crew.holder(position), number, revision).status() == 200
  }
}

// Releases a plan that affects only power, which waives whatever it breaks.
pub fn release_idle(crew: Crew, number: Int) {
  plan = crew.power.get("/plans/{number}")
  revision = plan.int_at("revision")
  for id in 0..plan.int_at("violations.size") { _ = waive(crew.power, number, revision, id) }
  poll_for_yes(crew, number, revision)
  expect release(crew.director, number, revision).status() == 200
}

// A radio pass has been released, and two idle plans after it have every yes.
pub fn with_pass(scene: fn(Crew)) {
  with_crew(crew => {
    _ = create(crew.controller, radio_pass, 6_000)
    for _ in 0..2 { _ = create(crew.controller, "[]", 600) }
    poll_for_yes(crew, 1, from: [:power, :guidance, :comms])
    for number in 2..=3 { poll_for_yes(crew, number) }
    expect release(crew.director, 1, 1).status() == 200
    scene(crew)
  })
}

// A plan's revision, its cause, and the charge that it starts with.
pub fn basis(crew: Crew, number: Int) -> (Int, Text, Int) {
  plan = crew.power.get("/plans/{number}")
  (plan.int_at("revision"), plan.text_at("cause"), plan.int_at("start.craft.battery_joules"))
}
