// A server whose memory or disk is full. slow/full_memory.stet fills a real one's memory.
import runtime
import server/scenarios { checkpoint, kill, Reply, set_disk_fault, start }
import ./calls { bodies, create, refusal, release, report, revise, waive }
import ./setup { early_camera, poll_for_yes, weak_battery, with_crew, with_pass }

// In a simulated shortage the store would give the same reply, so only the log shows that it was
// reserve.stet that refused.
fn expect_kept_out_of_reserve(send: fn() -> Reply) {
  since = checkpoint()
  expect refusal(send()) == "507 memory"
  expect since.was_logged("the rest of memory is kept")
}

test "a full server refuses a plan, but still answers a repeat, and gives other refusals first"
    with scenarios {
  with_crew(crew => {
    controller = crew.controller.with_header("idempotency-key", "a")
    created = create(controller, early_camera)
    runtime.simulate_memory_shortage(true)
    refused = report(crew.controller, 0)
    for reply in [create(crew.controller, "[]"), waive(crew.thermal, 1, 1, 0)] {
      expect reply.status() == 507 and reply.body == refused.body
    }

    expect create(controller, early_camera).body == created.body
    expect refusal(create(crew.admin, "[]")) == "403 no_position"
    expect refusal(waive(crew.power, 1, 1, 0)) == "403 wrong_position"
  })
}

test "a full server refuses a revision that adds a command, and a yes with a note" with scenarios {
  with_crew(crew => {
    _ = create(crew.controller, "[]", 600)
    poll_for_yes(crew, 1)
    before = crew.power.get("/plans/1").body

    runtime.simulate_memory_shortage(true)
    expect_kept_out_of_reserve(() => create(crew.controller, "[]", 600))
    expect_kept_out_of_reserve(() => {
      revise(crew.controller, 1, 1, `[{"at":0,"action":"heater_off"}]`, 600)
    })

    expect_kept_out_of_reserve(() => {
      crew.power.post("/plans/1/answers", `{"revision":1,"vote":"yes","note":"Fine."}`)
    })

    expect crew.power.get("/plans/1").body == before
    expect release(crew.director, 1, 1).status() == 200
  })
}

test "a report that can't fit even in the reserve is refused whole" with scenarios {
  with_pass(crew => {
    everything = ["/plans/2", "/plans/3", "/telemetry", "/inbox"]
    before = bodies(crew.power, everything)
    runtime.simulate_memory_shortage(true)
    expect refusal(report(crew.controller, 4_000, weak_battery)) == "507 memory"
    expect bodies(crew.power, everything) == before
  })
}

test "a cleared plan needs no room to be released" with scenarios {
  with_pass(crew => {
    runtime.simulate_memory_shortage(true)
    expect release(crew.director, 2, 1).status() == 200
  })
}

test "a start with nothing to recheck keeps a plan cleared, even on a full disk" with scenarios {
  with_crew(crew => {
    _ = create(crew.controller, "[]")
    poll_for_yes(crew, 1)
    cleared = crew.power.get("/plans/1").body

    kill()
    set_disk_fault(:full, optional: true)
    start([])
    expect crew.power.get("/plans/1").body == cleared
  })
}
