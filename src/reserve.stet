// Some memory is kept for what would stop a release: a report, a retraction, a no or a withdrawal.
// Those call `tx.allow_when_full` too, but the store's own reserve only takes a few KB at a time.
import error
import runtime
import serving
import server/http { Request, Response, SignedIn }
import server/saved_state { Edit }
import ./state { database, State }

// The store itself refuses to grow at 75%.
const percent_for_plans = 70

// The store also counts idle memory, which is freed but not yet given back. That goes from almost
// nothing to about 4 MB as a server gets busy, so this is a fixed allowance, and not a reading.
const working_bytes = 5 << 20

// `serving.lasts_past` takes its allowance in pages of this size.
const page_bytes = 4_096

// The store counts some of the code too. The runtime's figure for that includes the idle memory.
fn code_bytes() -> Int {
  max(0, (runtime.read(:code_memory) else 0) - (runtime.read(:memory_idle) else 0))
}

// A change can't ask this, so ask just before it.
pub fn is_reached() -> Bool {
  serving.lasts_past(percent_for_plans, (code_bytes() + working_bytes) / page_bytes)
}

// This is `database.write` for a change that has to stay out of the reserve. Once that's reached,
// it gets 507 if `needs_room` is true of the state before it. That comes after `change`, so that a
// repeat or another refusal gets its usual reply, and before `respond`, whose reply may be large.
pub fn write_if_room<T>(
  request: Request,
  caller: SignedIn<Text>,
  needs_room: pure fn(State) -> Bool,
  change: Edit<State, T>,
  respond: pure fn(State, T) -> Response,
) -> Response {
  is_full = is_reached()
  database.write(request, caller, (state, tx) => {
    lacks_room = is_full and needs_room(state)
    changed = change(edit state, edit tx)
    if lacks_room { fail no_room() }
    respond(state, changed)
  })
}

// The client gets the same reply as from a store that's full.
fn no_room() -> error.Error {
  error.with_client_message(
    error.new_with_cause(
      507,
      "the rest of memory is kept for what would stop a release",
      :no_memory,
      code: "memory",
    ),
    "there's no room to save it",
  )
}
