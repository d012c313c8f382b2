// Some memory is kept for what would stop a release: a report, a retraction, a no or a withdrawal.
// Those call `tx.allow_when_full` too, but the store's own reserve only takes a few KB at a time.
import error
import runtime
import serving

// The store itself refuses to grow at 75%.
const percent_for_plans = 70

// The store also counts idle memory, which is freed but not yet given back. That goes from almost
// nothing to about 4 MB as a server gets busy, so this is a fixed allowance, and not a reading.
const working_bytes = 5 << 20

// The store counts some of the code too. The runtime's figure for that includes the idle memory.
fn code_bytes() -> Int {
  max(0, (runtime.read(:code_memory) else 0) - (runtime.read(:memory_idle) else 0))
}

// A change can't ask this, so ask just before it.
pub fn is_reached() -> Bool {
  serving.lasts_past(percent_for_plans, (code_bytes() + working_bytes) / 4_096)
}

// Fail with this at the end of a change, so that a repeat or another refusal gets its usual reply.
pub fn no_room() -> error.Error {
  error.with_client_message(
    error.new_with_cause(
      507,
      "the rest of memory is kept for what would stop a release",
      :no_memory,
      code: "memory",
    ),
    "there's no room to save it",
  )
}
