// How full memory may be when the server takes on more work. It refuses early, and without looking
// at the address, so that a refusal shows no account and what was taken can be finished.
//
// These are the shares of the memory limit at which each thing stops:
// - 70%, of data alone: staff commands
// - 72% of data, or 80% of all memory: reset requests, so a server that's full of accounts still
//   takes some
// - 75% of data: the store's changes
// - 88% of all memory: tasks
import error
import runtime
import server/config

const max_data_percent = 72
const max_total_percent = 80

const max_waiting_requests = 100_000

// What a request may yet add to memory as it becomes a token, if it has the longest address.
const bytes_per_request = 1_024

// A store that's short of memory still takes a change that adds nothing, which would show what the
// account holds. This refuses every address a little before that.
pub fn require_room_for_staff() {
  if not config.has_memory_for_growth() { fail error.unavailable("memory is nearly full") }
}

// How many reset requests may wait, which is fewer when memory is short.
pub fn queue_capacity() -> Int {
  limit = runtime.read(:memory_limit) else return max_waiting_requests
  data_used = runtime.read(:memory_long_lived) else return max_waiting_requests
  total_used = runtime.read(:memory) else return max_waiting_requests
  requests_that_fit(limit, data_used, total_used)
}

fn requests_that_fit(limit: Int, data_used: Int, total_used: Int) -> Int {
  // Memory only shortens the queue once it's within 100 MiB of being 70% full.
  claim result <= 100_000
  claim if 0 <= data_used <= total_used <= limit / 100 * 70 - (100 << 20) { result == 100_000 }

  data_room = limit / 100 * max_data_percent - data_used
  total_room = limit / 100 * max_total_percent - total_used
  min(max_waiting_requests, min(data_room, total_room) / bytes_per_request)
}
