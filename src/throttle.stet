// Limits how many reset requests are acted on for each account. That bounds the mail that can pile
// up for it while the relay is down or rejects it. The limit on the tokens themselves is saved with
// the account.
import tasks
import server/jobs
import server/saved_state
import ./accounts
import ./address { Address }
import ./state { database }

pub shared port Throttle = Windows { allow, give_back, forget, forget_expired }

// When each account's requests were allowed, oldest first. A `rate_limit.Window` can't give one
// back.
pub type Windows { by_account: Map<Address, List<MonotonicTime>> = Map() }

pub fn new() -> Windows { Windows {} }

// Counts a request, or returns false if it's over the limit. Pass only the address of an account,
// since each one's window is kept for an hour.
pub fn Windows.allow(edit self, address: Address, now: MonotonicTime) -> Bool {
  edit times = @by_account.get_or_insert(address, [])
  times.retain(time => now - time < accounts.window)
  if times.size >= accounts.max_tokens_per_window { return false }
  times.push(now)
  true
}

// Stops counting a request that was dropped. It takes off the latest, so the owner never waits
// longer than if it knew which. After a restart there may be none.
pub fn Windows.give_back(edit self, address: Address) {
  if edit @by_account.get(address) is some(times) { _ = times.pop() }
}

fn Windows.forget(edit self, address: Address) { _ = @by_account.swap_remove(address) }

// Frees the windows in which nothing counts any more, or a flood of requests would leave memory
// full for good.
fn Windows.forget_expired(edit self, now: MonotonicTime) {
  size_before = @by_account.size
  @by_account.retain((_, times) => times.any(time => now - time < accounts.window))
  if @by_account.size < size_before { @by_account.shrink_to_fit() }
}

test "a window is freed once its last request is an hour old, and no sooner" {
  (ann, start) = (Address("ann@example.com"), Clock.monotonic())
  var windows = new()
  for time in [start, start + 10m] { expect windows.allow(ann, time) }
  windows.forget_expired(start + 69m)
  expect windows.by_account.has(ann)
  windows.forget_expired(start + 70m)
  expect windows.by_account.is_empty()
}

// ## Upkeep

// The removed addresses that have yet to be forgotten.
data Removals {}
Removals is jobs.Queue { name = "removals" }

// Call this in a change that removes an account, so that its requests don't count against a new
// one. It writes the same for any address.
pub fn schedule_forgetting(edit tx: saved_state.Tx, address: Address) {
  claim jobs.Queue.add<Removals> called

  Removals {}.add(edit tx, "everyone", Text(address))
}

// Runs until the server stops.
pub fn run_upkeep() {
  _ = tasks.all(
    () => Removals {}.run_calls(database, :exact, job => Throttle.forget(Address(job.value))),
    () => while tasks.sleep(1m) is :woke { Throttle.forget_expired(Clock.monotonic()) },
  )
}
