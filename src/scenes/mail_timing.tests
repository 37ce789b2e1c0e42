// The time of someone's own mail doesn't show whether another address has an account.
import sim
import tasks
import server/scenarios
import ./helpers/client { Connections, tell_all }
import ./helpers/picky_relay { PickyRelay }
import ./helpers/setup { with_picky_relay }

with scenarios, Connections = client.new(), PickyRelay = picky_relay.new()

// Sends `command` for a crowd of new accounts, a target and one's own account, 1 ms apart. Returns
// how long after the first of those requests the relay took one's own mail.
fn time_own_mail(number: Int, command: Str, crowd: Size, has_account: Bool) -> Duration {
  known = List.filled_by(crowd, i => Text("known{number}-{i}@example.com"))
  (target, own) = (Text("target{number}@example.com"), Text("own{number}@example.com"))
  tell_all(known + if has_account { [target, own] } else { [own] }, "ADD")
  began = Clock.monotonic()
  tell_all(known + [target, own], command, gap: 1ms)
  while PickyRelay.taken(own).is_empty() { _ = tasks.sleep(500ms) }
  _ = tasks.sleep(1s)
  PickyRelay.taken(own)[0].at - began
}

// Tries 100 targets with an account and 100 without. Returns the percentage of pairs, with a tie as
// half, in which one's own mail was later for the account.
fn percent_later(command: Str, crowd: Size) -> Int {
  pairs = List.filled_by(
    100,
    i => (
      time_own_mail(2 * i, command, crowd, true),
      time_own_mail(2 * i + 1, command, crowd, false),
    ),
  )
  halves = pairs.sum(((ours, _)) => {
    pairs.count(((_, theirs)) => ours > theirs) + pairs.count(((_, theirs)) => ours >= theirs)
  })

  halves / 200
}

// slow/mail_timing.py tries larger crowds, and a slower relay, on the built server.
test "the time of my own token doesn't show whether the address before mine has an account" {
  set_time_limit(120s)
  sim.set_max_delay(0ms)
  with_picky_relay(() => {
    PickyRelay.slow_down(50ms)
    expect 35 <= percent_later("RESET", crowd: 7) <= 65
  })
}

// With the target's mail and my own, that's the 100 at once that README.md promises.
type KnownAccounts = Int where 0 <= it <= 98
type AcceptSeconds = Int where 0 <= it <= 30

// Staff could time a notice as a customer can a token.
test "my own mail never waits for the relay to take anyone else's" (
  crowd: KnownAccounts,
  seconds: AcceptSeconds,
) {
  sim.set_max_delay(0ms)
  with_picky_relay(() => {
    (command, most_delay) = each(("RESET", 1s), ("LOCK", 100ms))
    PickyRelay.slow_down(1s * seconds)
    time_asking = 1ms * crowd + 20ms
    expect time_own_mail(0, command, crowd, true) <= time_asking + most_delay + 1s * seconds
  })
}

// Even a relay that takes many mails at once does some of its work on them in turn.
test "nor does the time of my own mail show a little work for another's" {
  set_time_limit(120s)
  sim.set_max_delay(0ms)
  with_picky_relay(() => {
    PickyRelay.slow_down(15ms)
    PickyRelay.take_one_at_a_time(Clock.monotonic())
    expect 35 <= percent_later(each("RESET", "LOCK"), crowd: 1) <= 65
  })
}
