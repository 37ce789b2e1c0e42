// No reply's time shows whether an address has an account. slow/timing.py times the built server.
import sim
import server/scenarios { set_disk_fault, wait }
import ./helpers/client {
  ann, bo, connect, Connections, lap, next_reply, nobody, reset, send_timed, staff_key,
}
import ./helpers/mailbox { tokens_sent }
import ./helpers/picky_relay { PickyRelay }
import ./helpers/setup { set_up, Standing, with_accounts, with_server }

with scenarios, Connections = client.new(), PickyRelay = picky_relay.new()

// A write to this disk takes 20 ms, and the simulator makes any exchange up to 2 ms late. The token
// is mailed at a random time in the next second, so the requests go on for two.
test "neither a reset request nor the ones after it take longer if the account exists" {
  with_accounts(() => {
    for _ in 0..3 { reset(bo) }
    set_disk_fault(:slow(20ms))
    (first, socket) = (each(ann, bo, nobody), connect())
    for i in 0..20 {
      began = Clock.monotonic()
      socket.add("RESET {if i == 0 { first } else { nobody }}\n".bytes)
      expect next_reply(socket) == "OK\n"
      expect 100ms <= Clock.monotonic() - began <= 102ms
    }

    // The mail did go while those replies were being timed.
    expect tokens_sent(ann).size == if first == ann { 1 } else { 0 }
  })
}

test "adding an account waits for a slow disk even if the account exists" {
  with_accounts(() => {
    set_disk_fault(:slow(300ms))
    socket = connect()
    began = Clock.monotonic()
    socket.add("ADD {each(ann, nobody)} {staff_key}\n".bytes)
    expect next_reply(socket) == "OK\n"
    expect 300ms <= Clock.monotonic() - began <= 305ms
  })
}

// Even with no delays, the simulator adds 2 to 4 ms to a slow write, for any command or address.
test "LOCK, UNLOCK and REMOVE wait for a slow disk even if they change nothing" {
  sim.set_max_delay(0ms)
  with_server(() => {
    set_up(each(:no_account, :has_password_and_token, :locked, :removed))
    wait(1s)
    set_disk_fault(:slow(300ms))
    socket = connect()
    began = Clock.monotonic()
    socket.add("{each("LOCK", "UNLOCK", "REMOVE")} {ann} {staff_key}\n".bytes)
    expect next_reply(socket) == "OK\n"
    expect 302ms <= Clock.monotonic() - began <= 304ms
  })
}

// A write to this disk takes 20 ms, as above.
test "the notice that follows LOCK or UNLOCK doesn't slow the next replies" {
  with_server(() => {
    set_up(each(:no_account, :has_password_and_token, :locked))
    wait(1s)
    set_disk_fault(:slow(20ms))
    for command in ["LOCK", "UNLOCK", "UNLOCK", "LOCK", "LOCK"] {
      expect send_timed("{command} {ann} {staff_key}") == "OK\n"
    }
  })
}

fn times_of_removals(standing: Standing) -> List<Duration> {
  sim.set_max_delay(0ms)
  var times = List<Duration>()
  with_server(() => {
    set_up(standing)
    wait(1s)
    set_disk_fault(:slow(300ms))
    socket = connect()
    var last_reply = Clock.monotonic()
    for address in [ann, nobody, nobody] {
      socket.add("REMOVE {address} {staff_key}\n".bytes)
      expect next_reply(socket) == "OK\n"
      times.push(lap(edit last_reply))
    }
  })

  times
}

// This disk is too slow for the hold to hide any work that a removal leaves for later.
test "neither REMOVE nor the replies after it take longer if there was an account" {
  standing = each(Standing.no_password, :has_password_and_token, :locked, :removed)
  theirs = times_of_removals(:no_account)
  for i, time in times_of_removals(standing) { expect -2ms <= time - theirs[i] <= 2ms }
}
