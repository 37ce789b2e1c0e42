// These tests run the real main on a simulated network, disk and clock.
import sim
import tasks
import server/scenarios { checkpoint, set_disk_fault, set_peer, wait, write_bytes }
import ./scenes/helpers/client {
  add, ann, bo, confirm, connect, Connections, hang_up, lap, lock, log_in, next_reply, nobody,
  remove, reset, send, send_all, send_timed, staff_key, tell_all, unlock,
}
import ./scenes/helpers/mailbox { changed, locked, new_token, notices_sent, tokens_sent, unlocked }
import ./scenes/helpers/picky_relay { PickyRelay }
import ./scenes/helpers/setup {
  cut_power, first_password, set_up, Standing, with_accounts, with_password, with_picky_relay,
  with_server,
}

with scenarios, Connections = client.new(), PickyRelay = picky_relay.new()

// ## Accounts and the protocol

test "staff can't tell from a failing disk that an address already has an account" {
  with_accounts(() => {
    address = each(ann, nobody)
    set_disk_fault(each(:full, :error))
    for _ in 0..3 {
      expect add(address) == "ERR unavailable"
      wait(5s)
    }
  })
}

// ## Setting a password

test "wrong tokens and passwords get the same replies for any address" {
  with_accounts(() => {
    expect confirm(ann, new_token(ann)) == "OK" and log_in(ann, "a new password") == "OK"
    reset(ann)
    address = each(ann, bo, nobody)
    expect confirm(address, "guess", "short") == "ERR bad_token"
    replies = List.filled_by(6, i => log_in(address, "guess {i}"))
    expect replies == List.filled(5, Text("ERR bad_login")) + ["ERR unavailable"]
  })
}

// ## What a stranger can learn

type Probe =
  | request
  | guess_token
  | guess_passwords
  | add_again
  | lock
  | unlock
  | remove
  | pause
  | fill_disk
  | mend_disk
  | cut_power

type Probes = List<Probe> where it.size <= 12

// Returns each reply that these probes of Ann's address get.
fn transcript(standing: Standing, probes: Probes) -> List<Text> {
  var seen = List<Text>()
  with_server(() => {
    set_up(standing)
    for probe in probes {
      match probe {
        :request => seen.push(send_timed("RESET {ann}"))
        :guess_token => seen.push(send_timed("CONFIRM {ann} {"0".repeat(32)} short"))
        :guess_passwords => for i in 0..6 { seen.push(send_timed("LOGIN {ann} guess {i}")) }
        :add_again => seen.push(send_timed("ADD {ann} {staff_key}"))
        :lock => seen.push(send_timed("LOCK {ann} {staff_key}"))
        :unlock => seen.push(send_timed("UNLOCK {ann} {staff_key}"))
        :remove => seen.push(send_timed("REMOVE {ann} {staff_key}"))
        :pause => wait(5s)
        :fill_disk => set_disk_fault(:full, optional: true)
        :mend_disk => set_disk_fault(:ok)
        :cut_power => {
          set_disk_fault(:ok)
          cut_power()
        }
      }
    }
  })

  seen
}

test "no series of probes tells an account from no account" (probes: Probes) {
  expect transcript(
    each(:no_password, :has_password_and_token, :throttled, :logged_in, :locked, :removed),
    probes,
  ) == transcript(:no_account, probes)
}

test "a locked or removed account's old password is answered and limited just as a wrong one is" {
  with_server(() => {
    set_up(each(:locked, :removed))
    replies = List.filled_by(6, _ => send_timed("LOGIN {ann} a new password"))
    expect replies == List.filled(5, Text("ERR bad_login\n")) + ["ERR unavailable\n"]
  })
}

// A disk that's out of space frees the store's reserve, which a change that adds nothing could use.
test "a disk that's full or failing refuses what staff ask for every address" {
  with_server(() => {
    set_up(each(:no_account, :has_password_and_token, :locked, :removed))
    wait(1s)
    match each(none, some(scenarios.DiskFault.full), some(:error)) {
      some(fault) => set_disk_fault(fault)
      none => scenarios.main_host().edit_disk(disk => { disk.free_bytes = 0 })
    }

    since = checkpoint()
    for _ in 0..3 {
      expect remove(ann) == "ERR unavailable" and add(ann) == "ERR unavailable"
      expect lock(ann) == "ERR unavailable" and unlock(ann) == "ERR unavailable"
      wait(5s)
    }

    expect not since.was_logged("by sam") and since.outgoing_calls("MAIL").is_empty()
  })
}

// A short address makes the job that's added small, beside the password and token that are taken.
test "a full disk refuses even the removal that takes away most" {
  with_server(() => {
    address = "a@b.co"
    expect add(address) == "OK" and confirm(address, new_token(address)) == "OK"
    reset(address)
    scenarios.main_host().edit_disk(disk => { disk.free_bytes = 0 })
    for _ in 0..3 {
      expect remove(address) == "ERR unavailable" and remove("c@d.co") == "ERR unavailable"
      wait(5s)
    }
  })
}

// Guesses at Ann's password behind a crowd of other wrong logins, and then again once they've gone.
// Returns each reply, and the time since the one before. Logins queue after 200 wrong ones.
fn guesses_in_crowd(standing: Standing, crowd: Size, guesses: Size) -> List<(Text, Duration)> {
  sim.set_max_delay(0ms)
  var seen = List<(Text, Duration)>()
  with_server(() => {
    set_up(standing)
    var last_reply = Clock.monotonic()
    others = List.filled_by(crowd, i => Text("LOGIN user{i}@example.com guess"))
    _first = send_all(others.first_items(200))
    wait(60ms)  // Otherwise a turn comes just as the rest give up, and chance breaks the tie.
    _rest = send_all(others[min(crowd, 200)..])
    wait(100ms)
    for socket in send_all(List.filled_by(guesses, i => "LOGIN {ann} early guess {i}"), gap: 3ms) {
      seen.push((next_reply(socket), lap(edit last_reply)))
    }

    wait(1s)
    for i in 0..6 {
      seen.push((log_in(ann, "late guess {i}"), lap(edit last_reply)))
    }
  })

  seen
}

// The sizes aren't drawn, since near a limit two runs can differ by chance. The queue moves in
// steps of 10 ms, so two of them are allowed for. One more turn in it takes 125 ms.
test "guesses that queue behind a crowd don't tell an account from no account" {
  standing =
    each(:no_password, :has_password_and_token, :throttled, :locked, :removed, Standing.logged_in)
  (crowd, guesses) = (each(0, 204, 260), each(3, 8))
  ours = guesses_in_crowd(standing, crowd, guesses)
  theirs = guesses_in_crowd(:no_account, crowd, guesses)
  expect ours.map(((reply, _)) => reply) == theirs.map(((reply, _)) => reply)
  for i, (_, time) in ours { expect -25ms <= time - theirs[i].1 <= 25ms }
}

// Sends `command` for a crowd of new accounts, a target and one's own account, 1 ms apart. Returns
// how long after the first of those requests the relay took one's own mail.
fn time_own_mail(number: Int, command: Str, crowd: Size, has_account: Bool) -> Duration {
  known = List.filled_by(crowd, i => Text("known{number}-{i}@example.com"))
  (target, own) = (Text("target{number}@example.com"), Text("own{number}@example.com"))
  tell_all(known + if has_account { [target, own] } else { [own] }, "ADD")
  began = Clock.monotonic()
  tell_all(known + [target, own], command, gap: 1ms)
  while PickyRelay.taken(own).is_empty() { _ = tasks.sleep(500ms) }
  _ = tasks.sleep(1s)
  PickyRelay.taken(own)[0].at - began
}

// Tries 100 targets with an account and 100 without. Returns the percentage of pairs, with a tie as
// half, in which one's own mail was later for the account.
fn percent_later(command: Str, crowd: Size) -> Int {
  pairs = List.filled_by(
    100,
    i => (
      time_own_mail(2 * i, command, crowd, true),
      time_own_mail(2 * i + 1, command, crowd, false),
    ),
  )
  halves = pairs.sum(((ours, _)) => {
    pairs.count(((_, theirs)) => ours > theirs) + pairs.count(((_, theirs)) => ours >= theirs)
  })

  halves / 200
}

// slow/mail_timing.py tries larger crowds, and a slower relay, on the built server.
test "the time of my own token doesn't show whether the address before mine has an account" {
  set_time_limit(120s)
  sim.set_max_delay(0ms)
  with_picky_relay(() => {
    PickyRelay.slow_down(50ms)
    expect 35 <= percent_later("RESET", crowd: 7) <= 65
  })
}

// With the target's mail and my own, that's the 100 at once that README.md promises.
type KnownAccounts = Int where 0 <= it <= 98
type AcceptSeconds = Int where 0 <= it <= 30

// Staff could time a notice as a customer can a token.
test "my own mail never waits for the relay to take anyone else's" (
  crowd: KnownAccounts,
  seconds: AcceptSeconds,
) {
  sim.set_max_delay(0ms)
  with_picky_relay(() => {
    (command, most_delay) = each(("RESET", 1s), ("LOCK", 100ms))
    PickyRelay.slow_down(1s * seconds)
    time_asking = 1ms * crowd + 20ms
    expect time_own_mail(0, command, crowd, true) <= time_asking + most_delay + 1s * seconds
  })
}

// Even a relay that takes many mails at once does some of its work on them in turn.
test "nor does the time of my own mail show a little work for another's" {
  set_time_limit(120s)
  sim.set_max_delay(0ms)
  with_picky_relay(() => {
    PickyRelay.slow_down(15ms)
    PickyRelay.take_one_at_a_time(Clock.monotonic())
    expect 35 <= percent_later(each("RESET", "LOCK"), crowd: 1) <= 65
  })
}

// ## Order and timing

test "a connection's replies are in order, whether its requests are slow or quick" {
  with_accounts(() => {
    token = new_token(ann)
    set_disk_fault(:slow(300ms))
    requests =
      "CONFIRM {ann} {token} a new password\nRESET\nRESET {nobody}\nCONFIRM {ann} {token} x\nBYE\n"
    replies = scenarios.write_bytes_until("client", requests, 10s, reply => reply.is_closed())
    expect replies.bytes() == "OK\nERR malformed\nOK\nERR bad_token\nERR unknown\n"
  })
}

test "a quick reply doesn't overtake slow ones on other connections" {
  with_accounts(() => {
    set_disk_fault(:slow(300ms))
    simulate(only: [], () => {
      sockets = ["RESET {ann}", "RESET {nobody}", "RESET"].map(request => {
        socket = connect()
        socket.add("{request}\n".bytes)
        wait(50ms)
        socket
      })

      expect next_reply(sockets[2]) == "ERR malformed\n"
      _ = tasks.sleep(2ms)  // The simulated network delays each packet by up to this long.
      for socket in sockets[..2] {
        expect Net.peek(socket) is :has_input and next_reply(socket) == "OK\n"
      }
    })
  })
}

// A write to this disk takes 20 ms, and the simulator makes any exchange up to 2 ms late. The token
// is mailed at a random time in the next second, so the requests go on for two.
test "neither a reset request nor the ones after it take longer if the account exists" {
  with_accounts(() => {
    for _ in 0..3 { reset(bo) }
    set_disk_fault(:slow(20ms))
    (first, socket) = (each(ann, bo, nobody), connect())
    for i in 0..20 {
      began = Clock.monotonic()
      socket.add("RESET {if i == 0 { first } else { nobody }}\n".bytes)
      expect next_reply(socket) == "OK\n"
      expect 100ms <= Clock.monotonic() - began <= 102ms
    }

    // The mail did go while those replies were being timed.
    expect tokens_sent(ann).size == if first == ann { 1 } else { 0 }
  })
}

test "adding an account waits for a slow disk even if the account exists" {
  with_accounts(() => {
    set_disk_fault(:slow(300ms))
    socket = connect()
    began = Clock.monotonic()
    socket.add("ADD {each(ann, nobody)} {staff_key}\n".bytes)
    expect next_reply(socket) == "OK\n"
    expect 300ms <= Clock.monotonic() - began <= 305ms
  })
}

// Even with no delays, the simulator adds 2 to 4 ms to a slow write, for any command or address.
test "LOCK, UNLOCK and REMOVE wait for a slow disk even if they change nothing" {
  sim.set_max_delay(0ms)
  with_server(() => {
    set_up(each(:no_account, :has_password_and_token, :locked, :removed))
    wait(1s)
    set_disk_fault(:slow(300ms))
    socket = connect()
    began = Clock.monotonic()
    socket.add("{each("LOCK", "UNLOCK", "REMOVE")} {ann} {staff_key}\n".bytes)
    expect next_reply(socket) == "OK\n"
    expect 302ms <= Clock.monotonic() - began <= 304ms
  })
}

// A write to this disk takes 20 ms, as above.
test "the notice that follows LOCK or UNLOCK doesn't slow the next replies" {
  with_server(() => {
    set_up(each(:no_account, :has_password_and_token, :locked))
    wait(1s)
    set_disk_fault(:slow(20ms))
    for command in ["LOCK", "UNLOCK", "UNLOCK", "LOCK", "LOCK"] {
      expect send_timed("{command} {ann} {staff_key}") == "OK\n"
    }
  })
}

// This disk is too slow for the hold to hide any work that a removal leaves for later.
test "neither REMOVE nor the replies after it take longer if there was an account" {
  standing = each(Standing.no_password, :has_password_and_token, :locked, :removed)
  theirs = times_of_removals(:no_account)
  for i, time in times_of_removals(standing) { expect -2ms <= time - theirs[i] <= 2ms }
}

fn times_of_removals(standing: Standing) -> List<Duration> {
  sim.set_max_delay(0ms)
  var times = List<Duration>()
  with_server(() => {
    set_up(standing)
    wait(1s)
    set_disk_fault(:slow(300ms))
    socket = connect()
    var last_reply = Clock.monotonic()
    for address in [ann, nobody, nobody] {
      socket.add("REMOVE {address} {staff_key}\n".bytes)
      expect next_reply(socket) == "OK\n"
      times.push(lap(edit last_reply))
    }
  })

  times
}

test "guessers who are made to wait hold up other replies for only two seconds" {
  with_accounts(() => {
    began = checkpoint().at
    (guesses, (other, other_time)) = tasks.all(
      () => tasks.map_index(260, i => send("guesser-{i}", "LOGIN user{i}@example.com guess")),
      () => {
        wait(500ms)
        (send("other", "RESET {ann}"), checkpoint().at)
      },
    )
    expect Set.of(guesses) == Set.of([Text("ERR bad_login"), "ERR unavailable"])
    expect other == "OK" and other_time - began <= 2_500
  })
}

test "a client that leaves or stops partway through a line holds up nobody" {
  with_accounts(() => {
    _ = write_bytes("gone", "RESET {ann}\n", 10ms)
    scenarios.close("gone")
    _ = write_bytes("silent", "RESET an", 10ms)
    expect write_bytes("other", "RESET {bo}\n", 200ms).bytes() == "OK\n"
  })
}

test "a client that doesn't read its replies holds up nobody, and is cut off" {
  set_time_limit(120s)
  with_accounts(() => {
    (deaf, other) = (connect(), connect())
    deaf.add("RESET\n".repeat(6_000).bytes)
    for _ in 0..60 {
      _ = tasks.sleep(10s)
      began = Clock.monotonic()
      other.add("RESET {nobody}\n".bytes)
      expect next_reply(other) == "OK\n" and Clock.monotonic() - began < 200ms
    }

    expect Net.peek(deaf) is :broken
  })
}

// ## Crashes and outages

// Each of these runs many times, with a different fault inside `simulate`: a crash, a power loss, a
// bad disk or trouble with the relay.

test "whatever fails, an accepted request gets a token that works, and the limit holds" {
  with_accounts(() => {
    reply = simulate(() => {
      answer = send("first", "RESET {ann}")
      wait(1s)
      answer
    })

    wait(20m, jumps: 10)
    if reply == "OK" {
      expect tokens_sent(ann).last() is some(token) and confirm(ann, token) == "OK"
    }

    for _ in 0..3 { reset(ann) }
    expect tokens_sent(ann).size <= 3
  })
}

test "whatever fails, a token is spent and a notice sent exactly when the password is set" {
  with_accounts(() => {
    token = new_token(ann)
    reply = simulate(() => send("first", "CONFIRM {ann} {token} the first password"))
    if reply != "OK" { wait(1m) }  // The change may still be on its way to the disk.

    hang_up()  // The fault may have been a crash.
    was_set = log_in(ann, "the first password") == "OK"
    expect was_set or reply != "OK"
    wait(20m, jumps: 10)
    expect notices_sent(ann).has(changed) == was_set
    expect confirm(ann, token) == if was_set { "ERR bad_token" } else { "OK" }
  })
}

test "whatever fails, an account is locked exactly when its owner is told so" {
  with_password(() => {
    token = new_token(ann)
    reply = simulate(() => {
      answer = send("first", "LOCK {ann} {staff_key}")
      wait(1s)
      answer
    })

    wait(20m, jumps: 10)
    was_locked = log_in(ann, first_password) != "OK"
    expect was_locked or reply != "OK"
    expect notices_sent(ann).has(locked) == was_locked
    expect unlock(ann) == "OK"
    expect confirm(ann, token) == if was_locked { "ERR bad_token" } else { "OK" }
  })
}

test "whatever fails, a removal takes all or nothing, and loses no notice" {
  with_password(() => {
    set_peer("relay", :status(451))
    expect lock(ann) == "OK" and unlock(ann) == "OK"
    wait(1s)
    set_peer("relay", :ok)
    expect confirm(ann, new_token(ann)) == "OK"
    token = new_token(ann)
    reply = simulate(() => {
      answer = send("first", "REMOVE {ann} {staff_key}")
      wait(1s)
      answer
    })

    wait(20m, jumps: 10)
    was_removed = log_in(ann, "a new password") != "OK"
    expect was_removed or reply != "OK"
    expect notices_sent(ann).last_items(3) == [locked, unlocked, changed]
    expect add(ann) == "OK"
    expect confirm(ann, token) == if was_removed { "ERR bad_token" } else { "OK" }
  })
}
