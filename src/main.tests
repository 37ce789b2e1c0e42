// These tests run the real main on a simulated network, disk and clock.
import tasks
import server/scenarios { checkpoint, set_disk_fault, set_peer, wait, write_bytes }
import ./scenes/helpers/client {
  add, ann, bo, confirm, connect, Connections, hang_up, lock, log_in, next_reply, nobody, reset,
  send, staff_key, unlock,
}
import ./scenes/helpers/mailbox { changed, locked, new_token, notices_sent, tokens_sent, unlocked }
import ./scenes/helpers/picky_relay { PickyRelay }
import ./scenes/helpers/setup { first_password, with_accounts, with_password }

with scenarios, Connections = client.new(), PickyRelay = picky_relay.new()

// ## Order and timing

test "a connection's replies are in order, whether its requests are slow or quick" {
  with_accounts(() => {
    token = new_token(ann)
    set_disk_fault(:slow(300ms))
    requests =
      "CONFIRM {ann} {token} a new password\nRESET\nRESET {nobody}\nCONFIRM {ann} {token} x\nBYE\n"
    replies = scenarios.write_bytes_until("client", requests, 10s, reply => reply.is_closed())
    expect replies.bytes() == "OK\nERR malformed\nOK\nERR bad_token\nERR unknown\n"
  })
}

test "a quick reply doesn't overtake slow ones on other connections" {
  with_accounts(() => {
    set_disk_fault(:slow(300ms))
    simulate(only: [], () => {
      sockets = ["RESET {ann}", "RESET {nobody}", "RESET"].map(request => {
        socket = connect()
        socket.add("{request}\n".bytes)
        wait(50ms)
        socket
      })

      expect next_reply(sockets[2]) == "ERR malformed\n"
      _ = tasks.sleep(2ms)  // The simulated network delays each packet by up to this long.
      for socket in sockets[..2] {
        expect Net.peek(socket) is :has_input and next_reply(socket) == "OK\n"
      }
    })
  })
}

test "guessers who are made to wait hold up other replies for only two seconds" {
  with_accounts(() => {
    began = checkpoint().at
    (guesses, (other, other_time)) = tasks.all(
      () => tasks.map_index(260, i => send("guesser-{i}", "LOGIN user{i}@example.com guess")),
      () => {
        wait(500ms)
        (send("other", "RESET {ann}"), checkpoint().at)
      },
    )
    expect Set.of(guesses) == Set.of([Text("ERR bad_login"), "ERR unavailable"])
    expect other == "OK" and other_time - began <= 2_500
  })
}

test "a client that leaves or stops partway through a line holds up nobody" {
  with_accounts(() => {
    _ = write_bytes("gone", "RESET {ann}\n", 10ms)
    scenarios.close("gone")
    _ = write_bytes("silent", "RESET an", 10ms)
    expect write_bytes("other", "RESET {bo}\n", 200ms).bytes() == "OK\n"
  })
}

test "a client that doesn't read its replies holds up nobody, and is cut off" {
  set_time_limit(120s)
  with_accounts(() => {
    (deaf, other) = (connect(), connect())
    deaf.add("RESET\n".repeat(6_000).bytes)
    for _ in 0..60 {
      _ = tasks.sleep(10s)
      began = Clock.monotonic()
      other.add("RESET {nobody}\n".bytes)
      expect next_reply(other) == "OK\n" and Clock.monotonic() - began < 200ms
    }

    expect Net.peek(deaf) is :broken
  })
}

// ## Crashes and outages

// Each of these runs many times, with a different fault inside `simulate`: a crash, a power loss, a
// bad disk or trouble with the relay.

test "whatever fails, an accepted request gets a token that works, and the limit holds" {
  with_accounts(() => {
    reply = simulate(() => {
      answer = send("first", "RESET {ann}")
      wait(1s)
      answer
    })

    wait(20m, jumps: 10)
    if reply == "OK" {
      expect tokens_sent(ann).last() is some(token) and confirm(ann, token) == "OK"
    }

    for _ in 0..3 { reset(ann) }
    expect tokens_sent(ann).size <= 3
  })
}

test "whatever fails, a token is spent and a notice sent exactly when the password is set" {
  with_accounts(() => {
    token = new_token(ann)
    reply = simulate(() => send("first", "CONFIRM {ann} {token} the first password"))
    if reply != "OK" { wait(1m) }  // The change may still be on its way to the disk.

    hang_up()  // The fault may have been a crash.
    was_set = log_in(ann, "the first password") == "OK"
    expect was_set or reply != "OK"
    wait(20m, jumps: 10)
    expect notices_sent(ann).has(changed) == was_set
    expect confirm(ann, token) == if was_set { "ERR bad_token" } else { "OK" }
  })
}

test "whatever fails, an account is locked exactly when its owner is told so" {
  with_password(() => {
    token = new_token(ann)
    reply = simulate(() => {
      answer = send("first", "LOCK {ann} {staff_key}")
      wait(1s)
      answer
    })

    wait(20m, jumps: 10)
    was_locked = log_in(ann, first_password) != "OK"
    expect was_locked or reply != "OK"
    expect notices_sent(ann).has(locked) == was_locked
    expect unlock(ann) == "OK"
    expect confirm(ann, token) == if was_locked { "ERR bad_token" } else { "OK" }
  })
}

test "whatever fails, a removal takes all or nothing, and loses no notice" {
  with_password(() => {
    set_peer("relay", :status(451))
    expect lock(ann) == "OK" and unlock(ann) == "OK"
    wait(1s)
    set_peer("relay", :ok)
    expect confirm(ann, new_token(ann)) == "OK"
    token = new_token(ann)
    reply = simulate(() => {
      answer = send("first", "REMOVE {ann} {staff_key}")
      wait(1s)
      answer
    })

    wait(20m, jumps: 10)
    was_removed = log_in(ann, "a new password") != "OK"
    expect was_removed or reply != "OK"
    expect notices_sent(ann).last_items(3) == [locked, unlocked, changed]
    expect add(ann) == "OK"
    expect confirm(ann, token) == if was_removed { "ERR bad_token" } else { "OK" }
  })
}
