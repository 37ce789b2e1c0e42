// Replies leave in the order of their requests, and no client can hold up the line for long.
import tasks
import server/scenarios { checkpoint, set_disk_fault, wait, write_bytes }
import ./helpers/client { ann, bo, connect, Connections, next_reply, nobody, send }
import ./helpers/mailbox { new_token }
import ./helpers/picky_relay { PickyRelay }
import ./helpers/setup { with_accounts }

with scenarios, Connections = client.new(), PickyRelay = picky_relay.new()

test "a connection's replies are in order, whether its requests are slow or quick" {
  with_accounts(() => {
    token = new_token(ann)
    set_disk_fault(:slow(300ms))
    requests =
      "CONFIRM {ann} {token} a new password\nRESET\nRESET {nobody}\nCONFIRM {ann} {token} x\nBYE\n"
    replies = scenarios.write_bytes_until("client", requests, 10s, reply => reply.is_closed())
    expect replies.bytes() == "OK\nERR malformed\nOK\nERR bad_token\nERR unknown\n"
  })
}

test "a quick reply doesn't overtake slow ones on other connections" {
  with_accounts(() => {
    set_disk_fault(:slow(300ms))
    simulate(only: [], () => {
      sockets = ["RESET {ann}", "RESET {nobody}", "RESET"].map(request => {
        socket = connect()
        socket.add("{request}\n".bytes)
        wait(50ms)
        socket
      })

      expect next_reply(sockets[2]) == "ERR malformed\n"
      _ = tasks.sleep(2ms)  // The simulated network delays each packet by up to this long.
      for socket in sockets[..2] {
        expect Net.peek(socket) is :has_input and next_reply(socket) == "OK\n"
      }
    })
  })
}

test "guessers who are made to wait hold up other replies for only two seconds" {
  with_accounts(() => {
    began = checkpoint().at
    (guesses, (other, other_time)) = tasks.all(
      () => tasks.map_index(260, i => send("guesser-{i}", "LOGIN user{i}@example.com guess")),
      () => {
        wait(500ms)
        (send("other", "RESET {ann}"), checkpoint().at)
      },
    )
    expect Set.of(guesses) == Set.of([Text("ERR bad_login"), "ERR unavailable"])
    expect other == "OK" and other_time - began <= 2_500
  })
}

test "a client that leaves or stops partway through a line holds up nobody" {
  with_accounts(() => {
    _ = write_bytes("gone", "RESET {ann}\n", 10ms)
    scenarios.close("gone")
    _ = write_bytes("silent", "RESET an", 10ms)
    expect write_bytes("other", "RESET {bo}\n", 200ms).bytes() == "OK\n"
  })
}

test "a client that doesn't read its replies holds up nobody, and is cut off" {
  set_time_limit(120s)
  with_accounts(() => {
    (deaf, other) = (connect(), connect())
    deaf.add("RESET\n".repeat(6_000).bytes)
    for _ in 0..60 {
      _ = tasks.sleep(10s)
      began = Clock.monotonic()
      other.add("RESET {nobody}\n".bytes)
      expect next_reply(other) == "OK\n" and Clock.monotonic() - began < 200ms
    }

    expect Net.peek(deaf) is :broken
  })
}
