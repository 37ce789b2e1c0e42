// How a connection treats lines that are wrong, and how it ends.
import net
import tasks
import server/scenarios { checkpoint, send_sigterm, set_disk_fault, stored_rows, wait, write_bytes }
import ./helpers/client {
  ann, confirm, connect, Connections, log_in, next_reply, nobody, send, staff_key,
}
import ./helpers/mailbox { mails_sent, new_token }
import ./helpers/picky_relay { PickyRelay }
import ./helpers/setup { with_accounts, with_server }

with scenarios, Connections = client.new(), PickyRelay = picky_relay.new()

// Waits for the server to close this socket, and expects it to write nothing first.
fn time_until_closed(socket: net.Conn, since: MonotonicTime) -> Duration {
  expect (socket.next() catch _ { none }) is none
  Clock.monotonic() - since
}

test "a wrong staff key or an unknown command ends the connection, and later lines aren't run" {
  with_server(() => {
    (line, refusal) = each(
      ("ADD {ann} guess", "ERR denied\n"),
      ("LOCK {ann} guess", "ERR denied\n"),
      ("UNLOCK {ann} guess", "ERR denied\n"),
      ("REMOVE {ann} guess", "ERR denied\n"),
      ("HELLO", "ERR unknown\n"),
    )
    reply = write_bytes("stranger", "{line}\nADD {ann} {staff_key}\n", 1s)
    expect reply.bytes() == refusal and reply.is_closed()
    expect stored_rows("accounts").is_empty()
  })
}

test "an empty line is an unknown command" {
  with_accounts(() => {
    reply = write_bytes("stranger", "\nRESET {ann}\n", 1s)
    expect reply.bytes() == "ERR unknown\n" and reply.is_closed()
    wait(1m)
    expect mails_sent(ann).is_empty()
  })
}

test "a connection carries on after a malformed request" {
  with_server(() => {
    command: Text = each("ADD", "LOCK", "UNLOCK", "REMOVE")
    for line in [command, "{command} {ann}", "{command} ann {staff_key}"] {
      expect send("staff", line) == "ERR malformed"
    }

    expect send("staff", "{command.lower_ascii()} {ann} {staff_key}\r") == "OK"
  })
}

test "a stray space, a missing password or a byte that isn't UTF-8 is malformed" {
  with_accounts(() => {
    token = new_token(ann)
    for line in ["RESET {ann} ", "RESET  {ann}", "CONFIRM {ann} {token}"] {
      expect send("client", line) == "ERR malformed"
    }

    good_line = "CONFIRM {ann} {token} correct horse battery"
    expect write_bytes("client", concat([good_line, [0xFF], "\n"]), 1s).bytes() == "ERR malformed\n"
    expect send("client", good_line) == "OK"
  })
}

test "a line that's too long ends the connection" {
  with_server(() => {
    reply = write_bytes("stranger", "ADD {"a".repeat(4_093)}\n", 1s)
    expect reply.bytes() == "" and reply.is_closed()
  })
}

test "a line that's never finished gets no reply, and does nothing" {
  with_accounts(() => {
    token = new_token(ann)
    (closing, waiting, began) = (connect(), connect(), Clock.monotonic())
    unfinished = "CONFIRM {ann} {token} correct horse"
    closing.add(unfinished.bytes)
    waiting.add(unfinished.bytes)
    _ = Net.shutdown(closing)
    expect time_until_closed(closing, began) < 1s
    expect 30s <= time_until_closed(waiting, began) < 31s
    expect log_in(ann, "correct horse") == "ERR bad_login" and confirm(ann, token) == "OK"
  })
}

test "only a first line is taken for HTTP, and an idle connection is closed after five minutes" {
  with_accounts(() => {
    line = "LOGIN {ann} HTTP/1.1\n"
    reply = write_bytes("browser", line, 1s)
    expect reply.bytes() == "" and reply.is_closed()

    socket = connect()
    socket.add("RESET {nobody}\n".bytes)
    expect next_reply(socket) == "OK\n"
    socket.add(line.bytes)
    expect next_reply(socket) == "ERR bad_login\n"
    expect 299s < time_until_closed(socket, Clock.monotonic()) < 301s
  })
}

test "a shutdown answers a request that has begun" {
  with_accounts(() => {
    set_disk_fault(:slow(1s))
    since = checkpoint()
    (reply, _) = tasks.all(
      () => send("front end", "RESET {ann}"),
      () => {
        wait(100ms)
        send_sigterm()
      },
    )

    expect reply == "OK" and since.exit_codes() == [0]
  })
}
