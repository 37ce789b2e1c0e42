// How a connection treats lines that are wrong, and how it ends.
import tasks
import server/scenarios { checkpoint, send_sigterm, set_disk_fault, stored_rows, wait, write_bytes }
import ./helpers/client { ann, Connections, send, staff_key }
import ./helpers/picky_relay { PickyRelay }
import ./helpers/setup { with_accounts, with_server }

with scenarios, Connections = client.new(), PickyRelay = picky_relay.new()

test "a wrong staff key or an unknown command ends the connection, and later lines aren't run" {
  with_server(() => {
    (line, refusal) = each(
      ("ADD {ann} guess", "ERR denied\n"),
      ("LOCK {ann} guess", "ERR denied\n"),
      ("UNLOCK {ann} guess", "ERR denied\n"),
      ("REMOVE {ann} guess", "ERR denied\n"),
      ("HELLO", "ERR unknown\n"),
    )
    reply = write_bytes("stranger", "{line}\nADD {ann} {staff_key}\n", 1s)
    expect reply.bytes() == refusal and reply.is_closed()
    expect stored_rows("accounts").is_empty()
  })
}

test "a connection carries on after a malformed request" {
  with_server(() => {
    command: Text = each("ADD", "LOCK", "UNLOCK", "REMOVE")
    for line in [command, "{command} {ann}", "{command} ann {staff_key}"] {
      expect send("staff", line) == "ERR malformed"
    }

    expect send("staff", "{command.lower_ascii()} {ann} {staff_key}\r") == "OK"
  })
}

test "a line that's too long ends the connection" {
  with_server(() => {
    reply = write_bytes("stranger", "ADD {"a".repeat(4_093)}\n", 1s)
    expect reply.bytes() == "" and reply.is_closed()
  })
}

test "a shutdown answers a request that has begun" {
  with_accounts(() => {
    set_disk_fault(:slow(1s))
    since = checkpoint()
    (reply, _) = tasks.all(
      () => send("front end", "RESET {ann}"),
      () => {
        wait(100ms)
        send_sigterm()
      },
    )

    expect reply == "OK" and since.exit_codes() == [0]
  })
}
