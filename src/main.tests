// These tests run the real main on a simulated network, disk and clock.
import server/scenarios { power_loss, set_disk_fault, start, stored_rows, write_bytes }

with scenarios

const staff_key = "0f1e2d3c4b5a69788796a5b4c3d2e1f0"
const ann = "ann@example.com"

fn with_server(scenario: fn()) {
  scenarios.run(
    main,
    settings: ["--listen", "127.0.0.1:8090", "STAFF_KEYS=sam:{staff_key}"],
    scenario,
  )
}

// Sends a request on the named connection, which stays open. Returns the reply, which is empty if
// there wasn't one.
fn send(connection: Str, request: Str) -> Text {
  write_bytes(connection, "{request}\n", 10s).bytes().utf8_lossy().trim_end()
}

fn add(address: Str) -> Text { send("staff", "ADD {address} {staff_key}") }

// ## Accounts and the protocol

test "staff add an account once, however it's spelled, and it's kept" {
  with_server(() => {
    expect add(ann) == "OK"
    expect add("ANN@example.com") == "OK"
    power_loss()
    start([])
    expect stored_rows("accounts").size == 1
  })
}

test "a wrong staff key or an unknown command ends the connection, and later lines aren't run" {
  with_server(() => {
    (line, refusal) = each(("ADD {ann} guess", "ERR denied\n"), ("HELLO", "ERR unknown\n"))
    reply = write_bytes("stranger", "{line}\nADD {ann} {staff_key}\n", 1s)
    expect reply.bytes() == refusal and reply.is_closed()
    expect stored_rows("accounts").is_empty()
  })
}

test "a connection carries on after a malformed request" {
  with_server(() => {
    for line in ["ADD", "ADD {ann}", "ADD ann {staff_key}"] {
      expect send("staff", line) == "ERR malformed"
    }

    expect send("staff", "add {ann} {staff_key}\r") == "OK"
  })
}

test "a line that's too long ends the connection" {
  with_server(() => {
    reply = write_bytes("stranger", "ADD {"a".repeat(4_093)}\n", 1s)
    expect reply.bytes() == "" and reply.is_closed()
  })
}

test "an account that can't be saved is refused" {
  with_server(() => {
    set_disk_fault(:full)
    expect add(ann) == "ERR unavailable"
    set_disk_fault(:ok)
    expect add(ann) == "OK"
  })
}
