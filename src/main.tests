// These tests run the real main on a simulated network, disk and clock.
import tasks
import server/scenarios {
  checkpoint, kill, move_clock, power_loss, send_sigterm, set_disk_fault, set_peer, start,
  stored_rows, wait, write_bytes,
}

with scenarios

const staff_key = "0f1e2d3c4b5a69788796a5b4c3d2e1f0"
const ann = "ann@example.com"
const bo = "bo@example.com"
const nobody = "nobody@example.com"

fn with_server(scenario: fn()) {
  scenarios.run(
    main,
    settings: [
      "--listen",
      "127.0.0.1:8090",
      "STAFF_KEYS=sam:{staff_key}",
      "SMTP={scenarios.mail_relay_address("relay")}",
      "MAIL_FROM=accounts@example.com",
    ],
    scenario,
  )
}

// Sends a request on the named connection, which stays open. Returns the reply, which is empty if
// there wasn't one.
fn send(connection: Str, request: Str) -> Text {
  write_bytes(connection, "{request}\n", 10s).bytes().utf8_lossy().trim_end()
}

fn add(address: Str) -> Text { send("staff", "ADD {address} {staff_key}") }

// Runs `scenario` on a server where Ann and Bo have accounts.
fn with_accounts(scenario: fn()) {
  with_server(() => {
    for address in [ann, bo] { expect add(address) == "OK" }
    scenario()
  })
}

// Requests a reset, and gives its mail time to go out.
fn reset(address: Str) {
  expect send("front end", "RESET {address}") == "OK"
  wait(1s)
}

// Returns every token that the relay's double has taken for this address, oldest first.
fn tokens_sent(address: Str) -> List<Text> {
  scenarios.Checkpoint {}.outgoing_calls("MAIL {address}").map(mail => {
    token = mail.body.lines().filter_map(line => line.strip_prefix("Token: ")).first()
    Text(token else panic("the mail has no token"))
  })
}

// ## Accounts and the protocol

test "staff add an account once, however it's spelled, and it's kept" {
  with_server(() => {
    expect add(ann) == "OK"
    expect add("ANN@example.com") == "OK"
    power_loss()
    start([])
    expect stored_rows("accounts").size == 1
  })
}

test "a wrong staff key or an unknown command ends the connection, and later lines aren't run" {
  with_server(() => {
    (line, refusal) = each(("ADD {ann} guess", "ERR denied\n"), ("HELLO", "ERR unknown\n"))
    reply = write_bytes("stranger", "{line}\nADD {ann} {staff_key}\n", 1s)
    expect reply.bytes() == refusal and reply.is_closed()
    expect stored_rows("accounts").is_empty()
  })
}

test "a connection carries on after a malformed request" {
  with_server(() => {
    for line in ["ADD", "ADD {ann}", "ADD ann {staff_key}"] {
      expect send("staff", line) == "ERR malformed"
    }

    expect send("staff", "add {ann} {staff_key}\r") == "OK"
  })
}

test "a line that's too long ends the connection" {
  with_server(() => {
    reply = write_bytes("stranger", "ADD {"a".repeat(4_093)}\n", 1s)
    expect reply.bytes() == "" and reply.is_closed()
  })
}

test "an account that can't be saved is refused" {
  with_server(() => {
    set_disk_fault(:full)
    expect add(ann) == "ERR unavailable"
    set_disk_fault(:ok)
    expect add(ann) == "OK"
  })
}

// ## Requesting a reset

test "known, throttled and unknown addresses get the same bytes, and only the first gets mail" {
  with_accounts(() => {
    for _ in 0..3 { reset(bo) }
    since = checkpoint()
    for address in [ann, bo, nobody] {
      reply = write_bytes("stranger", "RESET {address}\n", 1s)
      expect reply.bytes() == "OK\n" and not reply.is_closed()
    }

    wait(1m)
    expect since.outgoing_calls("MAIL").size == 1 and tokens_sent(ann).size == 1
  })
}

test "a failing disk doesn't tell the addresses apart either" {
  with_accounts(() => {
    for _ in 0..3 { reset(bo) }
    set_disk_fault(:full)
    for address in [ann, bo, nobody] {
      expect send("stranger", "RESET {address}") == "ERR unavailable"
    }
  })
}

test "an account gets three tokens in an hour, whatever the spelling, and despite a restart" {
  with_accounts(() => {
    for address in [ann, "Ann@example.com", "ann@EXAMPLE.com", "ANN@example.com"] { reset(address) }
    expect tokens_sent(ann).size == 3

    power_loss()
    start([])
    scenarios.close("front end")
    wait(59m, jumps: 10)
    for address in [ann, ann, ann, bo] { reset(address) }
    expect tokens_sent(ann).size == 3 and tokens_sent(bo).size == 1

    wait(1m)
    reset(ann)
    expect tokens_sent(ann).size == 4
  })
}

test "a clock that jumps forward doesn't lift the limit" {
  with_accounts(() => {
    for _ in 0..3 { reset(ann) }
    move_clock(2h)
    reset(ann)
    expect tokens_sent(ann).size == 3
  })
}

test "clients that ask at once share the account's limit" {
  with_accounts(() => {
    replies = simulate(only: [], () => tasks.map_index(5, i => send("client-{i}", "RESET {ann}")))
    expect replies.all(reply => reply == "OK")
    wait(5s)
    expect tokens_sent(ann).size == 3
  })
}

test "requests outlast a relay's outage and restarts, and are still limited when it's back" {
  with_accounts(() => {
    set_peer("relay", :down)
    for _ in 0..2 {
      for _ in 0..4 { reset(ann) }
      kill()
      start([])
      scenarios.close("front end")
    }

    expect tokens_sent(ann).is_empty()
    set_peer("relay", :ok)
    wait(20m, jumps: 20)
    expect tokens_sent(ann).size == 3
  })
}

test "the server won't start with its mail going to the log" {
  with_server(() => {
    send_sigterm()
    since = checkpoint()
    start(["SMTP=log"])
    expect since.exit_codes() == [2] and since.was_logged("would put tokens in the log")
  })
}
