// RESET: its one reply, the queue that it joins, and the limit of three in an hour.
import tasks
import server/jobs
import server/saved_state
import server/scenarios { checkpoint, set_disk_fault, set_peer, start, wait, write_bytes }
import /src/main
import /src/state { database }
import ./helpers/client { add, ann, bo, Connections, nobody, reset, reset_all, send }
import ./helpers/mailbox { new_token, tokens_sent }
import ./helpers/picky_relay { PickyRelay }
import ./helpers/setup { crash, cut_power, settings, with_accounts }

with scenarios, Connections = client.new(), PickyRelay = picky_relay.new()

// ## The reply

test "known, throttled and unknown addresses get the same bytes, and only the first gets mail" {
  with_accounts(() => {
    for _ in 0..3 { reset(bo) }
    since = checkpoint()
    for address in [ann, bo, nobody] {
      reply = write_bytes("stranger", "RESET {address}\n", 1s)
      expect reply.bytes() == "OK\n" and not reply.is_closed()
    }

    wait(1m)
    expect since.outgoing_calls("MAIL").size == 1 and tokens_sent(ann).size == 1
  })
}

test "a failing disk doesn't tell the addresses apart either" {
  with_accounts(() => {
    for _ in 0..3 { reset(bo) }
    set_disk_fault(:full)
    for address in [ann, bo, nobody] {
      expect send("stranger", "RESET {address}") == "ERR unavailable"
    }
  })
}

// ## The limit

test "an account gets three tokens in an hour, whatever the spelling, and despite a restart" {
  with_accounts(() => {
    for address in [ann, "Ann@example.com", "ann@EXAMPLE.com", "ANN@example.com"] { reset(address) }
    expect tokens_sent(ann).size == 3

    cut_power()
    wait(59m, jumps: 10)
    for address in [ann, ann, ann, bo] { reset(address) }
    expect tokens_sent(ann).size == 3 and tokens_sent(bo).size == 1

    wait(1m)
    reset(ann)
    expect tokens_sent(ann).size == 4
  })
}

test "clients that ask at once share the account's limit" {
  with_accounts(() => {
    replies = simulate(only: [], () => tasks.map_index(5, i => send("client-{i}", "RESET {ann}")))
    expect replies.all(reply => reply == "OK")
    wait(5s)
    expect tokens_sent(ann).size == 3
  })
}

test "requests outlast a relay's outage and restarts, and are still limited when it's back" {
  with_accounts(() => {
    set_peer("relay", :down)
    for _ in 0..2 {
      for _ in 0..4 { reset(ann) }
      crash()
    }

    expect tokens_sent(ann).is_empty()
    set_peer("relay", :ok)
    wait(20m, jumps: 20)
    expect tokens_sent(ann).size == 3
  })
}

// ## A full queue

// This stands for the queue in resets.stet.
data Requests {}
Requests is jobs.Queue { name = "requests" }

// With FLOOD set, this fills the queue before the server starts, since sending that many requests
// would take too long. slow/flood.py does send them.
fn flooded_main() -> u8 {
  if Env.get("FLOOD") is not none {
    fill_queue() catch e { panic("can't fill the queue: {e}") }
  }

  main.main()
}

fn fill_queue() {
  with saved_state.Store = database.open() {
    database.upkeep().run(() => state.change_queues(database, tx => {
      for _ in 0..100_500 { Requests {}.add(edit tx, "everyone", "flood@example.com") }
    }))
  }
}

test "a full queue refuses every address alike, and takes requests again as it drains" {
  set_time_limit(120s)
  scenarios.run(flooded_main, settings: settings(), () => {
    for address in [ann, bo] { expect add(address) == "OK" }
    for _ in 0..2 { reset(bo) }
    token = new_token(bo)
    set_disk_fault(:slow(300ms))  // so that the queue drains by about 100 a second
    start(["FLOOD=1"])

    since = checkpoint()
    expect reset_all().all(reply => reply == "ERR unavailable")
    expect since.log_lines().count(line => line.contains("too many reset requests")) == 3

    // A token that has already been sent still works.
    expect send("owner", "CONFIRM {bo} {token} a new password") == "OK"

    wait(10s)
    expect reset_all().all(reply => reply == "OK")
  })
}
