// Mail that's waiting holds up no other, spares the relay, and is sent even if memory is full.
import runtime
import server/scenarios { checkpoint, set_peer, wait }
import ./helpers/client {
  add, ann, bo, confirm, Connections, customer, lock, reset, reset_all, tell_customers, unlock,
}
import ./helpers/mailbox {
  changed, locked, new_token, notices_sent, only_token_works, tokens_sent, unlocked,
}
import ./helpers/picky_relay { PickyRelay, Stage }
import ./helpers/setup { crash, refuse, with_accounts, with_picky_relay }

with scenarios, Connections = client.new(), PickyRelay = picky_relay.new()

// ## Other people's mail

test "the wait after one account's lost mail doesn't hold up another's" {
  with_accounts(() => {
    set_peer("relay", :drop)
    reset(ann)
    set_peer("relay", :ok)
    expect confirm(bo, new_token(bo)) == "OK" and tokens_sent(ann).size == 1
  })
}

// test/run.py has a relay that keeps deferring them while it takes other mail.
test "a notice that's been deferred for days holds up no token, nor another account's notices" {
  with_accounts(() => {
    set_peer("relay", :status(451))
    expect lock(ann) == "OK" and unlock(ann) == "OK"
    wait(24h * 4, jumps: 50)
    set_peer("relay", :ok)
    expect confirm(ann, new_token(ann)) == "OK" and lock(bo) == "OK"
    wait(1s)
    expect notices_sent(bo) == [locked]
    wait(30m, jumps: 30)
    expect notices_sent(ann).last_items(3) == [locked, unlocked, changed]
  })
}

test "a token comes within five seconds behind 3,000 that the relay won't take, and they follow" {
  set_time_limit(120s)
  with_picky_relay(() => {
    refuse(:recipient, each("450 4.2.0 Mailbox busy", "550 5.1.1 No such user"), to: "customer")
    for command in ["ADD", "RESET"] { tell_customers(3_000, command) }
    wait(10s)
    reset(ann)
    wait(3s)
    expect only_token_works(ann)

    PickyRelay.mend()
    wait(15m, jumps: 15)
    for i in 0..3_000 { expect tokens_sent(customer(i)).size == 1 }
  })
}

type CrowdSize = Int where 1 <= it <= 250
type FailureCode = Int where 400 <= it <= 599
type ReplySeconds = Int where 0 <= it <= 15

// The relay may be slow to refuse, so the crowd gets time for its first tries.
test "however the relay keeps failing other people's mail, a new token or notice isn't held up" (
  crowd: CrowdSize,
  code: FailureCode,
  seconds: ReplySeconds,
  is_at_last_line: Bool,
) {
  with_picky_relay(() => {
    stage: Stage = if is_at_last_line { :last_line } else { :recipient }
    refuse(stage, "{code} No", to: "customer", delay: 1s * seconds)
    for command in ["ADD", "LOCK", "UNLOCK", "RESET"] { tell_customers(crowd, command) }
    wait(1s + 1s * seconds * crowd.ceil_div(8))

    // These are spread over the time in which the crowd's mail is tried again.
    for i in 0..20 {
      owner = "owner{i}@example.com"
      expect add(owner) == "OK" and lock(owner) == "OK" and unlock(owner) == "OK"
      reset(owner)
      expect tokens_sent(owner).size == 1 and notices_sent(owner) == [locked, unlocked]
      wait(15s)
    }
  })
}

test "a relay that's down gets no more than about a hundred retries a second, and few lines of log" {
  with_picky_relay(() => {
    refuse(:greeting, "421 Down")
    tell_customers(400, "ADD")
    since = checkpoint()
    tell_customers(400, "RESET")
    wait(5s)
    expect PickyRelay.connections() <= 400 + 6 * 100 and since.log_lines().size <= 11
  })
}

// ## Full memory

test "a token takes only the memory that was set aside when its request was taken" {
  with_accounts(() => {
    set_peer("relay", :down)
    reset(ann)
    runtime.simulate_memory_shortage(true)
    set_peer("relay", :ok)
    wait(1m)
    runtime.simulate_memory_shortage(false)
    expect only_token_works(ann)
  })
}

type BacklogSize = Int where 1 <= it <= 40
type Requested = Int where 0 <= it <= 3

// A scene's memory has no limit, so this only tells the store that it's full. test/backlog.py does
// fill it.
test "a spell of full memory refuses every address alike, and loses no mail that's owed" (
  customers: BacklogSize,
  requests: Requested,
  has_notices: Bool,
  is_restarted: Bool,
) {
  with_picky_relay(() => {
    tell_customers(customers, "ADD")
    refuse(:greeting, "421 Down")
    if has_notices {
      for command in ["LOCK", "UNLOCK"] { tell_customers(customers, command) }
    }

    for _ in 0..requests { tell_customers(customers, "RESET") }
    runtime.simulate_memory_shortage(true)
    expect reset_all().all(reply => reply == "ERR unavailable")
    wait(10s)
    if is_restarted { crash() }
    PickyRelay.mend()
    wait(1m)
    runtime.simulate_memory_shortage(false)
    wait(15m, jumps: 15)
    for i in 0..customers {
      expect tokens_sent(customer(i)).size == requests
      expect notices_sent(customer(i)) == if has_notices { [locked, unlocked] } else { [] }
    }
  })
}
