// LOCK and UNLOCK. Where REMOVE has to behave in the same way, a scene here tries it too.
import tasks
import server/scenarios { checkpoint, move_clock, set_disk_fault, set_peer, wait, write_bytes }
import ./helpers/client {
  add, ann, bo, confirm, Connections, lock, log_in, next_reply, reset, send, send_all, staff_key,
  unlock,
}
import ./helpers/mailbox { changed, locked, new_token, notices_sent, tokens_sent, unlocked }
import ./helpers/picky_relay { PickyRelay }
import ./helpers/setup {
  crash, cut_power, first_password, is_saved, old_secrets_are_dead, with_password,
}

with scenarios, Connections = client.new(), PickyRelay = picky_relay.new()

test "a lock ends the password and the token for good, and after UNLOCK the owner resets as usual" {
  with_password(() => {
    second = new_token(ann)
    since = checkpoint()
    expect send("staff", "lock Ann@Example.com {staff_key}") == "OK"
    wait(1s)
    expect notices_sent(ann) == [changed, locked]
    expect since.log_lines() is [line] and line.ends_with(`LOCK "ann@example.com" by sam`)
    expect old_secrets_are_dead(second)

    for _ in 0..3 { reset(ann) }
    expect lock(ann) == "OK" and add(ann) == "OK"
    wait(1m)
    expect since.outgoing_calls("MAIL").size == 1
    crash()
    expect old_secrets_are_dead(second)

    expect unlock(ann) == "OK" and old_secrets_are_dead(second)
    expect notices_sent(ann) == [changed, locked, unlocked]
    expect confirm(ann, new_token(ann), "a brand new password") == "OK"
    expect log_in(ann, "a brand new password") == "OK"

    expect lock(ann) == "OK" and unlock(ann) == "OK"
    reset(ann)
    wait(1m)
    expect notices_sent(ann) == [changed, locked, unlocked, changed, locked, unlocked]
    expect tokens_sent(ann).size == 3
    expect since.places_reached(staff_key).is_empty()
  })
}

test "neither time nor a power cut lifts a lock" {
  with_password(() => {
    expect lock(ann) == "OK"
    cut_power()
    wait(24h * 40, jumps: 10)
    reset(ann)
    expect tokens_sent(ann).size == 1 and log_in(ann, first_password) == "ERR bad_login"
  })
}

test "LOCK, UNLOCK and REMOVE of an unknown address are logged, and leave no mark" {
  with_password(() => {
    command = each("LOCK", "UNLOCK", "REMOVE")
    since = checkpoint()
    expect send("staff", "{command} {bo} {staff_key}") == "OK"
    wait(1m)
    expect since.log_lines() is [line] and line.ends_with(" {command} \"{bo}\" by sam")
    expect since.outgoing_calls("MAIL").is_empty()
    expect not is_saved(bo)
    expect log_in(ann, first_password) == "OK"

    expect add(bo) == "OK" and confirm(bo, new_token(bo)) == "OK"
    expect log_in(bo, "a new password") == "OK" and notices_sent(bo) == [changed]
  })
}

test "a refused LOCK or REMOVE, or UNLOCK of an account that isn't locked, changes and mails nothing" {
  with_password(() => {
    command = each("LOCK", "REMOVE")
    token = new_token(ann)
    since = checkpoint()
    expect send("staff", "{command} {ann}") == "ERR malformed"
    reply = write_bytes("staff", "{command} {ann} wrong\n", 1s)
    expect reply.bytes() == "ERR denied\n" and reply.is_closed()
    expect not since.was_logged(command)
    expect unlock(ann) == "OK" and confirm(ann, token, "short") == "ERR bad_password"
    wait(1m)
    expect since.outgoing_calls("MAIL").is_empty()
    expect log_in(ann, first_password) == "OK" and confirm(ann, token) == "OK"
  })
}

// ## Requests that overlap a lock

test "a request that was waiting when the account was locked gets no token" {
  with_password(() => {
    set_peer("relay", :down)
    expect send("front end", "RESET {ann}") == "OK" and lock(ann) == "OK"
    wait(5m)
    set_peer("relay", :ok)
    wait(20m, jumps: 20)
    expect notices_sent(ann) == [changed, locked] and tokens_sent(ann).size == 1
  })
}

test "requests that are dropped because of a lock don't count against the three" {
  with_password(() => {
    set_peer("relay", :down)
    for _ in 0..each(1, 2, 4) { reset(ann) }
    expect lock(ann) == "OK"
    for _ in 0..3 { reset(ann) }
    set_peer("relay", :ok)
    wait(20m, jumps: 20)

    expect unlock(ann) == "OK" and tokens_sent(ann).size == 1
    for _ in 0..3 { reset(ann) }
    expect tokens_sent(ann).size == 3

    // No more was given back than was dropped, which only shows once the saved times are past.
    move_clock(2h)
    reset(ann)
    expect tokens_sent(ann).size == 3
  })
}

// The gaps put the staff's command at each point of the second in which the token is mailed.
test "a lock or a removal that comes while the relay is taking a token's mail stops that token" {
  with_password(() => {
    (shut, reopen) = each(("LOCK", "UNLOCK"), ("REMOVE", "ADD"))
    set_disk_fault(:slow(300ms))
    gap = 50ms * each(0..36)
    for socket in send_all(["RESET {ann}", "{shut} {ann} {staff_key}"], gap) {
      expect next_reply(socket) == "OK\n"
    }

    set_disk_fault(:ok)
    wait(20m, jumps: 20)
    expect send("staff", "{reopen} {ann} {staff_key}") == "OK"
    for token in tokens_sent(ann) { expect confirm(ann, token) == "ERR bad_token" }

    for _ in 0..3 { reset(ann) }
    expect tokens_sent(ann).size == 3
  })
}

test "whichever wins a race with LOCK, no password or token outlives it" {
  with_password(() => {
    token = new_token(ann)
    requests: List<Text> = [
      "CONFIRM {ann} {token} the thief's password",
      "RESET {ann}",
      "LOCK {ann} {staff_key}",
    ]
    replies = simulate(only: [], () => tasks.map_index(3, i => send("client-{i}", requests[i])))
    wait(10m, jumps: 10)
    expect replies[2] == "OK"
    expect notices_sent(ann)[1..] == if replies[0] == "OK" { [changed, locked] } else { [locked] }

    tokens = tokens_sent(ann)
    for _ in 0..2 {
      expect log_in(ann, "the thief's password") == "ERR bad_login"
      for sent in tokens { expect confirm(ann, sent) == "ERR bad_token" }
      expect unlock(ann) == "OK"
    }
  })
}
