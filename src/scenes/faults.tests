// Each of these runs many times, with a different fault inside `simulate`: a crash, a power loss, a
// bad disk or trouble with the relay.
import server/scenarios { set_peer, wait }
import ./helpers/client {
  add, ann, confirm, Connections, hang_up, lock, log_in, reset, send, staff_key, unlock,
}
import ./helpers/mailbox { changed, locked, new_token, notices_sent, tokens_sent, unlocked }
import ./helpers/picky_relay { PickyRelay }
import ./helpers/setup { first_password, with_accounts, with_password }

with scenarios, Connections = client.new(), PickyRelay = picky_relay.new()

test "whatever fails, an accepted request gets a token that works, and the limit holds" {
  with_accounts(() => {
    reply = simulate(() => {
      answer = send("first", "RESET {ann}")
      wait(1s)
      answer
    })

    wait(20m, jumps: 10)
    if reply == "OK" {
      expect tokens_sent(ann).last() is some(token) and confirm(ann, token) == "OK"
    }

    for _ in 0..3 { reset(ann) }
    expect tokens_sent(ann).size <= 3
  })
}

test "whatever fails, a token is spent and a notice sent exactly when the password is set" {
  with_accounts(() => {
    token = new_token(ann)
    reply = simulate(() => send("first", "CONFIRM {ann} {token} the first password"))
    if reply != "OK" { wait(1m) }  // The change may still be on its way to the disk.

    hang_up()  // The fault may have been a crash.
    was_set = log_in(ann, "the first password") == "OK"
    expect was_set or reply != "OK"
    wait(20m, jumps: 10)
    expect notices_sent(ann).has(changed) == was_set
    expect confirm(ann, token) == if was_set { "ERR bad_token" } else { "OK" }
  })
}

test "whatever fails, an account is locked exactly when its owner is told so" {
  with_password(() => {
    token = new_token(ann)
    reply = simulate(() => {
      answer = send("first", "LOCK {ann} {staff_key}")
      wait(1s)
      answer
    })

    wait(20m, jumps: 10)
    was_locked = log_in(ann, first_password) != "OK"
    expect was_locked or reply != "OK"
    expect notices_sent(ann).has(locked) == was_locked
    expect unlock(ann) == "OK"
    expect confirm(ann, token) == if was_locked { "ERR bad_token" } else { "OK" }
  })
}

test "whatever fails, a removal takes all or nothing, and loses no notice" {
  with_password(() => {
    set_peer("relay", :status(451))
    expect lock(ann) == "OK" and unlock(ann) == "OK"
    wait(1s)
    set_peer("relay", :ok)
    expect confirm(ann, new_token(ann)) == "OK"
    token = new_token(ann)
    reply = simulate(() => {
      answer = send("first", "REMOVE {ann} {staff_key}")
      wait(1s)
      answer
    })

    wait(20m, jumps: 10)
    was_removed = log_in(ann, "a new password") != "OK"
    expect was_removed or reply != "OK"
    expect notices_sent(ann).last_items(3) == [locked, unlocked, changed]
    expect add(ann) == "OK"
    expect confirm(ann, token) == if was_removed { "ERR bad_token" } else { "OK" }
  })
}
