// REMOVE, and the new account that a later ADD makes.
import tasks
import server/scenarios { checkpoint, set_peer, stored_rows, wait }
import ./helpers/client {
  add, ann, bo, confirm, Connections, lock, log_in, remove, reset, send, send_timed, staff_key,
  unlock,
}
import ./helpers/mailbox {
  changed, locked, mails_sent, new_token, notices_sent, tokens_sent, unlocked,
}
import ./helpers/picky_relay { PickyRelay, Stage }
import ./helpers/setup {
  crash, is_saved, old_secrets_are_dead, refuse, with_accounts, with_password, with_picky_relay,
}

with scenarios, Connections = client.new(), PickyRelay = picky_relay.new()

test "a removal ends the password and the token for good, even if the address is added again" {
  with_password(() => {
    second = new_token(ann)
    since = checkpoint()
    expect send("staff", "remove Ann@Example.com {staff_key}") == "OK"
    expect since.log_lines() is [line] and line.ends_with(`REMOVE "ann@example.com" by sam`)
    expect old_secrets_are_dead(second)

    reset(ann)
    expect unlock(ann) == "OK" and lock(ann) == "OK" and remove(ann) == "OK"
    wait(1m)
    crash()
    expect old_secrets_are_dead(second)

    expect add(ann) == "OK" and old_secrets_are_dead(second)
    expect since.outgoing_calls("MAIL").is_empty()
    expect confirm(ann, new_token(ann), "a brand new password") == "OK"
    expect log_in(ann, "a brand new password") == "OK"
    expect notices_sent(ann) == [changed, changed]
    expect since.places_reached(staff_key).is_empty()
  })
}

test "a new account isn't locked, whether LOCK came before the removal or after it" {
  with_password(() => {
    was_locked_first = each(true, false)
    if was_locked_first { expect lock(ann) == "OK" }
    expect remove(ann) == "OK"
    if not was_locked_first { expect lock(ann) == "OK" }

    expect add(ann) == "OK"
    wait(1m)
    expect notices_sent(ann)[1..] == if was_locked_first { [locked] } else { [] }
    expect confirm(ann, new_token(ann)) == "OK" and log_in(ann, "a new password") == "OK"
  })
}

test "whichever wins a race with REMOVE and ADD, no old password or token outlives it" {
  with_password(() => {
    token = new_token(ann)
    requests: List<Text> = [
      "CONFIRM {ann} {token} the thief's password",
      "REMOVE {ann} {staff_key}",
      "ADD {ann} {staff_key}",
    ]
    replies = simulate(only: [], () => tasks.map_index(3, i => send("client-{i}", requests[i])))
    wait(1m)
    expect replies[1..] == ["OK", "OK"]
    expect notices_sent(ann)[1..] == if replies[0] == "OK" { [changed] } else { [] }

    for _ in 0..2 {
      expect log_in(ann, "the thief's password") == "ERR bad_login" and old_secrets_are_dead(token)
      expect add(ann) == "OK"
    }
  })
}

// ## Mail that was waiting

test "notices that were waiting at a removal still go out in order, and a request doesn't" {
  with_password(() => {
    set_peer("relay", :down)
    expect send("front end", "RESET {ann}") == "OK"
    expect lock(ann) == "OK" and unlock(ann) == "OK" and remove(ann) == "OK"
    crash()
    wait(each(5m, 3h), jumps: 30)
    set_peer("relay", :ok)
    wait(20m, jumps: 20)
    expect notices_sent(ann) == [changed, locked, unlocked] and tokens_sent(ann).size == 1

    wait(1h, jumps: 10)
    expect stored_rows("accounts").is_empty()
  })
}

test "a new account's notices go after the removed one's" {
  with_password(() => {
    set_peer("relay", :down)
    expect lock(ann) == "OK" and remove(ann) == "OK" and add(ann) == "OK"
    expect lock(ann) == "OK" and unlock(ann) == "OK"
    set_peer("relay", :ok)
    wait(20m, jumps: 20)
    expect notices_sent(ann) == [changed, locked, locked, unlocked]
  })
}

// ## The limit of three tokens

test "removing an account and adding it again doesn't get its owner a fourth token in the hour" {
  with_accounts(() => {
    for _ in 0..3 { reset(ann) }
    expect remove(ann) == "OK"
    if each(false, true) { crash() }
    wait(59m, jumps: 10)
    expect add(ann) == "OK"
    for _ in 0..3 { reset(ann) }
    expect tokens_sent(ann).size == 3

    wait(1m)
    expect confirm(ann, new_token(ann)) == "OK"
  })
}

test "a new account at once gets no fourth token, and gets one 61 minutes after the third" {
  with_accounts(() => {
    for _ in 0..3 { reset(ann) }
    expect remove(ann) == "OK" and add(ann) == "OK"
    reset(ann)
    wait(61m, jumps: 10)
    expect tokens_sent(ann).size == 3

    expect confirm(ann, new_token(ann)) == "OK"
  })
}

test "a removed account's requests that got no token don't count against a new one" {
  with_accounts(() => {
    set_peer("relay", :down)
    for _ in 0..3 { reset(ann) }
    expect remove(ann) == "OK"
    for _ in 0..3 { reset(ann) }
    set_peer("relay", :ok)
    wait(20m, jumps: 20)

    expect add(ann) == "OK" and tokens_sent(ann).is_empty()
    for _ in 0..4 { reset(ann) }
    expect tokens_sent(ann).size == 3
  })
}

// ## Deleting the address

test "an hour after its removal nothing of an account is saved, unless it's been added again" {
  with_accounts(() => {
    for address in [ann, bo] {
      expect confirm(address, new_token(address)) == "OK" and remove(address) == "OK"
    }

    expect add(bo) == "OK"
    if each(false, true) { crash() }
    wait(61m, jumps: 10)
    expect not is_saved(ann)

    expect add(ann) == "OK"
    for address in [ann, bo] { expect confirm(address, new_token(address)) == "OK" }
  })
}

test "a request whose mail never went doesn't keep a removed address in the data" {
  with_picky_relay(() => {
    (stage, reply) = each((Stage.recipient, "550 5.1.1 No such user"), (:greeting, "421 Down"))
    refuse(stage, reply)
    reset(ann)
    wait(each(1m, 2h), jumps: 24)
    expect is_saved(ann) and remove(ann) == "OK"
    if each(false, true) { crash() }
    wait(61m, jumps: 12)
    expect not is_saved(ann) and mails_sent(ann).is_empty()
  })
}

type Deed = request | lock | replace_account | crash
type RelayMood = well | refusing(Stage) | deferring(Stage)
data Episode { relay: RelayMood, deed: Deed, minutes_after: u8 }
type History = List<Episode> where it.size <= 5

test "whatever came before, no row has an address 61 minutes after its removal" (history: History) {
  with_picky_relay(() => {
    for episode in history {
      match episode.relay {
        :well => PickyRelay.mend()
        :refusing(stage) => refuse(stage, "550 No")
        :deferring(stage) => refuse(stage, "450 Not now")
      }

      match episode.deed {
        :request => expect send_timed("RESET {ann}") == "OK\n"
        :lock => expect send_timed("LOCK {ann} {staff_key}") == "OK\n"
        :replace_account => for command in ["REMOVE", "ADD"] {
          expect send_timed("{command} {ann} {staff_key}") == "OK\n"
        }
        :crash => crash()
      }

      wait(1m * Int(episode.minutes_after), jumps: 5)
    }

    expect is_saved(ann) and send_timed("REMOVE {ann} {staff_key}") == "OK\n"
    if history.any(episode => episode.deed is :lock) { PickyRelay.mend() }  // Notices may keep it.
    wait(61m, jumps: 12)
    expect not is_saved(ann)
  })
}
