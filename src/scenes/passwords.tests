// CONFIRM and LOGIN: which tokens set a password, and which passwords then work.
import tasks
import server/scenarios { checkpoint, set_disk_fault, set_peer, wait }
import ./helpers/client { ann, bo, confirm, Connections, log_in, nobody, reset, send }
import ./helpers/mailbox { new_token }
import ./helpers/picky_relay { PickyRelay }
import ./helpers/setup { cut_power, with_accounts }

with scenarios, Connections = client.new(), PickyRelay = picky_relay.new()

test "a reset replaces the password, and until then the old one works" {
  with_accounts(() => {
    expect confirm(ann, new_token(ann), "the first password") == "OK"
    token = new_token(ann)
    expect log_in(ann, "the first password") == "OK"

    expect confirm("ANN@example.com", token, " zweites Paßwort ") == "OK"
    expect log_in(ann, "the first password") == "ERR bad_login"
    expect log_in(ann, "zweites Paßwort") == "ERR bad_login"
    expect log_in(ann, " zweites Paßwort ") == "OK"
    expect log_in(bo, " zweites Paßwort ") == "ERR bad_login"
  })
}

test "a token works once, and only for its own account" {
  with_accounts(() => {
    (token, _) = (new_token(ann), new_token(bo))
    for address in [bo, nobody] { expect confirm(address, token) == "ERR bad_token" }
    cut_power()
    expect confirm(ann, token) == "OK"
    cut_power()
    expect confirm(ann, token, "another password") == "ERR bad_token"
    expect log_in(ann, "a new password") == "OK"
  })
}

test "a token lasts an hour" {
  with_accounts(() => {
    (anns, bos) = (new_token(ann), new_token(bo))
    wait(59m, jumps: 10)
    expect confirm(ann, anns) == "OK"
    wait(1m)
    expect confirm(bo, bos) == "ERR bad_token"
  })
}

test "a new token voids the old one" {
  with_accounts(() => {
    (first, second) = (new_token(ann), new_token(ann))
    expect confirm(ann, first) == "ERR bad_token"
    expect confirm(ann, second) == "OK"
    expect confirm(ann, first) == "ERR bad_token"
  })
}

test "a stranger can't spoil the last token by more requests or by guesses" {
  with_accounts(() => {
    for _ in 0..2 { reset(ann) }
    token = new_token(ann)
    reset(ann)
    expect confirm(ann, "0".repeat(32)) == "ERR bad_token"
    expect confirm(ann, token) == "OK"
  })
}

test "a token isn't voided by a mail that can't be sent" {
  with_accounts(() => {
    token = new_token(ann)
    set_peer("relay", :down)
    reset(ann)
    expect confirm(ann, token) == "OK"
  })
}

test "a weak password is refused, and the token can be tried again" {
  with_accounts(() => {
    token = new_token(ann)
    for password in ["", "short", "iloveyou"] {
      expect confirm(ann, token, password) == "ERR bad_password"
    }

    expect confirm(ann, token) == "OK"
  })
}

test "a password's length is counted in characters, and not in bytes" {
  with_accounts(() => {
    token = new_token(ann)
    expect confirm(ann, token, "größe 7") == "ERR bad_password"
    expect confirm(ann, token, "größe 78") == "OK" and log_in(ann, "größe 78") == "OK"
  })
}

test "when clients use one token at once, only one sets the password" {
  with_accounts(() => {
    token = new_token(ann)
    replies = simulate(only: [], () => {
      tasks.map_index(3, i => send("client-{i}", "CONFIRM {ann} {token} password of {i}"))
    })

    expect replies.sorted() == ["ERR bad_token", "ERR bad_token", "OK"]
    for i, reply in replies {
      expect (log_in(ann, "password of {i}") == "OK") == (reply == "OK")
    }
  })
}

test "a token goes only to its owner's mail, and neither it nor a password is logged or saved" {
  with_accounts(() => {
    since = checkpoint()
    token = new_token(ann)
    for line in ["RESET {token}", "CONFIRM {token} {ann} x", "LOGIN {ann} {token}", "{token}"] {
      reply = send("confused", line)
      expect reply.starts_with("ERR ") and not reply.contains(token)
    }

    set_disk_fault(:full)
    expect confirm(ann, token) == "ERR unavailable"
    set_disk_fault(:ok)
    expect confirm(ann, token) == "OK"

    expect since.places_reached(token) == [:mail(ann)] and not since.output().contains(token)
    expect since.places_reached("a new password").is_empty()
    for text in [token, "a new password"] { expect scenarios.count_writes_containing(text) == 0 }
  })
}
