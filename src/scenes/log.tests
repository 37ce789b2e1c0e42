// The log has each staff command that it should, and no flood can fill it.
import server/scenarios { checkpoint, kill, move_clock, set_disk_fault, wait }
import ./helpers/client { add, ann, Connections, next_reply, send_all, staff_key, tell_customers }
import ./helpers/picky_relay { PickyRelay }
import ./helpers/setup { refuse, with_accounts, with_picky_relay, with_server }

with scenarios, Connections = client.new(), PickyRelay = picky_relay.new()

test "every OK to staff is logged, however many come at once" {
  with_accounts(() => {
    since = checkpoint()
    sockets = send_all(List.filled_by(300, i => "LOCK user{i}@example.com {staff_key}"))
    for socket in sockets { expect next_reply(socket) == "OK\n" }
    wait(1m)
    expect since.log_lines().size == 300 and Set.of(since.log_lines()).size == 300
  })
}

test "a crash just after an OK doesn't lose its line in the log" {
  with_accounts(() => {
    since = checkpoint()
    [socket] = send_all(["LOCK {ann} {staff_key}"]) else panic("there's a socket for each request")
    expect next_reply(socket) == "OK\n"
    kill()
    expect since.was_logged("by sam")
  })
}

test "no more than ten failed requests a minute are logged" {
  with_server(() => {
    since = checkpoint()
    set_disk_fault(:full)
    for _ in 0..15 { expect add(ann) == "ERR unavailable" }
    expect since.log_lines().count(line => line.contains("can't carry out a request")) == 10
  })
}

test "a flood of any request adds only a few lines to the log, whoever writes them" {
  with_server(() => {
    (command, rest) = each(
      ("LOGIN", " guess"),
      ("ADD", " guess"),
      ("ADD", " {staff_key}"),
      ("LOCK", " guess"),
      ("REMOVE", " guess"),
      ("RESET", ""),
      ("RESET", " extra"),
      ("CONFIRM", " guess a new password"),
      ("HELLO", ""),
    )
    set_disk_fault(each(:ok, :full), optional: true)
    since = checkpoint()
    sockets = send_all(List.filled_by(300, i => "{command} user{i}@example.com{rest}"))
    for socket in sockets { expect next_reply(socket).ends_with("\n") }

    // That's ten for the requests, and the store's few reports of its disk.
    expect since.log_lines().size <= 20
  })
}

test "a flood of one kind of line leaves each other kind its ten a minute" {
  with_picky_relay(() => {
    tell_customers(15, "ADD")
    since = checkpoint()
    refuse(:greeting, "421 Down")
    tell_customers(15, "RESET")
    wait(2s)
    move_clock(2h)  // The next try of each is its last.
    wait(5s)

    guesses = send_all(List.filled_by(300, i => "LOGIN user{i}@example.com guess"))
    for socket in guesses { expect next_reply(socket).starts_with("ERR ") }
    set_disk_fault(:full)
    for _ in 0..15 { expect add(ann) == "ERR unavailable" }

    for words in ["will be tried again", "was given up", "being queued", "can't carry out"] {
      expect since.log_lines().count(line => line.contains(words)) == 10
    }
  })
}
