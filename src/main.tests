// These tests run the real main on a simulated network, disk and clock.
import runtime
import sim
import tasks
import time
import server/scenarios {
  checkpoint, move_clock, send_sigterm, set_disk_fault, set_peer, start, wait, write_bytes,
}
import ./scenes/helpers/client {
  add, ann, bo, confirm, connect, Connections, customer, hang_up, lap, lock, log_in, next_reply,
  nobody, remove, reset, reset_all, send, send_all, send_timed, staff_key, tell_all, tell_customers,
  unlock,
}
import ./scenes/helpers/mailbox {
  changed, locked, mails_sent, new_token, notices_sent, only_token_works, tokens_sent, unlocked,
}
import ./scenes/helpers/picky_relay { PickyRelay, Stage }
import ./scenes/helpers/setup {
  crash, cut_power, first_password, refuse, set_up, Standing, with_accounts, with_password,
  with_picky_relay, with_server,
}

with scenarios, Connections = client.new(), PickyRelay = picky_relay.new()

// ## Accounts and the protocol

test "staff can't tell from a failing disk that an address already has an account" {
  with_accounts(() => {
    address = each(ann, nobody)
    set_disk_fault(each(:full, :error))
    for _ in 0..3 {
      expect add(address) == "ERR unavailable"
      wait(5s)
    }
  })
}

// ## Requesting a reset

type LapseSeconds = Int where 0 <= it <= 540

test "however the relay fails for up to nine minutes, a token that works follows" (
  seconds: LapseSeconds,
) {
  with_accounts(() => {
    set_peer("relay", each(:drop, :stall, :down, :status(421), :status(451)))
    reset(ann)
    wait(1s * seconds)
    lost = tokens_sent(ann).size

    set_peer("relay", :ok)
    wait(20m, jumps: 20)
    expect tokens_sent(ann).size == lost + 1
    expect tokens_sent(ann).last() is some(token) and confirm(ann, token) == "OK"
  })
}

test "a token's mail is tried for an hour, and then given up" {
  with_accounts(() => {
    (outage, count) = each((59m, 1), (66m, 0))
    since = checkpoint()
    set_peer("relay", :down)
    reset(ann)
    wait(outage, jumps: 66)
    set_peer("relay", :ok)
    wait(1h, jumps: 12)
    expect tokens_sent(ann).size == count and since.was_logged("given up") == (count == 0)
  })
}

test "a shutdown while the relay is accepting a mail doesn't repeat it" {
  with_picky_relay(() => {
    PickyRelay.slow_down(4s)
    expect lock(ann) == "OK"
    reset(bo)
    send_sigterm()
    start([])
    wait(20m, jumps: 20)
    expect notices_sent(ann) == [locked] and only_token_works(bo)
  })
}

test "a relay that's down gets no more than about a hundred retries a second, and few lines of log" {
  with_picky_relay(() => {
    refuse(:greeting, "421 Down")
    tell_customers(400, "ADD")
    since = checkpoint()
    tell_customers(400, "RESET")
    wait(5s)
    expect PickyRelay.connections() <= 400 + 6 * 100 and since.log_lines().size <= 11
  })
}

test "a mail isn't sent again because the store can't save that it went" {
  with_accounts(() => {
    set_peer("relay", :slow(5s))
    reset(ann)
    set_disk_fault(each(:full, :error))
    wait(1m)
    set_disk_fault(:ok)
    wait(20m, jumps: 20)
    expect tokens_sent(ann).size == 1
  })
}

test "a token takes only the memory that was set aside when its request was taken" {
  with_accounts(() => {
    set_peer("relay", :down)
    reset(ann)
    runtime.simulate_memory_shortage(true)
    set_peer("relay", :ok)
    wait(1m)
    runtime.simulate_memory_shortage(false)
    expect only_token_works(ann)
  })
}

test "the wait after one account's lost mail doesn't hold up another's" {
  with_accounts(() => {
    set_peer("relay", :drop)
    reset(ann)
    set_peer("relay", :ok)
    expect confirm(bo, new_token(bo)) == "OK" and tokens_sent(ann).size == 1
  })
}

// ## Setting a password

test "wrong tokens and passwords get the same replies for any address" {
  with_accounts(() => {
    expect confirm(ann, new_token(ann)) == "OK" and log_in(ann, "a new password") == "OK"
    reset(ann)
    address = each(ann, bo, nobody)
    expect confirm(address, "guess", "short") == "ERR bad_token"
    replies = List.filled_by(6, i => log_in(address, "guess {i}"))
    expect replies == List.filled(5, Text("ERR bad_login")) + ["ERR unavailable"]
  })
}

// ## Notices

test "the owner is told when a CONFIRM sets her password, and not when it's refused" {
  with_accounts(() => {
    token = new_token(ann)
    expect confirm(ann, "guess") == "ERR bad_token" and confirm(ann, token, "short") != "OK"
    wait(1m)
    expect notices_sent(ann).is_empty()

    expect confirm(ann, token) == "OK" and confirm(ann, token) == "ERR bad_token"
    wait(1m)
    expect notices_sent(ann) == [changed] and mails_sent(bo).is_empty()

    // It's a change even if she picks the same password, and a notice isn't one of her three.
    for _ in 0..2 { expect confirm(ann, new_token(ann)) == "OK" }
    wait(1m)
    expect notices_sent(ann) == [changed, changed, changed]
  })
}

test "notices outlast an outage and a crash, and come in order with the times of their changes" {
  with_password(() => {
    token = new_token(ann)
    set_peer("relay", :down)
    expect time.time_of_day(Moment.from_ms(checkpoint().at)).hour == 9
    expect confirm(ann, token) == "OK"
    for command in ["LOCK", "UNLOCK"] {
      wait(5m)
      expect send(command, "{command} {ann} {staff_key}") == "OK"
    }

    crash()
    wait(each(170m, 24h), jumps: 300)
    set_peer("relay", :ok)
    wait(20m, jumps: 20)
    expect notices_sent(ann) == [changed, changed, locked, unlocked]
    for i, mail in mails_sent(ann).last_items(3) {
      expect mail.body.contains(ann) and mail.body.contains("09:{(i * 5).zero_pad(2)} UTC")
      expect mail.body.contains(
        ["If that wasn't you, contact support", "contact support", "ask for a reset"][i]
      )
    }
  })
}

test "however the relay fails for a while, notices follow in order" (seconds: LapseSeconds) {
  with_accounts(() => {
    lapse = each<scenarios.PeerResponse>(:drop, :stall, :down, :status(421), :status(451))
    set_peer("relay", lapse, optional: true)
    for _ in 0..2 { expect lock(ann) == "OK" and unlock(ann) == "OK" }
    wait(1s * seconds)
    set_peer("relay", :ok)
    wait(30m, jumps: 30)

    // The double also lists the tries that it didn't confirm.
    var seen = notices_sent(ann)
    seen.dedup()
    expect seen == [locked, unlocked, locked, unlocked]
  })
}

test "a lost answer leads to one more copy, however many notices wait behind it" {
  with_accounts(() => {
    set_peer("relay", :drop)
    for _ in 0..3 { expect lock(ann) == "OK" and unlock(ann) == "OK" }
    wait(1m)
    set_peer("relay", :ok)
    wait(30m, jumps: 30)
    expect notices_sent(ann) == [locked, locked, unlocked, locked, unlocked, locked, unlocked]
  })
}

test "a notice that's refused after a day is dropped and logged, and the next one goes" {
  with_accounts(() => {
    code = each(550, 552, 554)
    since = checkpoint()
    set_peer("relay", :status(code))
    expect lock(ann) == "OK"
    wait(25h, jumps: 25)
    expect since.was_logged("dropped a notice to \"{ann}\", refused with {code}")

    set_peer("relay", :ok)
    since_refusal = checkpoint()
    expect unlock(ann) == "OK"
    wait(1h, jumps: 10)
    expect since_refusal.outgoing_calls("MAIL").map(mail => mail.header("subject")) == [unlocked]
  })
}

// test/run.py has a relay that keeps deferring them while it takes other mail.
test "a notice that's been deferred for days holds up no token, nor another account's notices" {
  with_accounts(() => {
    set_peer("relay", :status(451))
    expect lock(ann) == "OK" and unlock(ann) == "OK"
    wait(24h * 4, jumps: 50)
    set_peer("relay", :ok)
    expect confirm(ann, new_token(ann)) == "OK" and lock(bo) == "OK"
    wait(1s)
    expect notices_sent(bo) == [locked]
    wait(30m, jumps: 30)
    expect notices_sent(ann).last_items(3) == [locked, unlocked, changed]
  })
}

// ## Mail that's refused

test "a minute of refusals loses neither a notice nor a token" {
  with_picky_relay(() => {
    (stage, reply) = each(
      (Stage.sender, "550 5.7.1 Authentication required"),
      (:sender, "553 5.7.1 Sender address rejected: not logged in"),
      (:recipient, "554 5.7.1 Relay access denied"),
      (:recipient, "550 SMTP AUTH is required for message submission"),
      (:recipient, "550 5.1.1 No such user"),
      (:last_line, "554 5.7.1 Message rejected"),
    )
    since = checkpoint()
    refuse(stage, reply)
    expect lock(ann) == "OK"
    reset(bo)
    wait(1m)
    PickyRelay.mend()
    wait(14m, jumps: 14)
    expect notices_sent(ann) == [locked] and only_token_works(bo)
    expect not since.was_logged("dropped")
  })
}

test "a refused notice is dropped once its change is a day old, and the next one waits till then" {
  with_picky_relay(() => {
    since = checkpoint()
    refuse(:recipient, "550 5.1.1 No such user", to: ann)
    expect lock(ann) == "OK"
    wait(12h, jumps: 50)
    expect unlock(ann) == "OK"
    wait(11h, jumps: 50)
    expect not since.was_logged("dropped")

    wait(2h, jumps: 24)
    expect since.log_lines().filter(line => line.contains("dropped")) is [line]
      and line.ends_with("dropped a notice to \"{ann}\", refused with 550: \"{locked}\"")
    PickyRelay.mend()
    wait(15m, jumps: 15)
    expect notices_sent(ann) == [unlocked]
    wait(24h, jumps: 10)
    expect notices_sent(ann) == [unlocked]
  })
}

type RefusalCode = Int where 500 <= it <= 599
type DayMinutes = Int where 0 <= it < 1_440
type HourMinutes = Int where 0 <= it < 60

// The library tells refusals apart by these, which say whether to blame the address, the message or
// a policy.
fn any_refusal(code: RefusalCode) -> Text { "{code} {each("", "5.1.1 ", "5.3.4 ", "5.7.1 ")}No" }

test "no refusal that ends within a day of its change loses a notice" (
  stage: Stage,
  code: RefusalCode,
  minutes: DayMinutes,
) {
  with_picky_relay(() => {
    refuse(stage, any_refusal(code))
    expect lock(ann) == "OK" and unlock(ann) == "OK"
    wait(2s)
    move_clock(1m * minutes)
    wait(2s)
    PickyRelay.mend()
    wait(15m, jumps: 5)
    expect notices_sent(ann) == [locked, unlocked]
  })
}

test "after a day any refusal drops a notice, and no deferral does" (
  stage: Stage,
  code: RefusalCode,
) {
  with_picky_relay(() => {
    is_deferred = each(false, true)
    since = checkpoint()
    refuse(stage, "{if is_deferred { code - 100 } else { code }} No")
    expect lock(ann) == "OK"
    wait(25h, jumps: 5)
    wait(6m)
    PickyRelay.mend()
    wait(15m, jumps: 5)
    expect notices_sent(ann) == if is_deferred { [locked] } else { [] }
    expect since.was_logged("dropped a notice to \"{ann}\", refused with {code}") != is_deferred
  })
}

// A refusal of the last line uses up a token, so three of those can only span ten minutes.
test "no refusal that ends within its hour, and its three tokens, loses a token's mail" (
  stage: Stage,
  code: RefusalCode,
  minutes: HourMinutes,
) {
  with_picky_relay(() => {
    refuse(stage, any_refusal(code))
    reset(bo)
    wait(1m * if stage is :last_line { minutes % 10 } else { minutes }, jumps: 12)
    PickyRelay.mend()
    wait(15m, jumps: 5)
    expect only_token_works(bo)
  })
}

// ## Backlogs

test "a token comes within five seconds behind 3,000 that the relay won't take, and they follow" {
  set_time_limit(120s)
  with_picky_relay(() => {
    refuse(:recipient, each("450 4.2.0 Mailbox busy", "550 5.1.1 No such user"), to: "customer")
    for command in ["ADD", "RESET"] { tell_customers(3_000, command) }
    wait(10s)
    reset(ann)
    wait(3s)
    expect only_token_works(ann)

    PickyRelay.mend()
    wait(15m, jumps: 15)
    for i in 0..3_000 { expect tokens_sent(customer(i)).size == 1 }
  })
}

type CrowdSize = Int where 1 <= it <= 250
type FailureCode = Int where 400 <= it <= 599
type ReplySeconds = Int where 0 <= it <= 15

// The relay may be slow to refuse, so the crowd gets time for its first tries.
test "however the relay keeps failing other people's mail, a new token or notice isn't held up" (
  crowd: CrowdSize,
  code: FailureCode,
  seconds: ReplySeconds,
  is_at_last_line: Bool,
) {
  with_picky_relay(() => {
    stage: Stage = if is_at_last_line { :last_line } else { :recipient }
    refuse(stage, "{code} No", to: "customer", delay: 1s * seconds)
    for command in ["ADD", "LOCK", "UNLOCK", "RESET"] { tell_customers(crowd, command) }
    wait(1s + 1s * seconds * crowd.ceil_div(8))

    // These are spread over the time in which the crowd's mail is tried again.
    for i in 0..20 {
      owner = "owner{i}@example.com"
      expect add(owner) == "OK" and lock(owner) == "OK" and unlock(owner) == "OK"
      reset(owner)
      expect tokens_sent(owner).size == 1 and notices_sent(owner) == [locked, unlocked]
      wait(15s)
    }
  })
}

type BacklogSize = Int where 1 <= it <= 40
type Requested = Int where 0 <= it <= 3

// A scene's memory has no limit, so this only tells the store that it's full. test/backlog.py does
// fill it.
test "a spell of full memory refuses every address alike, and loses no mail that's owed" (
  customers: BacklogSize,
  requests: Requested,
  has_notices: Bool,
  is_restarted: Bool,
) {
  with_picky_relay(() => {
    tell_customers(customers, "ADD")
    refuse(:greeting, "421 Down")
    if has_notices {
      for command in ["LOCK", "UNLOCK"] { tell_customers(customers, command) }
    }

    for _ in 0..requests { tell_customers(customers, "RESET") }
    runtime.simulate_memory_shortage(true)
    expect reset_all().all(reply => reply == "ERR unavailable")
    wait(10s)
    if is_restarted { crash() }
    PickyRelay.mend()
    wait(1m)
    runtime.simulate_memory_shortage(false)
    wait(15m, jumps: 15)
    for i in 0..customers {
      expect tokens_sent(customer(i)).size == requests
      expect notices_sent(customer(i)) == if has_notices { [locked, unlocked] } else { [] }
    }
  })
}

// ## What a stranger can learn

type Probe =
  | request
  | guess_token
  | guess_passwords
  | add_again
  | lock
  | unlock
  | remove
  | pause
  | fill_disk
  | mend_disk
  | cut_power

type Probes = List<Probe> where it.size <= 12

// Returns each reply that these probes of Ann's address get.
fn transcript(standing: Standing, probes: Probes) -> List<Text> {
  var seen = List<Text>()
  with_server(() => {
    set_up(standing)
    for probe in probes {
      match probe {
        :request => seen.push(send_timed("RESET {ann}"))
        :guess_token => seen.push(send_timed("CONFIRM {ann} {"0".repeat(32)} short"))
        :guess_passwords => for i in 0..6 { seen.push(send_timed("LOGIN {ann} guess {i}")) }
        :add_again => seen.push(send_timed("ADD {ann} {staff_key}"))
        :lock => seen.push(send_timed("LOCK {ann} {staff_key}"))
        :unlock => seen.push(send_timed("UNLOCK {ann} {staff_key}"))
        :remove => seen.push(send_timed("REMOVE {ann} {staff_key}"))
        :pause => wait(5s)
        :fill_disk => set_disk_fault(:full, optional: true)
        :mend_disk => set_disk_fault(:ok)
        :cut_power => {
          set_disk_fault(:ok)
          cut_power()
        }
      }
    }
  })

  seen
}

test "no series of probes tells an account from no account" (probes: Probes) {
  expect transcript(
    each(:no_password, :has_password_and_token, :throttled, :logged_in, :locked, :removed),
    probes,
  ) == transcript(:no_account, probes)
}

test "a locked or removed account's old password is answered and limited just as a wrong one is" {
  with_server(() => {
    set_up(each(:locked, :removed))
    replies = List.filled_by(6, _ => send_timed("LOGIN {ann} a new password"))
    expect replies == List.filled(5, Text("ERR bad_login\n")) + ["ERR unavailable\n"]
  })
}

// A disk that's out of space frees the store's reserve, which a change that adds nothing could use.
test "a disk that's full or failing refuses what staff ask for every address" {
  with_server(() => {
    set_up(each(:no_account, :has_password_and_token, :locked, :removed))
    wait(1s)
    match each(none, some(scenarios.DiskFault.full), some(:error)) {
      some(fault) => set_disk_fault(fault)
      none => scenarios.main_host().edit_disk(disk => { disk.free_bytes = 0 })
    }

    since = checkpoint()
    for _ in 0..3 {
      expect remove(ann) == "ERR unavailable" and add(ann) == "ERR unavailable"
      expect lock(ann) == "ERR unavailable" and unlock(ann) == "ERR unavailable"
      wait(5s)
    }

    expect not since.was_logged("by sam") and since.outgoing_calls("MAIL").is_empty()
  })
}

// A short address makes the job that's added small, beside the password and token that are taken.
test "a full disk refuses even the removal that takes away most" {
  with_server(() => {
    address = "a@b.co"
    expect add(address) == "OK" and confirm(address, new_token(address)) == "OK"
    reset(address)
    scenarios.main_host().edit_disk(disk => { disk.free_bytes = 0 })
    for _ in 0..3 {
      expect remove(address) == "ERR unavailable" and remove("c@d.co") == "ERR unavailable"
      wait(5s)
    }
  })
}

// Guesses at Ann's password behind a crowd of other wrong logins, and then again once they've gone.
// Returns each reply, and the time since the one before. Logins queue after 200 wrong ones.
fn guesses_in_crowd(standing: Standing, crowd: Size, guesses: Size) -> List<(Text, Duration)> {
  sim.set_max_delay(0ms)
  var seen = List<(Text, Duration)>()
  with_server(() => {
    set_up(standing)
    var last_reply = Clock.monotonic()
    others = List.filled_by(crowd, i => Text("LOGIN user{i}@example.com guess"))
    _first = send_all(others.first_items(200))
    wait(60ms)  // Otherwise a turn comes just as the rest give up, and chance breaks the tie.
    _rest = send_all(others[min(crowd, 200)..])
    wait(100ms)
    for socket in send_all(List.filled_by(guesses, i => "LOGIN {ann} early guess {i}"), gap: 3ms) {
      seen.push((next_reply(socket), lap(edit last_reply)))
    }

    wait(1s)
    for i in 0..6 {
      seen.push((log_in(ann, "late guess {i}"), lap(edit last_reply)))
    }
  })

  seen
}

// The sizes aren't drawn, since near a limit two runs can differ by chance. The queue moves in
// steps of 10 ms, so two of them are allowed for. One more turn in it takes 125 ms.
test "guesses that queue behind a crowd don't tell an account from no account" {
  standing =
    each(:no_password, :has_password_and_token, :throttled, :locked, :removed, Standing.logged_in)
  (crowd, guesses) = (each(0, 204, 260), each(3, 8))
  ours = guesses_in_crowd(standing, crowd, guesses)
  theirs = guesses_in_crowd(:no_account, crowd, guesses)
  expect ours.map(((reply, _)) => reply) == theirs.map(((reply, _)) => reply)
  for i, (_, time) in ours { expect -25ms <= time - theirs[i].1 <= 25ms }
}

// Sends `command` for a crowd of new accounts, a target and one's own account, 1 ms apart. Returns
// how long after the first of those requests the relay took one's own mail.
fn time_own_mail(number: Int, command: Str, crowd: Size, has_account: Bool) -> Duration {
  known = List.filled_by(crowd, i => Text("known{number}-{i}@example.com"))
  (target, own) = (Text("target{number}@example.com"), Text("own{number}@example.com"))
  tell_all(known + if has_account { [target, own] } else { [own] }, "ADD")
  began = Clock.monotonic()
  tell_all(known + [target, own], command, gap: 1ms)
  while PickyRelay.taken(own).is_empty() { _ = tasks.sleep(500ms) }
  _ = tasks.sleep(1s)
  PickyRelay.taken(own)[0].at - began
}

// Tries 100 targets with an account and 100 without. Returns the percentage of pairs, with a tie as
// half, in which one's own mail was later for the account.
fn percent_later(command: Str, crowd: Size) -> Int {
  pairs = List.filled_by(
    100,
    i => (
      time_own_mail(2 * i, command, crowd, true),
      time_own_mail(2 * i + 1, command, crowd, false),
    ),
  )
  halves = pairs.sum(((ours, _)) => {
    pairs.count(((_, theirs)) => ours > theirs) + pairs.count(((_, theirs)) => ours >= theirs)
  })

  halves / 200
}

// slow/mail_timing.py tries larger crowds, and a slower relay, on the built server.
test "the time of my own token doesn't show whether the address before mine has an account" {
  set_time_limit(120s)
  sim.set_max_delay(0ms)
  with_picky_relay(() => {
    PickyRelay.slow_down(50ms)
    expect 35 <= percent_later("RESET", crowd: 7) <= 65
  })
}

// With the target's mail and my own, that's the 100 at once that README.md promises.
type KnownAccounts = Int where 0 <= it <= 98
type AcceptSeconds = Int where 0 <= it <= 30

// Staff could time a notice as a customer can a token.
test "my own mail never waits for the relay to take anyone else's" (
  crowd: KnownAccounts,
  seconds: AcceptSeconds,
) {
  sim.set_max_delay(0ms)
  with_picky_relay(() => {
    (command, most_delay) = each(("RESET", 1s), ("LOCK", 100ms))
    PickyRelay.slow_down(1s * seconds)
    time_asking = 1ms * crowd + 20ms
    expect time_own_mail(0, command, crowd, true) <= time_asking + most_delay + 1s * seconds
  })
}

// Even a relay that takes many mails at once does some of its work on them in turn.
test "nor does the time of my own mail show a little work for another's" {
  set_time_limit(120s)
  sim.set_max_delay(0ms)
  with_picky_relay(() => {
    PickyRelay.slow_down(15ms)
    PickyRelay.take_one_at_a_time(Clock.monotonic())
    expect 35 <= percent_later(each("RESET", "LOCK"), crowd: 1) <= 65
  })
}

// ## Order and timing

test "a connection's replies are in order, whether its requests are slow or quick" {
  with_accounts(() => {
    token = new_token(ann)
    set_disk_fault(:slow(300ms))
    requests =
      "CONFIRM {ann} {token} a new password\nRESET\nRESET {nobody}\nCONFIRM {ann} {token} x\nBYE\n"
    replies = scenarios.write_bytes_until("client", requests, 10s, reply => reply.is_closed())
    expect replies.bytes() == "OK\nERR malformed\nOK\nERR bad_token\nERR unknown\n"
  })
}

test "a quick reply doesn't overtake slow ones on other connections" {
  with_accounts(() => {
    set_disk_fault(:slow(300ms))
    simulate(only: [], () => {
      sockets = ["RESET {ann}", "RESET {nobody}", "RESET"].map(request => {
        socket = connect()
        socket.add("{request}\n".bytes)
        wait(50ms)
        socket
      })

      expect next_reply(sockets[2]) == "ERR malformed\n"
      _ = tasks.sleep(2ms)  // The simulated network delays each packet by up to this long.
      for socket in sockets[..2] {
        expect Net.peek(socket) is :has_input and next_reply(socket) == "OK\n"
      }
    })
  })
}

// A write to this disk takes 20 ms, and the simulator makes any exchange up to 2 ms late. The token
// is mailed at a random time in the next second, so the requests go on for two.
test "neither a reset request nor the ones after it take longer if the account exists" {
  with_accounts(() => {
    for _ in 0..3 { reset(bo) }
    set_disk_fault(:slow(20ms))
    (first, socket) = (each(ann, bo, nobody), connect())
    for i in 0..20 {
      began = Clock.monotonic()
      socket.add("RESET {if i == 0 { first } else { nobody }}\n".bytes)
      expect next_reply(socket) == "OK\n"
      expect 100ms <= Clock.monotonic() - began <= 102ms
    }

    // The mail did go while those replies were being timed.
    expect tokens_sent(ann).size == if first == ann { 1 } else { 0 }
  })
}

test "adding an account waits for a slow disk even if the account exists" {
  with_accounts(() => {
    set_disk_fault(:slow(300ms))
    socket = connect()
    began = Clock.monotonic()
    socket.add("ADD {each(ann, nobody)} {staff_key}\n".bytes)
    expect next_reply(socket) == "OK\n"
    expect 300ms <= Clock.monotonic() - began <= 305ms
  })
}

// Even with no delays, the simulator adds 2 to 4 ms to a slow write, for any command or address.
test "LOCK, UNLOCK and REMOVE wait for a slow disk even if they change nothing" {
  sim.set_max_delay(0ms)
  with_server(() => {
    set_up(each(:no_account, :has_password_and_token, :locked, :removed))
    wait(1s)
    set_disk_fault(:slow(300ms))
    socket = connect()
    began = Clock.monotonic()
    socket.add("{each("LOCK", "UNLOCK", "REMOVE")} {ann} {staff_key}\n".bytes)
    expect next_reply(socket) == "OK\n"
    expect 302ms <= Clock.monotonic() - began <= 304ms
  })
}

// A write to this disk takes 20 ms, as above.
test "the notice that follows LOCK or UNLOCK doesn't slow the next replies" {
  with_server(() => {
    set_up(each(:no_account, :has_password_and_token, :locked))
    wait(1s)
    set_disk_fault(:slow(20ms))
    for command in ["LOCK", "UNLOCK", "UNLOCK", "LOCK", "LOCK"] {
      expect send_timed("{command} {ann} {staff_key}") == "OK\n"
    }
  })
}

// This disk is too slow for the hold to hide any work that a removal leaves for later.
test "neither REMOVE nor the replies after it take longer if there was an account" {
  standing = each(Standing.no_password, :has_password_and_token, :locked, :removed)
  theirs = times_of_removals(:no_account)
  for i, time in times_of_removals(standing) { expect -2ms <= time - theirs[i] <= 2ms }
}

fn times_of_removals(standing: Standing) -> List<Duration> {
  sim.set_max_delay(0ms)
  var times = List<Duration>()
  with_server(() => {
    set_up(standing)
    wait(1s)
    set_disk_fault(:slow(300ms))
    socket = connect()
    var last_reply = Clock.monotonic()
    for address in [ann, nobody, nobody] {
      socket.add("REMOVE {address} {staff_key}\n".bytes)
      expect next_reply(socket) == "OK\n"
      times.push(lap(edit last_reply))
    }
  })

  times
}

test "guessers who are made to wait hold up other replies for only two seconds" {
  with_accounts(() => {
    began = checkpoint().at
    (guesses, (other, other_time)) = tasks.all(
      () => tasks.map_index(260, i => send("guesser-{i}", "LOGIN user{i}@example.com guess")),
      () => {
        wait(500ms)
        (send("other", "RESET {ann}"), checkpoint().at)
      },
    )
    expect Set.of(guesses) == Set.of([Text("ERR bad_login"), "ERR unavailable"])
    expect other == "OK" and other_time - began <= 2_500
  })
}

test "a client that leaves or stops partway through a line holds up nobody" {
  with_accounts(() => {
    _ = write_bytes("gone", "RESET {ann}\n", 10ms)
    scenarios.close("gone")
    _ = write_bytes("silent", "RESET an", 10ms)
    expect write_bytes("other", "RESET {bo}\n", 200ms).bytes() == "OK\n"
  })
}

test "a client that doesn't read its replies holds up nobody, and is cut off" {
  set_time_limit(120s)
  with_accounts(() => {
    (deaf, other) = (connect(), connect())
    deaf.add("RESET\n".repeat(6_000).bytes)
    for _ in 0..60 {
      _ = tasks.sleep(10s)
      began = Clock.monotonic()
      other.add("RESET {nobody}\n".bytes)
      expect next_reply(other) == "OK\n" and Clock.monotonic() - began < 200ms
    }

    expect Net.peek(deaf) is :broken
  })
}

// ## Crashes and outages

// Each of these runs many times, with a different fault inside `simulate`: a crash, a power loss, a
// bad disk or trouble with the relay.

test "whatever fails, an accepted request gets a token that works, and the limit holds" {
  with_accounts(() => {
    reply = simulate(() => {
      answer = send("first", "RESET {ann}")
      wait(1s)
      answer
    })

    wait(20m, jumps: 10)
    if reply == "OK" {
      expect tokens_sent(ann).last() is some(token) and confirm(ann, token) == "OK"
    }

    for _ in 0..3 { reset(ann) }
    expect tokens_sent(ann).size <= 3
  })
}

test "whatever fails, a token is spent and a notice sent exactly when the password is set" {
  with_accounts(() => {
    token = new_token(ann)
    reply = simulate(() => send("first", "CONFIRM {ann} {token} the first password"))
    if reply != "OK" { wait(1m) }  // The change may still be on its way to the disk.

    hang_up()  // The fault may have been a crash.
    was_set = log_in(ann, "the first password") == "OK"
    expect was_set or reply != "OK"
    wait(20m, jumps: 10)
    expect notices_sent(ann).has(changed) == was_set
    expect confirm(ann, token) == if was_set { "ERR bad_token" } else { "OK" }
  })
}

test "whatever fails, an account is locked exactly when its owner is told so" {
  with_password(() => {
    token = new_token(ann)
    reply = simulate(() => {
      answer = send("first", "LOCK {ann} {staff_key}")
      wait(1s)
      answer
    })

    wait(20m, jumps: 10)
    was_locked = log_in(ann, first_password) != "OK"
    expect was_locked or reply != "OK"
    expect notices_sent(ann).has(locked) == was_locked
    expect unlock(ann) == "OK"
    expect confirm(ann, token) == if was_locked { "ERR bad_token" } else { "OK" }
  })
}

test "whatever fails, a removal takes all or nothing, and loses no notice" {
  with_password(() => {
    set_peer("relay", :status(451))
    expect lock(ann) == "OK" and unlock(ann) == "OK"
    wait(1s)
    set_peer("relay", :ok)
    expect confirm(ann, new_token(ann)) == "OK"
    token = new_token(ann)
    reply = simulate(() => {
      answer = send("first", "REMOVE {ann} {staff_key}")
      wait(1s)
      answer
    })

    wait(20m, jumps: 10)
    was_removed = log_in(ann, "a new password") != "OK"
    expect was_removed or reply != "OK"
    expect notices_sent(ann).last_items(3) == [locked, unlocked, changed]
    expect add(ann) == "OK"
    expect confirm(ann, token) == if was_removed { "ERR bad_token" } else { "OK" }
  })
}
