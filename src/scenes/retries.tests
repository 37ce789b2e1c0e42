// Mail that the relay doesn't take at once: when it's tried again, and when it's dropped.
import server/scenarios {
  checkpoint, move_clock, send_sigterm, set_disk_fault, set_peer, start, wait,
}
import ./helpers/client { ann, bo, confirm, Connections, lock, reset, unlock }
import ./helpers/mailbox {
  locked, mails_sent, new_token, notices_sent, only_token_works, tokens_sent, unlocked,
}
import ./helpers/picky_relay { PickyRelay, Stage }
import ./helpers/setup { refuse, with_accounts, with_picky_relay }

with scenarios, Connections = client.new(), PickyRelay = picky_relay.new()

type LapseSeconds = Int where 0 <= it <= 540
type RefusalCode = Int where 500 <= it <= 599
type DayMinutes = Int where 0 <= it < 1_440
type HourMinutes = Int where 0 <= it < 60

// The library tells refusals apart by these, which say whether to blame the address, the message or
// a policy.
fn any_refusal(code: RefusalCode) -> Text { "{code} {each("", "5.1.1 ", "5.3.4 ", "5.7.1 ")}No" }

// ## Tokens

test "however the relay fails for up to nine minutes, a token that works follows" (
  seconds: LapseSeconds,
) {
  with_accounts(() => {
    set_peer("relay", each(:drop, :stall, :down, :status(421), :status(451)))
    reset(ann)
    wait(1s * seconds)
    lost = tokens_sent(ann).size

    set_peer("relay", :ok)
    wait(20m, jumps: 20)
    expect tokens_sent(ann).size == lost + 1
    expect tokens_sent(ann).last() is some(token) and confirm(ann, token) == "OK"
  })
}

test "a token's mail is tried for an hour, and then given up" {
  with_accounts(() => {
    (outage, count) = each((59m, 1), (66m, 0))
    since = checkpoint()
    set_peer("relay", :down)
    reset(ann)
    wait(outage, jumps: 66)
    set_peer("relay", :ok)
    wait(1h, jumps: 12)
    expect tokens_sent(ann).size == count and since.was_logged("given up") == (count == 0)
  })
}

// A refusal of the last line uses up a token, so three of those can only span ten minutes.
test "no refusal that ends within its hour, and its three tokens, loses a token's mail" (
  stage: Stage,
  code: RefusalCode,
  minutes: HourMinutes,
) {
  with_picky_relay(() => {
    refuse(stage, any_refusal(code))
    reset(bo)
    wait(1m * if stage is :last_line { minutes % 10 } else { minutes }, jumps: 12)
    PickyRelay.mend()
    wait(15m, jumps: 5)
    expect only_token_works(bo)
  })
}

test "refused requests count as the hour's three, and are all mailed five minutes later" {
  with_picky_relay(() => {
    refuse(:recipient, "550 5.1.1 No such user")
    for _ in 0..3 { reset(ann) }
    wait(10s)
    PickyRelay.mend()
    reset(ann)
    wait(4m)
    expect mails_sent(ann).is_empty()

    wait(2m)
    replies = tokens_sent(ann).map(token => confirm(ann, token))
    expect replies == ["ERR bad_token", "ERR bad_token", "OK"]
  })
}

test "each refusal of a mail's last line uses up a token, and voids the old one" {
  with_picky_relay(() => {
    token = new_token(ann)
    refuse(:last_line, "554 5.7.1 Message rejected")
    reset(ann)
    wait(10s)
    expect confirm(ann, token) == "ERR bad_token"

    // The relay has had one connection for her first token, and then one for each try.
    wait(280s)
    expect PickyRelay.connections() == 2
    wait(20s)
    expect PickyRelay.connections() == 3

    wait(50s)
    PickyRelay.mend()
    reset(ann)
    wait(5m)
    expect PickyRelay.connections() == 3 and tokens_sent(ann) == [token]
  })
}

test "a mail isn't sent again because the store can't save that it went" {
  with_accounts(() => {
    set_peer("relay", :slow(5s))
    reset(ann)
    set_disk_fault(each(:full, :error))
    wait(1m)
    set_disk_fault(:ok)
    wait(20m, jumps: 20)
    expect tokens_sent(ann).size == 1
  })
}

// ## Notices

test "however the relay fails for a while, notices follow in order" (seconds: LapseSeconds) {
  with_accounts(() => {
    lapse = each<scenarios.PeerResponse>(:drop, :stall, :down, :status(421), :status(451))
    set_peer("relay", lapse, optional: true)
    for _ in 0..2 { expect lock(ann) == "OK" and unlock(ann) == "OK" }
    wait(1s * seconds)
    set_peer("relay", :ok)
    wait(30m, jumps: 30)

    // The double also lists the tries that it didn't confirm.
    var seen = notices_sent(ann)
    seen.dedup()
    expect seen == [locked, unlocked, locked, unlocked]
  })
}

test "a lost answer leads to one more copy, however many notices wait behind it" {
  with_accounts(() => {
    set_peer("relay", :drop)
    for _ in 0..3 { expect lock(ann) == "OK" and unlock(ann) == "OK" }
    wait(1m)
    set_peer("relay", :ok)
    wait(30m, jumps: 30)
    expect notices_sent(ann) == [locked, locked, unlocked, locked, unlocked, locked, unlocked]
  })
}

test "no refusal that ends within a day of its change loses a notice" (
  stage: Stage,
  code: RefusalCode,
  minutes: DayMinutes,
) {
  with_picky_relay(() => {
    refuse(stage, any_refusal(code))
    expect lock(ann) == "OK" and unlock(ann) == "OK"
    wait(2s)
    move_clock(1m * minutes)
    wait(2s)
    PickyRelay.mend()
    wait(15m, jumps: 5)
    expect notices_sent(ann) == [locked, unlocked]
  })
}

test "a notice that's refused after a day is dropped and logged, and the next one goes" {
  with_accounts(() => {
    code = each(550, 552, 554)
    since = checkpoint()
    set_peer("relay", :status(code))
    expect lock(ann) == "OK"
    wait(25h, jumps: 25)
    expect since.was_logged("dropped a notice to \"{ann}\", refused with {code}")

    set_peer("relay", :ok)
    since_refusal = checkpoint()
    expect unlock(ann) == "OK"
    wait(1h, jumps: 10)
    expect since_refusal.outgoing_calls("MAIL").map(mail => mail.header("subject")) == [unlocked]
  })
}

test "a refused notice is dropped once its change is a day old, and the next one waits till then" {
  with_picky_relay(() => {
    since = checkpoint()
    refuse(:recipient, "550 5.1.1 No such user", to: ann)
    expect lock(ann) == "OK"
    wait(12h, jumps: 50)
    expect unlock(ann) == "OK"
    wait(11h, jumps: 50)
    expect not since.was_logged("dropped")

    wait(2h, jumps: 24)
    expect since.log_lines().filter(line => line.contains("dropped")) is [line]
      and line.ends_with("dropped a notice to \"{ann}\", refused with 550: \"{locked}\"")
    PickyRelay.mend()
    wait(15m, jumps: 15)
    expect notices_sent(ann) == [unlocked]
    wait(24h, jumps: 10)
    expect notices_sent(ann) == [unlocked]
  })
}

test "after a day any refusal drops a notice, and no deferral does" (
  stage: Stage,
  code: RefusalCode,
) {
  with_picky_relay(() => {
    is_deferred = each(false, true)
    since = checkpoint()
    refuse(stage, "{if is_deferred { code - 100 } else { code }} No")
    expect lock(ann) == "OK"
    wait(25h, jumps: 5)
    wait(6m)
    PickyRelay.mend()
    wait(15m, jumps: 5)
    expect notices_sent(ann) == if is_deferred { [locked] } else { [] }
    expect since.was_logged("dropped a notice to \"{ann}\", refused with {code}") != is_deferred
  })
}

// ## Both kinds

test "a minute of refusals loses neither a notice nor a token" {
  with_picky_relay(() => {
    (stage, reply) = each(
      (Stage.sender, "550 5.7.1 Authentication required"),
      (:sender, "553 5.7.1 Sender address rejected: not logged in"),
      (:recipient, "554 5.7.1 Relay access denied"),
      (:recipient, "550 SMTP AUTH is required for message submission"),
      (:recipient, "550 5.1.1 No such user"),
      (:last_line, "554 5.7.1 Message rejected"),
    )
    since = checkpoint()
    refuse(stage, reply)
    expect lock(ann) == "OK"
    reset(bo)
    wait(1m)
    PickyRelay.mend()
    wait(14m, jumps: 14)
    expect notices_sent(ann) == [locked] and only_token_works(bo)
    expect not since.was_logged("dropped")
  })
}

test "a shutdown while the relay is accepting a mail doesn't repeat it" {
  with_picky_relay(() => {
    PickyRelay.slow_down(4s)
    expect lock(ann) == "OK"
    reset(bo)
    send_sigterm()
    start([])
    wait(20m, jumps: 20)
    expect notices_sent(ann) == [locked] and only_token_works(bo)
  })
}
