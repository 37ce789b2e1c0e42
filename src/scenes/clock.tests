// What happens when the machine's clock is set forward or back.
import server/scenarios { move_clock, set_peer, wait }
import ./helpers/client { ann, confirm, Connections, reset }
import ./helpers/mailbox { new_token, only_token_works, tokens_sent }
import ./helpers/picky_relay { PickyRelay }
import ./helpers/setup { with_accounts }

with scenarios, Connections = client.new(), PickyRelay = picky_relay.new()

test "a clock that jumps forward doesn't lift the limit" {
  with_accounts(() => {
    for _ in 0..3 { reset(ann) }
    move_clock(2h)
    reset(ann)
    expect tokens_sent(ann).size == 3
  })
}

test "an expired token stays expired when the clock is set back" {
  with_accounts(() => {
    token = new_token(ann)
    move_clock(61m)
    wait(5s)
    move_clock(-30m)
    expect confirm(ann, token) == "ERR bad_token"
  })
}

test "a mail that's waiting goes even if the clock is set back" {
  with_accounts(() => {
    set_peer("relay", :status(451))
    reset(ann)
    move_clock(-each(30s, 4m, 6m, 24h * 365))
    set_peer("relay", :ok)
    wait(10m)
    expect only_token_works(ann)
  })
}

test "just after the clock is set back by under a minute, a token works as soon as it's mailed" {
  with_accounts(() => {
    move_clock(-each(5s, 30s, 55s))
    reset(ann)
    expect scenarios.becomes_true(1m, () => not tokens_sent(ann).is_empty())
    expect confirm(ann, tokens_sent(ann)[0]) == "OK"
  })
}
