// The notices that tell an owner of changes to her account. retries.tests has those that fail.
import time
import server/scenarios { checkpoint, set_peer, wait }
import ./helpers/client { ann, bo, confirm, Connections, send, staff_key }
import ./helpers/mailbox { changed, locked, mails_sent, new_token, notices_sent, unlocked }
import ./helpers/picky_relay { PickyRelay }
import ./helpers/setup { crash, with_accounts, with_password }

with scenarios, Connections = client.new(), PickyRelay = picky_relay.new()

test "the owner is told when a CONFIRM sets her password, and not when it's refused" {
  with_accounts(() => {
    token = new_token(ann)
    expect confirm(ann, "guess") == "ERR bad_token" and confirm(ann, token, "short") != "OK"
    wait(1m)
    expect notices_sent(ann).is_empty()

    expect confirm(ann, token) == "OK" and confirm(ann, token) == "ERR bad_token"
    wait(1m)
    expect notices_sent(ann) == [changed] and mails_sent(bo).is_empty()

    // It's a change even if she picks the same password, and a notice isn't one of her three.
    for _ in 0..2 { expect confirm(ann, new_token(ann)) == "OK" }
    wait(1m)
    expect notices_sent(ann) == [changed, changed, changed]
  })
}

test "notices outlast an outage and a crash, and come in order with the times of their changes" {
  with_password(() => {
    token = new_token(ann)
    set_peer("relay", :down)
    expect time.time_of_day(Moment.from_ms(checkpoint().at)).hour == 9
    expect confirm(ann, token) == "OK"
    for command in ["LOCK", "UNLOCK"] {
      wait(5m)
      expect send(command, "{command} {ann} {staff_key}") == "OK"
    }

    crash()
    wait(each(170m, 24h), jumps: 300)
    set_peer("relay", :ok)
    wait(20m, jumps: 20)
    expect notices_sent(ann) == [changed, changed, locked, unlocked]
    for i, mail in mails_sent(ann).last_items(3) {
      expect mail.body.contains(ann) and mail.body.contains("09:{(i * 5).zero_pad(2)} UTC")
      expect mail.body.contains(
        ["If that wasn't you, contact support", "contact support", "ask for a reset"][i]
      )
    }
  })
}
