// Staff add accounts.
import server/scenarios { set_disk_fault, stored_rows }
import ./helpers/client { add, ann, confirm, Connections, log_in, reset }
import ./helpers/mailbox { new_token, tokens_sent }
import ./helpers/picky_relay { PickyRelay }
import ./helpers/setup { cut_power, with_accounts, with_server }

with scenarios, Connections = client.new(), PickyRelay = picky_relay.new()

test "staff add an account once, however it's spelled, and it's kept" {
  with_server(() => {
    expect add(ann) == "OK"
    expect add("ANN@example.com") == "OK"
    cut_power()
    expect stored_rows("accounts").size == 1
  })
}

test "an account that can't be saved is refused" {
  with_server(() => {
    set_disk_fault(:full)
    expect add(ann) == "ERR unavailable"
    set_disk_fault(:ok)
    expect add(ann) == "OK"
  })
}

test "adding an account again doesn't clear its password or its limit" {
  with_accounts(() => {
    for _ in 0..2 { reset(ann) }
    expect confirm(ann, new_token(ann)) == "OK"
    expect add(ann) == "OK"
    cut_power()
    reset(ann)
    expect log_in(ann, "a new password") == "OK" and tokens_sent(ann).size == 3
  })
}
