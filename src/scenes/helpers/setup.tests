// Runs the real main on a simulated network, disk and clock, with the accounts that a scene needs.
import server/scenarios { kill, power_loss, start, stored_rows, wait }
import /src/main
import ./client { add, ann, bo, confirm, hang_up, lock, log_in, remove, reset, staff_key }
import ./mailbox { changed, locked, new_token, notices_sent }
import ./picky_relay { PickyRelay, Refusal, Stage }

pub fn settings(relay: Text? = none) -> List<Text> {
  [
    "--listen",
    "127.0.0.1:8090",
    "STAFF_KEYS=sam:{staff_key}",
    "SMTP={relay else scenarios.mail_relay_address("relay")}",
    "MAIL_FROM=accounts@example.com",
  ]
}

// Runs `scenario` on a server with no accounts.
pub fn with_server(scenario: fn()) {
  scenarios.run(main.main, settings: settings(), () => {
    scenario()
    hang_up()  // A test may go on to run another server.
  })
}

// Runs `scenario` on a server where Ann and Bo have accounts.
pub fn with_accounts(scenario: fn()) {
  with_server(() => {
    for address in [ann, bo] { expect add(address) == "OK" }
    scenario()
  })
}

// Like `with_accounts`, but with the relay in picky_relay.tests.
pub fn with_picky_relay(scenario: fn()) {
  relay: Text = "127.0.0.1:{picky_relay.relay_port.number()}"
  scenarios.run(main.main, settings: settings(relay), beside: picky_relay.serve, () => {
    for address in [ann, bo] { expect add(address) == "OK" }
    scenario()
  })
}

pub const first_password = "correct horse battery"

// Runs `scenario` just after Ann has used her first token, and been told so.
pub fn with_password(scenario: fn()) {
  with_server(() => {
    expect add(ann) == "OK" and confirm(ann, new_token(ann), first_password) == "OK"
    wait(1s)
    expect notices_sent(ann) == [changed]
    scenario()
  })
}

pub fn old_secrets_are_dead(token: Str) -> Bool {
  log_in(ann, first_password) == "ERR bad_login"
    and confirm(ann, token, "a brand new password") == "ERR bad_token"
}

pub fn refuse(stage: Stage, reply: Str, to: Str = "", delay: Duration = 0s) {
  PickyRelay.refuse(Refusal { stage, reply, to, delay })
}

pub type Standing =
  | no_account
  | no_password
  | has_password_and_token
  | throttled
  | logged_in
  | locked
  | removed

// Gives Ann's address this standing.
pub fn set_up(standing: Standing) {
  if standing is not :no_account { expect add(ann) == "OK" }
  if standing is :has_password_and_token | :logged_in | :locked | :removed {
    expect confirm(ann, new_token(ann)) == "OK"
  }

  match standing {
    :no_account | :no_password => {}
    :has_password_and_token => reset(ann)
    :throttled => for _ in 0..3 { reset(ann) }
    :logged_in => expect log_in(ann, "a new password") == "OK"
    :locked => expect lock(ann) == "OK"
    :removed => expect remove(ann) == "OK"
  }
}

// ## The machine

pub fn is_saved(address: Str) -> Bool {
  stored_rows().any(row => row.key.contains(address) or row.value.contains(address))
}

// Kills the server, and starts it again.
pub fn crash() {
  kill()
  start([])
  hang_up()
}

// Like `crash`, but what wasn't synced to the disk is lost.
pub fn cut_power() {
  power_loss()
  start([])
  hang_up()
}
