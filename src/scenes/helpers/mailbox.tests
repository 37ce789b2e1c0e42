// Reads the mail that the server has sent in a scene.
import server/scenarios
import ./client { confirm, reset }
import ./picky_relay { PickyRelay }

pub const changed = "Your password was changed"
pub const locked = "Your account was locked"
pub const unlocked = "Your account was unlocked"

// Returns every mail that the relay's double has taken for this address, oldest first.
pub fn mails_sent(address: Str) -> List<scenarios.OutgoingCall> {
  scenarios.Checkpoint {}.outgoing_calls("MAIL {address}")
}

fn is_notice(mail: scenarios.OutgoingCall) -> Bool {
  mail.header("subject") != "Reset your password"
}

// Returns the notices' subjects.
pub fn notices_sent(address: Str) -> List<Text> {
  mails_sent(address).filter(is_notice).map(mail => mail.header("subject"))
}

pub fn tokens_sent(address: Str) -> List<Text> {
  mails_sent(address).filter(mail => not is_notice(mail)).map(mail => {
    token = mail.body.lines().filter_map(line => line.strip_prefix("Token: ")).first()
    Text(token else panic("the mail has no token"))
  })
}

pub fn new_token(address: Str) -> Text {
  count_before = tokens_sent(address).size
  reset(address)
  tokens_sent(address).get(count_before) else panic("no token was sent")
}

pub fn notices_taken(address: Str) -> List<Text> {
  PickyRelay.taken(address).filter(mail => mail.token is none).map(mail => mail.subject)
}

pub fn tokens_taken(address: Str) -> List<Text> {
  PickyRelay.taken(address).filter_map(mail => mail.token)
}

// Whether the relay has taken just one token for this address, and it works.
pub fn has_working_token(address: Str) -> Bool {
  tokens_taken(address) is [token] and confirm(address, token) == "OK"
}
