// Reads the mail that the server has sent in a scene, whichever double of the relay it has.
import server/scenarios
import ./client { confirm, reset }
import ./picky_relay { PickyRelay }

// The notices' subjects.
pub const changed = "Your password was changed"
pub const locked = "Your account was locked"
pub const unlocked = "Your account was unlocked"

pub data Mail { subject: Text, body: Text }

fn Mail.is_notice(self) -> Bool { @subject != "Reset your password" }

fn Mail.token(self) -> Text {
  token = @body.lines().filter_map(line => line.strip_prefix("Token: ")).first()
  Text(token else panic("the mail has no token"))
}

// Returns this address's mail, oldest first. A scene has only one relay. The usual one also lists
// the mails that it got whole and didn't confirm, while the picky one lists just those it accepted.
pub fn mails_sent(address: Str) -> List<Mail> {
  if PickyRelay.connections() > 0 {
    PickyRelay.taken(address).map(taken => Mail { subject: taken.subject, body: taken.body })
  } else {
    calls = scenarios.Checkpoint {}.outgoing_calls("MAIL {address}")
    calls.map(call => Mail { subject: call.header("subject"), body: call.body })
  }
}

// Returns the notices' subjects.
pub fn notices_sent(address: Str) -> List<Text> {
  mails_sent(address).filter(mail => mail.is_notice()).map(mail => mail.subject)
}

pub fn tokens_sent(address: Str) -> List<Text> {
  mails_sent(address).filter(mail => not mail.is_notice()).map(mail => mail.token())
}

// Requests a reset, and returns the token that's mailed for it.
pub fn new_token(address: Str) -> Text {
  count_before = tokens_sent(address).size
  reset(address)
  tokens_sent(address).get(count_before) else panic("no token was sent")
}

// Spends this address's token. Returns false unless it has been sent just one, and that works.
pub fn only_token_works(address: Str) -> Bool {
  tokens_sent(address) is [token] and confirm(address, token) == "OK"
}
