// Reset tokens. Only this module can see a token's text, and the rest of the program has its
// digest.
import codec
import sha256
import smtp
import server/mail
import ./accounts { Digest }
import ./address { Address }
import ./mailer { Mailer }
import ./retries
import ./state

const random_bytes = 16

// It has no `to` list, so it can't be passed to any port, and it can't be printed or saved.
pub sealed Sealed
pub type Token = Sealed<Text>

fn generate() -> Token { Sealed(codec.hex(Random.bytes(random_bytes))) }

// Seals whatever a client offers as a token, since it may be a real one.
pub fn seal(take text: Text) -> Token { Sealed(text) }

pub fn digest(token: Token) -> Digest { sha256.sha256(reveal token) }

// ## Mail, which is a token's only way out

// Makes one try at mailing a token. Each try makes a new one, so none has to be saved. It's issued
// only when the relay has all of the mail but its last line, so a try that fails sooner doesn't
// void the old token or count against the limit.
pub fn send_new(mailer: Mailer, to: Address) {
  // It sends one mail at most, and to nobody else.
  claim never uses network except [mail.try_send_smtp_if]
  claim mail.try_send_smtp_if.calls.size <= 1
  claim before mail.try_send_smtp_if(_, _, sent, _, _, _) {
    sent.to == [to.mailbox()] and sent.cc.is_empty() and sent.bcc.is_empty()
  }

  token = generate()
  message = smtp.Mail {
    sender: mailer.sender.mailbox(),
    to: [to.mailbox()],
    subject: "Reset your password",
    text: """
      Someone asked to reset the password for {to}.
      If that wasn't you, ignore this mail, and don't give the token to anyone.

      Token: {reveal token}

      It works once, within an hour, and replaces any earlier token.
      """,
  }

  var was_issued = false
  verdict = mail.try_send_smtp_if(mailer.relay, "", message, confirm: () => {
    // The relay discards the mail unless this returns true, which means that its token was issued
    // to its recipient.
    claim if succeeds { state.save_token(to, digest(token)) returned result }

    was_issued = state.save_token(to, digest(token))
    was_issued
  })

  if verdict is not :done(_) { fail retries.reason_to_retry(verdict, was_issued) }
}

test "each token is new, and only its own text has its digest" {
  token = generate()
  expect (reveal token).size == 32
  expect digest(seal(copy reveal token)) == digest(token)
  expect digest(generate()) != digest(token)
}
