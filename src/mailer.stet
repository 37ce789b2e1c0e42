// The settings for mail: which relay takes it, and who it's from.
import settings
import server/mail
import ./address { Address }

// Only `from_settings` makes one, so no other module can choose where a token goes.
pub unique type Mailer { pub readonly relay: mail.Relay, pub readonly sender: Address }

pub fn Mailer.from_settings() -> Mailer {
  if settings.text("SMTP") is some(relay) and relay == "log" {
    fail settings.invalid("SMTP", "it can't be log, since that would put tokens in the log")
  }

  sender = settings.parsed("MAIL_FROM", Address.parse, "an e-mail address")
    else fail settings.invalid("MAIL_FROM", "it isn't set")
  Mailer { relay: mail.relay_plain("SMTP"), sender }
}
