// What an account's owner is told when it changes. outbox.stet sees that each notice is mailed.
import time
import ./address { Address }

pub table Event    | subject: Str                | advice: Str {
  password_changed | "Your password was changed" | "If that wasn't you, contact support."
  locked           | "Your account was locked"   | "Please contact support."
  unlocked         | "Your account was unlocked" | "It has no password now, so please ask for a reset."
}

// It has no room for a token, a password or a key.
pub data Notice { event: Event, at: Moment }

pub fn Notice.text(self, address: Address) -> Text {
  clock = time.time_of_day(@at)
  """
    {@event.subject}.

    Account: {address}
    Time: {time.date(@at)} {clock.hour.zero_pad(2)}:{clock.minute.zero_pad(2)} UTC

    {@event.advice}
    """
}

test "a notice gives the address, and the minute in which the change was made" {
  at = time.parse("2027-01-07T09:05:59.999Z") else panic("that's a time")
  expect Notice { event: :password_changed, at }.text(Address("ann@example.com")) == """
    Your password was changed.

    Account: ann@example.com
    Time: 2027-01-07 09:05 UTC

    If that wasn't you, contact support.
    """
}
