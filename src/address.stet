// The e-mail address that names an account.
import smtp

// An address has only one spelling, so another one can't be used to get around its limit.
pub type Address = distinct Text where is_canonical(it)

fn is_canonical(text: Str) -> Bool {
  text == text.lower_ascii() and smtp.Address.parse(text) is not none
}

// Accepts an address in any case.
pub fn Address.parse(text: Str) -> Address? { Address.of(text.lower_ascii()) }

pub fn Address.mailbox(self) -> smtp.Mailbox {
  claim result.address.as_str() == Str(self)

  address = smtp.Address.parse(Str(self)) else panic("an Address has been parsed once already")
  smtp.Mailbox { name: "", address }
}

expect Address.parse("Ann@Example.COM") == Address.parse("ann@example.com")
expect Address.parse("ann@example.com") is not none
expect Address.parse(each("", "ann", "ann@", "a@b@c.test", "a\r@b.test", "änn@b.test")) is none
expect Address.parse("{"a".repeat(300)}@example.com") is none
