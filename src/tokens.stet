// Reset tokens. Only this module can see a token's text, and the rest of the program has its
// digest.
import codec
import sha256

const random_bytes = 16

// It has no `to` list, so it can't be passed to any port, and it can't be printed or saved.
pub sealed Sealed
pub type Token = Sealed<Text>

// What's saved in place of a token, so that a copy of the data can't be used to reset a password.
pub type Digest = [u8; 32]

pub fn generate() -> Token { Sealed(codec.hex(Random.bytes(random_bytes))) }

// Seals whatever a client offers as a token, since it may be a real one.
pub fn seal(take text: Text) -> Token { Sealed(text) }

pub fn digest(token: Token) -> Digest { sha256.sha256(reveal token) }

test "each token is new, and only its own text has its digest" {
  token = generate()
  expect (reveal token).size == 32
  expect digest(seal(copy reveal token)) == digest(token)
  expect digest(generate()) != digest(token)
}
