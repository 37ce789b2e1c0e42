// One account, and the rules for changing it. Other modules can't write its fields.
import server/store
import ./tokens { Digest }

pub const max_tokens_per_window = 3
pub const window = 1h

// This is as long as the window, so the last token still works while more are being refused.
pub const token_lifetime = 1h

pub data IssuedToken { digest: Digest, issued_at: Moment }

pub type Account {
  pub readonly password_hash: Text? = none,  // This is none until the first reset.
  pub readonly token: IssuedToken? = none,
  // These are saved with the account, so that a restart doesn't lift its limit.
  pub readonly issue_times: List<Moment> = [],
}

pub Account is store.Row

pub fn Account.new() -> Account { Account {} }

// ## Issuing a token

// A time can be after `now` if the clock was set back. One that's a little ahead still counts, but
// one that's far ahead doesn't, or a clock that was once wrong could lock the owner out for years.
fn Account.recent_issue_times(self, now: Moment) -> List<Moment> {
  @issue_times.filter(time => now - time < window and time - now < window)
}

pub fn Account.is_throttled(self, now: Moment) -> Bool {
  @recent_issue_times(now).size >= max_tokens_per_window
}

// Makes this the account's only token, or returns false if the account is throttled.
pub fn Account.issue(edit self, digest: Digest, now: Moment) -> Bool {
  if @is_throttled(now) { return false }
  @issue_times = @recent_issue_times(now) + [now]
  @token = IssuedToken { digest, issued_at: now }
  true
}

// ## Using a token

// A token from the future is refused, so that setting the clock far back doesn't prolong it.
pub fn Account.accepts(self, digest: Digest, now: Moment) -> Bool {
  token = @token else return false
  token.digest == digest and 0s <= now - token.issued_at < token_lifetime
}

// Spends the token on a new password, or returns false if the account doesn't accept it.
pub fn Account.redeem(edit self, digest: Digest, now: Moment, take password_hash: Text) -> Bool {
  if not @accepts(digest, now) { return false }
  @token = none
  @password_hash = password_hash
  true
}

pub fn Account.token_expiry(self) -> Moment? {
  @token.map(token => token.issued_at + token_lifetime)
}

pub fn Account.forget_token(edit self) { @token = none }
