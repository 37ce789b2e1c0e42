// One account, and the rules for changing it. Other modules can't write its fields.
import server/store
import ./notices { Notice }

pub const max_tokens_per_window = 3
pub const window = 1h

// This is as long as the window, so the last token still works while more are being refused.
pub const token_lifetime = 1h

// What's saved in place of a token, so that a copy of the data can't be used to reset a password.
pub type Digest = [u8; 32]

pub data IssuedToken { digest: Digest, issued_at: Moment }

// A removed account is kept a while for its notices and its issue times, which pass to any new
// account at its address.
pub type Account {
  pub readonly password_hash: Text? = none,  // This is none until a reset, and again after a lock.
  pub readonly token: IssuedToken? = none,
  // These are saved with the account, so that a restart doesn't lift its limit.
  pub readonly issue_times: List<Moment> = [],
  pub readonly notices: List<Notice> = [],  // These are yet to be mailed, oldest first.
  pub readonly is_locked: Bool = false,
  pub readonly removed_at: Moment? = none,
}
  // A locked account has nothing to log in with, and nothing to set a password with.
  claim if @is_locked { @password_hash is none and @token is none }

  // Nor has a removed one, and it has no lock to pass on.
  claim if @removed_at is not none { @password_hash is none and @token is none and not @is_locked }

pub Account is store.Row, Equal

pub fn Account.new() -> Account { Account {} }

// ## Issuing a token

// A time can be after `now` if the clock was set back. One that's a little ahead still counts, but
// one that's far ahead doesn't, or a clock that was once wrong could lock the owner out for years.
fn Account.recent_issue_times(self, now: Moment) -> List<Moment> {
  @issue_times.filter(time => now - time < window and time - now < window)
}

pub fn Account.is_throttled(self, now: Moment) -> Bool {
  // Nobody is refused before they've had their three.
  claim result
    == (@issue_times.count(
      time => is_within_hour(now, from: time) or is_within_hour(time, from: now)
    ) >= 3)

  @recent_issue_times(now).size >= max_tokens_per_window
}

pub fn Account.can_issue(self, now: Moment) -> Bool {
  not @is_removed() and not @is_locked and not @is_throttled(now)
}

// Makes this the account's only token, or returns false if it's removed, locked or throttled.
pub fn Account.issue(edit self, digest: Digest, now: Moment) -> Bool {
  claim result
    == (old @removed_at is none and not old @is_locked and not (old self).is_throttled(now))
  claim if result { @token == IssuedToken { digest, issued_at: now } } else { self == old self }
  claim @password_hash == old @password_hash

  if not @can_issue(now) { return false }
  @issue_times = @recent_issue_times(now) + [now]
  @token = IssuedToken { digest, issued_at: now }
  true
}

// ## Using a token

// A token from the future is refused, so that setting the clock far back doesn't prolong it.
pub fn Account.accepts(self, digest: Digest, now: Moment) -> Bool {
  claim result
    == (@token is some(held)
      and held.digest == digest
      and is_within_hour(now, from: held.issued_at))

  token = @token else return false
  token.digest == digest and 0s <= now - token.issued_at < token_lifetime
}

// Spends the token on a new password, or returns false if the account doesn't accept it.
pub fn Account.redeem(edit self, digest: Digest, now: Moment, take password_hash: Text) -> Bool {
  claim result == (old self).accepts(digest, now)
  claim if result { @token is none and @password_hash == password_hash } else { self == old self }
  claim @issue_times == old @issue_times
  claim if result {
    @notices == old @notices + [Notice { event: :password_changed, at: now }]
  }

  if not @accepts(digest, now) { return false }
  @token = none
  @password_hash = password_hash
  @notices.push(Notice { event: :password_changed, at: now })
  true
}

pub fn Account.token_expiry(self) -> Moment? {
  @token.map(token => token.issued_at + token_lifetime)
}

pub fn Account.forget_token(edit self) {
  claim self == Account { ..old self, token: none }

  @token = none
}

// ## Locking

// Locks or unlocks the account, unless it's already that way or has been removed.
pub fn Account.set_locked(edit self, is_locked: Bool, now: Moment) {
  claim @is_locked == (is_locked and not @is_removed())
  claim @issue_times == old @issue_times and @removed_at == old @removed_at
  claim if old @is_locked == is_locked or @is_removed() {
    self == old self
  } else {
    @password_hash is none
      and @token is none
      and @notices
        == old @notices + [Notice { event: if is_locked { :locked } else { :unlocked }, at: now }]
  }

  if @is_locked == is_locked or @is_removed() { return }
  @password_hash = none
  @token = none
  @is_locked = is_locked
  @notices.push(Notice { event: if is_locked { :locked } else { :unlocked }, at: now })
}

// ## Removing

pub fn Account.is_removed(self) -> Bool { @removed_at is not none }

// Removes the account, unless that's been done already.
pub fn Account.remove(edit self, now: Moment) {
  claim @removed_at == some(old @removed_at else now)
  claim @issue_times == old @issue_times and @notices == old @notices

  if @is_removed() { return }
  @password_hash = none
  @token = none
  @is_locked = false
  @removed_at = now
}

// When nothing of a removed account is needed any more, or none while it has notices to mail.
pub fn Account.deletion_time(self) -> Moment? {
  claim (result is not none) == (@is_removed() and @notices.is_empty())

  removed_at = try @removed_at
  if not @notices.is_empty() { return none }
  max(removed_at, @issue_times.max() else removed_at) + window
}

pub fn Account.can_delete(self, now: Moment) -> Bool {
  // Deleting it loses no account, no notice, and no token that still counts.
  claim if result {
    @is_removed() and @notices.is_empty() and every time in @issue_times { time + 1h <= now }
  }

  @deletion_time() is some(due) and due <= now
}

// All that a new account has from a removed one is its notices and its count of tokens.
pub spec fn Account.is_new_after(self, removed: Account) -> Bool {
  self == Account { issue_times: removed.issue_times, notices: removed.notices }
}

// Starts a new account in place of a removed one, and leaves any other as it is.
pub fn Account.reopen(edit self) {
  claim if (old self).is_removed() { @is_new_after(old self) } else { self == old self }

  @removed_at = none
}

// ## Notices

pub fn Account.forget_oldest_notice(edit self) {
  require not @notices.is_empty()
  claim self == Account { ..old self, notices: (old @notices)[1..] }

  _ = @notices.remove(0)
}

// ## Rules about several calls
//
// Nothing calls these functions, which are here to be proved. They spell out the limits, and don't
// use the constants above.

spec fn is_within_hour(time: Moment, from: Moment) -> Bool {
  from.micros() <= time.micros() < from.micros() + 1h.micros()
}

// No account gets more than three tokens in any hour, whatever its state was, and whatever order
// the times come in. A request's flag says that the account is removed and added again before it.
pub fn keeps_limit(
  edit account: Account,
  start: Moment,
  requests: [(Digest, Moment, Bool)],
) -> Bool {
  proved require every request in requests { is_within_hour(request.1, from: start) }
  claim result

  var issued = 0
  for (digest, time, is_replaced) in requests {
    invariant issued <= 3
    invariant issued <= account.issue_times.count(saved => is_within_hour(saved, from: start))

    if is_replaced {
      account.remove(time)
      account.reopen()
    }

    if account.issue(digest, time) { issued += 1 }
  }

  issued <= 3
}

// Once a token has been spent, no token works at any time, until another is issued.
pub fn works_once(edit account: Account, spent: (Digest, Moment), next: (Digest, Moment)) -> Bool {
  claim result

  not account.redeem(spent.0, spent.1, "first") or not account.redeem(next.0, next.1, "second")
}

// A new token works at once, and no other ever works beside it.
pub fn voids_others(edit account: Account, new: (Digest, Moment), other: (Digest, Moment)) -> Bool {
  claim result

  if not account.issue(new.0, new.1) { return true }
  account.accepts(new.0, new.1) and (other.0 == new.0 or not account.accepts(other.0, other.1))
}

// A stranger's requests can't shut the owner out. For as long as more tokens are refused, the last
// one still works, unless the clock has been set back.
pub fn owner_keeps_a_token(edit account: Account, last: (Digest, Moment), now: Moment) -> Bool {
  proved require last.1 <= now and every time in account.issue_times { time <= last.1 }
  claim result

  if not account.issue(last.0, last.1) { return true }
  not account.is_throttled(now) or account.accepts(last.0, now)
}

// Whatever a thief holds or tries while an account is locked gets them nothing, and once it's
// unlocked, there's still no password or token, and no more tokens to be had than before.
pub fn lock_shuts_out(edit account: Account, tries: [(Digest, Moment)], now: Moment) -> Bool {
  claim result

  issue_times = copy account.issue_times
  account.set_locked(true, now)
  for (digest, time) in tries {
    if account.issue(digest, time) or account.redeem(digest, time, "thief's") { return false }
  }

  account.set_locked(false, now)
  account.password_hash is none and account.token is none and account.issue_times == issue_times
}

// Whatever anyone holds or tries after a removal gets them nothing, and mails nothing. A new
// account at that address has no password, accepts no token and isn't locked, and only the old
// one's three tokens can keep it from being issued one.
pub fn removal_shuts_out(
  edit account: Account,
  tries: [(Digest, Moment, Bool)],
  now: Moment,
) -> Bool {
  claim result

  was = copy account
  account.remove(now)
  for (digest, time, is_locked) in tries {
    account.set_locked(is_locked, time)
    if account.issue(digest, time) or account.redeem(digest, time, "thief's") { return false }
  }

  account.reopen()
  account.password_hash is none
    and not tries.any(((digest, time, _)) => account.accepts(digest, time))
    and not account.is_locked
    and account.notices == was.notices
    and account.can_issue(now) == not was.is_throttled(now)
}
