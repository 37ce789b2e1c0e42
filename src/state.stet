// The stored data, and the rules that every change to it has to follow.
import server/jobs
import server/saved_state
import server/store
import ./accounts { Account }
import ./address { Address }
import ./tokens { Digest }

pub data AccountIndexes { token_expiry: store.Due }

pub AccountIndexes is store.Indexes<Address, Account> {
  fn add_keys(edit self, _address: Address, account: Account) {
    @token_expiry.add(account.token_expiry())
  }
}

pub type State {
  accounts: store.Table<Address, Account, store.InMemory, AccountIndexes> = store.Table(),
}

pub State is store.Tables

pub const database = saved_state.Database<State>.new()

pub State is saved_state.Stored {
  keeps_jobs = true

  fn rules(_before: State, _after: State, edit _tx: saved_state.Tx) {}
}

// Leaves an account that already has this address as it is.
pub fn State.add_account(edit self, address: Address) {
  if not @accounts.has(address) { @accounts.insert(address, Account()) }
}

pub fn State.can_issue(self, address: Address, now: Moment) -> Bool {
  @accounts.get(address) is some(account) and not account.is_throttled(now)
}

// Returns false if there's no such account, or it's throttled.
pub fn State.issue(edit self, address: Address, digest: Digest, now: Moment) -> Bool {
  var account = @accounts.get(address) else return false
  if not account.issue(digest, now) { return false }
  @accounts.put(address, account)
  true
}

pub fn State.accepts(self, address: Address, digest: Digest, now: Moment) -> Bool {
  @accounts.get(address) is some(account) and account.accepts(digest, now)
}

// Returns false if there's no such account, or it doesn't accept the token.
pub fn State.redeem(
  edit self,
  address: Address,
  digest: Digest,
  now: Moment,
  take password_hash: Text,
) -> Bool {
  var account = @accounts.get(address) else return false
  if not account.redeem(digest, now, password_hash) { return false }
  @accounts.put(address, account)
  true
}

pub fn State.password_hash(self, address: Address) -> Text? {
  (try @accounts.get(address)).password_hash
}

// Runs until the server stops. An expired token is refused anyway, but once it's forgotten, setting
// the clock back can't revive it.
pub fn forget_expired_tokens() {
  jobs.when_due(database, state => state.accounts.times(it => it.token_expiry), forget_token)
}

fn forget_token(edit state: State, edit _tx: saved_state.Tx, address: Address) {
  _ = state.accounts.update(address, account => account.forget_token())
}
