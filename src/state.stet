// The stored data, and the rules that every change to it has to follow.
import error
import server/jobs
import server/marks
import server/rules
import server/saved_state
import server/store
import ./accounts { Account, Digest }
import ./address { Address }
import ./backlog { Backlog }
import ./notices { Notice }

pub data Deletion {}
pub data AccountIndexes { token_expiry: store.Due, deletion: store.Due<Deletion> }

pub AccountIndexes is store.Indexes<Address, Account> {
  fn add_keys(edit self, _address: Address, account: Account) {
    @token_expiry.add(account.token_expiry())
    @deletion.add(account.deletion_time())
  }
}

pub type State {
  accounts: store.Table<Address, Account, store.InMemory, AccountIndexes> = store.Table(),
  pub backlog: Backlog = Backlog(),
}

pub State is store.Tables

pub const database = saved_state.Database<State>.new()

pub State is saved_state.Stored {
  keeps_jobs = true

  // This runs after every change, and nothing is saved if a rule is broken.
  fn rules(before: State, after: State, edit tx: saved_state.Tx) {
    now: Moment = tx.now
    passwords_need_tokens = after.accounts.all_changes(before.accounts, (_, was, account) => {
      account?.password_hash == was?.password_hash
        or was_token_spent(was, account, now)
        or (account is some(shut)
          and (shut.is_locked or shut.is_removed())
          and shut.password_hash is none)
    })

    kept_passwords = tx.keeps_rule(
      "a password changes only when its account's token is spent, or a lock or a removal takes it away",
      passwords_need_tokens,
    )
    proved require kept_passwords

    tokens_are_counted = after.accounts.all_changes(before.accounts, (_, was, account) => {
      keeps_token_count(was, account, now)
    })

    kept_count =
      tx.keeps_rule("every token is counted against its account's limit", tokens_are_counted)
    proved require kept_count

    owners_are_told = after.accounts.all_changes(before.accounts, (_, was, account) => {
      keeps_notices(was else Account(), account else Account(), now)
    })

    kept_notices = tx.keeps_rule("a notice is queued just when its event happens", owners_are_told)
    proved require kept_notices
  }
}

fn was_token_spent(was: Account?, account: Account?, now: Moment) -> Bool {
  was is some(before)
    and before.token is some(token)
    and before.accepts(token.digest, now)
    and account is some(after)
    and after.token is none
}

// An account's row is only deleted once its tokens have stopped counting, and only `Account.issue`
// gives it a token or changes its count.
fn keeps_token_count(was: Account?, account: Account?, now: Moment) -> Bool {
  after = account else return was?.can_delete(now) else true
  var before = was else Account()
  if after.issue_times == before.issue_times
      and (after.token is none or after.token == before.token) {
    return true
  }

  after.token is some(token) and before.issue(token.digest, now) and before == after
}

// An event's notice joins the back of the account's line. Otherwise the line can only lose its
// first.
fn keeps_notices(was: Account, account: Account, now: Moment) -> Bool {
  if event_between(was, account) is some(event) {
    return account.notices == was.notices + [Notice { event, at: now }]
  }

  account.notices == was.notices
    or (not was.notices.is_empty() and account.notices == was.notices[1..])
    // Nothing but its salt keeps a new hash from being the old one.
    or (was_token_spent(was, account, now)
      and account.notices == was.notices + [Notice { event: :password_changed, at: now }])
}

fn event_between(was: Account, account: Account) -> notices.Event? {
  if account.is_removed() { return none }
  if account.is_locked != was.is_locked {
    return if account.is_locked { :locked } else { :unlocked }
  }

  if account.password_hash != was.password_hash { :password_changed } else { none }
}

// Makes a change to the queues of jobs. `change` isn't shown the accounts, and this function is
// generic so that it can't read them either.
pub fn change_queues<S: saved_state.Stored>(
  any_database: saved_state.Database<S>,
  change: pure fn(edit saved_state.Tx) fails error.Error allowing marks.InTx,
) {
  claim if succeeds {
    saved_state.Database.change returned _
  } else {
    saved_state.Database.change failed _
  }

  any_database.change(rules.no_caller(), (_, tx) => change(edit tx))
}

// An account that already has this address is saved again as it is. If nothing were written for it,
// a full or slow disk would show that it exists.
pub fn State.add_account(edit self, address: Address) {
  spec was = old @accounts.row(address) else Account()
  claim @accounts.row(address) is some(own)
    and if was.is_removed() { own.is_new_after(was) } else { own == was }

  claim @accounts.differs_only_at(old @accounts, address)

  var account = @accounts.get(address) else Account()
  account.reopen()
  @accounts.put(address, account)
}

// Does nothing if there's no such account.
pub fn State.remove_account(edit self, address: Address, now: Moment) {
  claim @accounts.row(address)?.is_removed() == (old @accounts.row(address)).map(_ => true)
  claim @accounts.row(address)?.notices == old @accounts.row(address)?.notices
  claim @accounts.differs_only_at(old @accounts, address)

  _ = @accounts.update(address, account => account.remove(now))
}

// Does nothing if there's no such account.
pub fn State.set_locked(edit self, address: Address, is_locked: Bool, now: Moment) {
  claim @accounts.row(address)?.is_locked
    == (old @accounts.row(address)).map(was => is_locked and not was.is_removed())
  claim if (old self).is_locked(address) == @is_locked(address) {
    @accounts.row(address) == old @accounts.row(address)
  }

  claim @accounts.differs_only_at(old @accounts, address)

  _ = @accounts.update(address, account => account.set_locked(is_locked, now))
}

// Returns the next addresses that have rows, in order.
pub fn State.addresses_after(self, last: Address?, most: Size) -> List<Address> {
  @accounts.all().after(last).limit(most).keys()
}

pub fn State.is_locked(self, address: Address) -> Bool {
  claim result == (@accounts.row(address) is some(own) and own.is_locked)

  @accounts.get(address) is some(account) and account.is_locked
}

pub fn State.can_issue(self, address: Address, now: Moment) -> Bool {
  claim result
    == (@accounts.row(address) is some(own)
      and not own.is_removed()
      and not own.is_locked
      and not own.is_throttled(now))

  @accounts.get(address) is some(account) and account.can_issue(now)
}

// Returns false if there's no such account, or it's locked or throttled.
pub fn State.issue(edit self, address: Address, digest: Digest, now: Moment) -> Bool {
  claim result == (old self).can_issue(address, now)
  claim if result { @accepts(address, digest, now) }
  claim @accounts.differs_only_at(old @accounts, address)

  var account = @accounts.get(address) else return false
  if not account.issue(digest, now) { return false }
  @accounts.put(address, account)
  true
}

// Like `State.issue`, but as a change of its own, so true means that the token is on disk.
pub fn save_token(address: Address, digest: Digest) -> Bool {
  claim if succeeds {
    State.issue(address: address, digest: digest) returned result
      and saved_state.Database<State>.change<Bool> returned result
  }

  database.change(rules.no_caller(), (state, tx) => {
    tx.allow_when_full()  // Otherwise a backlog that had filled memory could never be sent.
    was_issued = state.issue(address, digest, tx.now)
    if was_issued { state.backlog.free_room(address) }
    was_issued
  })
}

pub fn State.accepts(self, address: Address, digest: Digest, now: Moment) -> Bool {
  claim result == (@accounts.row(address) is some(own) and own.accepts(digest, now))

  @accounts.get(address) is some(account) and account.accepts(digest, now)
}

// Returns false if there's no such account, or it doesn't accept the token.
pub fn State.redeem(
  edit self,
  address: Address,
  digest: Digest,
  now: Moment,
  take password_hash: Text,
) -> Bool {
  // Only this account's own token will do, and no other account is touched.
  claim result == (old @accounts.row(address) is some(was) and was.accepts(digest, now))
  claim if result { @password_hash(address) == password_hash }
  claim if result {
    @accounts.row(address) is some(spent) and spent.token is none
  }

  claim result or @accounts.row(address) == old @accounts.row(address)
  claim @accounts.differs_only_at(old @accounts, address)

  var account = @accounts.get(address) else return false
  if not account.redeem(digest, now, password_hash) { return false }
  @accounts.put(address, account)
  true
}

pub fn State.password_hash(self, address: Address) -> Text? {
  claim result == @accounts.row(address)?.password_hash

  (try @accounts.get(address)).password_hash
}

pub fn State.oldest_notice(self, address: Address) -> Notice? {
  claim result == if @accounts.row(address) is some(own) { own.notices.first() } else { none }

  (try @accounts.get(address)).notices.first()
}

pub fn State.forget_oldest_notice(edit self, address: Address) {
  claim @accounts.differs_only_at(old @accounts, address)

  _ = @accounts.update(address, account => account.forget_oldest_notice())
}

// Runs until the server stops. An expired token is refused anyway, but once it's forgotten, setting
// the clock back can't revive it.
pub fn forget_expired_tokens() {
  jobs.when_due(database, state => state.accounts.times(it => it.token_expiry), forget_token)
}

fn forget_token(edit state: State, edit _tx: saved_state.Tx, address: Address) {
  _ = state.accounts.update(address, account => account.forget_token())
}

// Runs until the server stops.
pub fn delete_removed_accounts() {
  jobs.when_due(database, state => state.accounts.times(it => it.deletion), delete_account)
}

fn delete_account(edit state: State, edit tx: saved_state.Tx, address: Address) {
  claim state.accounts.differs_only_at(old state.accounts, address)

  if state.accounts.get(address) is some(account) and account.can_delete(tx.now) {
    state.accounts.remove(address)
    state.backlog.remove_all(:token, address)  // A long backlog may not have got to it yet.
  }
}
