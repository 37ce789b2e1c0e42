// These tests break each rule in `State.rules` on purpose, which the commands never do.
import ./retries { Mail }

const noon = Moment.from_seconds(1_800_000_000)
const ann = Address("ann@example.com")
const bo = Address("bo@example.com")
const digest: Digest = [7; 32]

// Returns whether the rules allow this edit, in a State where Ann has had three tokens and Bo none.
fn is_allowed(make_edit: fn(edit State)) -> Bool {
  var before = State {}
  for address in [ann, bo] { before.add_account(address) }
  for _ in 0..3 { expect before.issue(ann, digest, noon) }
  is_allowed_after(before, make_edit)
}

fn is_allowed_after(before: State, make_edit: fn(edit State)) -> Bool {
  var after = copy before, tx = saved_state.fake_tx("", noon)
  make_edit(edit after)
  saved_state.run_rules(before, after, edit tx)
  tx.broken_rule is none
}

test "a password can't be set without the account's own token" {
  expect is_allowed(state => { _ = state.redeem(ann, digest, noon, "hash") })
  expect not is_allowed(state => {
    _ = state.issue(bo, digest, noon)
    _ = state.redeem(bo, digest, noon, "hash")
  })
}

test "a notice can't be left out or misdated" {
  expect not is_allowed(state => { _ = state.redeem(ann, digest, noon + 1m, "hash") })
  expect not is_allowed(state => {
    _ = state.redeem(ann, digest, noon, "hash")
    state.forget_oldest_notice(ann)
  })
}

test "an account's count of tokens can't be cleared or got around" {
  expect is_allowed(state => { _ = state.issue(bo, digest, noon) })
  expect not is_allowed(state => state.accounts.put(ann, Account()))
  expect not is_allowed(state => state.accounts.remove(ann))
  expect not is_allowed(state => { _ = state.issue(ann, digest, noon + 1h) })
}

test "a lock or a removal may take a password away, but nothing else may" {
  var before = State {}
  before.add_account(ann)
  expect before.issue(ann, digest, noon) and before.redeem(ann, digest, noon, "hash")
  expect is_allowed_after(before, state => state.set_locked(ann, true, noon))
  expect is_allowed_after(before, state => state.remove_account(ann, noon))
  expect not is_allowed_after(before, state => {
    state.remove_account(ann, noon)
    state.add_account(ann)
  })

  expect not is_allowed_after(before, state => {
    for is_locked in [true, false] { state.set_locked(ann, is_locked, noon) }
  })
}

test "a removed account is only deleted once its tokens are an hour old and its notices have gone" {
  (token_age, has_notice) = (each(-30m, 1h - 1us, 1h), each(false, true))
  var before = State {}
  before.add_account(ann)
  expect before.issue(ann, digest, noon - token_age)
  if has_notice { before.set_locked(ann, true, noon - 2h) }
  before.remove_account(ann, noon - 2h)  // The clock has been set back since the token.
  expect is_allowed_after(before, state => state.accounts.remove(ann))
    == (token_age == 1h and not has_notice)
}

test "deleting an account deletes any token's mail that's still waiting for it" {
  var state = State {}, tx = saved_state.fake_tx("", noon)
  state.add_account(ann)
  for address in [ann, bo] { state.backlog.add(:token, address, Mail { due: noon }) }

  state.remove_account(ann, noon - 1h)
  delete_account(edit state, edit tx, ann)
  expect not state.backlog.has(:token, ann) and state.backlog.has(:token, bo)
}
