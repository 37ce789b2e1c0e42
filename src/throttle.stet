// Limits how many reset requests are acted on for each account. That bounds the mail that can pile
// up for it while the relay is down or rejects it. The limit on the tokens themselves is saved with
// the account.
import rate_limit
import ./accounts
import ./address { Address }

const limit = rate_limit.WindowLimit { n: accounts.max_tokens_per_window, per: accounts.window }

pub shared port Throttle = Windows { allow }

pub type Windows { by_account: Map<Address, rate_limit.Window> = Map() }

pub fn new() -> Windows { Windows {} }

// Counts a request, or returns false if it's over the limit. Pass only the address of an account,
// since each one's window is kept for good.
pub fn Windows.allow(edit self, address: Address, now: MonotonicTime) -> Bool {
  edit window = @by_account.get_or_insert(address, rate_limit.Window.new())
  window.try_take(limit, now) is :allowed
}
