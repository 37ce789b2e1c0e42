// The stored data, and the rules that every change to it has to follow.
import server/saved_state
import server/store
import ./accounts { Account }
import ./address { Address }

pub type State { accounts: store.Table<Address, Account> = store.Table() }

pub State is store.Tables

pub const database = saved_state.Database<State>.new()

pub State is saved_state.Stored {
  fn rules(_before: State, _after: State, edit _tx: saved_state.Tx) {}
}

// Leaves an account that already has this address as it is.
pub fn State.add_account(edit self, address: Address) {
  if not @accounts.has(address) { @accounts.insert(address, Account()) }
}
