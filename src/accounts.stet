// One account, and the rules for changing it. Other modules can't write its fields.
import server/store

pub type Account {
  pub readonly password_hash: Text? = none,  // This is none until the first reset.
}

pub Account is store.Row

pub fn Account.new() -> Account { Account {} }
