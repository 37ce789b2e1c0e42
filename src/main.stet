// password-reset --listen HOST:PORT
//
// A line server for password resets. README.md has its settings and its protocol.
import cli
import net
import system
import tasks
import server/account
import server/config
import server/listener
import server/saved_state
import ./accounts { Account }
import ./commands
import ./mailer { Mailer }
import ./old_queues
import ./order { Order }
import ./outbox
import ./resets
import ./staff
import ./state { database }
import ./talk
import ./throttle { Throttle }
import ./tokens

// A token is only issued as it's mailed, and only spent by CONFIRM. The store's rule issues one to
// a copy of an account, to check a change.
claim never uses Account.issue except [tokens.send_new, state.keeps_token_count]
claim never uses Account.redeem except [commands.confirm]

// Only staff add, lock, unlock or remove an account, and only the queue that mails a notice forgets
// it.
claim never uses staff.change_account except [staff.run]
claim never uses Account.reopen except [staff.change_account]
claim never uses Account.remove except [staff.change_account]
claim never uses Account.set_locked except [staff.change_account]
claim never uses Account.forget_oldest_notice except [outbox.run]

// No cache of right passwords outlives one login, since it would show which accounts exist.
claim never uses account.MemoryLoginCache.new except [commands.log_in]

// Only these use the network, and their own claims say what they send.
claim never uses network except [
  listener.serve,
  talk.handle_connection,
  tokens.send_new,
  outbox.send_notice,
]

data Options is cli.Cli {
  listen: net.Address,  // where clients connect
}

fn main() {
  system.private_file_modes()  // so that this machine's other users can't read what it saves
  Options { listen: address } = cli.read<Options>("password-reset")
  staff_keys = config.tokens_from_env("STAFF_KEYS")
  mailer = Mailer.from_settings()
  account.reserve_hash_memory()
  with saved_state.Store = database.open(), Order = order.new(), Throttle = throttle.new() {
    database.upkeep().run(() => {
      has_listened = listener.serve(
        address.host,
        address.port,
        talk.options,
        port => Console.line("listening on {address.line_with_port(port)}"),
        connection => talk.handle_connection(edit connection, staff_keys),
        talk.send_goodbye,
        background: () => {
          _ = tasks.all(
            () => resets.run(mailer),
            throttle.run_upkeep,
            () => outbox.run(mailer),
            old_queues.run,
            state.forget_expired_tokens,
            state.delete_removed_accounts,
          )
        },
      )
      if not has_listened { tasks.quit(1) }
    })
  }
}
