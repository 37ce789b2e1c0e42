// Carries out ADD, LOCK, UNLOCK and REMOVE. Each gets the same reply whatever its address has.
import net
import server/auth_throttle
import server/config
import server/rules
import server/saved_state
import ./accounts { Account }
import ./address { Address }
import ./memory_budget
import ./outbox
import ./protocol { Reply, StaffCommand }
import ./state { database, State }
import ./throttle

pub fn run(
  command: StaffCommand,
  address: Address,
  key: Str,
  client: net.Conn,
  staff_keys: config.Tokens,
) -> Reply {
  // Only a staff key gets as far as the store. The reply is then OK, unless memory is short or the
  // change fails.
  claim before saved_state.Database.change(_, _, _) {
    auth_throttle.verify_token_text(client, key) returned :valid(_)
      and config.has_memory_for_growth returned true
  }

  claim saved_state.Database.state never called
  claim if succeeds {
    (result is :ok) == (saved_state.Database.change returned _)
      and (result is :ok) == (auth_throttle.verify_token_text returned :valid(_))
  } else {
    config.has_memory_for_growth returned false or saved_state.Database.change failed _
  }

  // The only change is the one that was asked for.
  claim before change_account(_, _, done, changed) { done == command and changed == address }

  // Each OK but ADD's is logged once, under the key's name, and nothing else is.
  claim log_command.calls.size
    == if succeeds and result is :ok and command is not :add { 1 } else { 0 }
  claim before log_command(done, logged, name) {
    done == command
      and logged == address
      and auth_throttle.verify_token_text(client, key) returned :valid(name)
  }

  claim never uses Log except [
    log_command,
    auth_throttle.verify_token_text,
    saved_state.Database.change,
  ]

  match auth_throttle.verify_token_text(client, key, staff_keys) {
    :valid(staff_name) => {
      memory_budget.require_room_for_staff()
      database.change(rules.no_caller(), (state, tx) => {
        claim succeeds and change_account(command: command, address: address) called

        change_account(edit state, edit tx, command, address)
      })

      if command is not :add { log_command(command, address, staff_name) }
      :ok
    }
    :invalid => :denied
    :try_later => :unavailable
  }
}

// Each command writes something for every address, which is ADD's row or the others' job. If
// nothing were written for some, a full or slow disk would show which.
fn change_account(
  edit state: State,
  edit tx: saved_state.Tx,
  command: StaffCommand,
  address: Address,
) {
  claim match command {
    :add => State.add_account(address: address) called
    :lock | :unlock => State.set_locked(address: address, is_locked: command is :lock) called
      and outbox.schedule(address: address) called
    :remove => State.remove_account(address: address) called
      and throttle.schedule_forgetting(address: address) called
  }

  // No command does another's work.
  claim command is :add or Account.reopen never called
  claim command is :lock | :unlock or Account.set_locked never called
  claim command is :remove or Account.remove never called

  match command {
    :add => state.add_account(address)
    :lock | :unlock => {
      state.set_locked(address, command is :lock, tx.now)
      outbox.schedule(edit tx, address)
    }
    :remove => {
      state.remove_account(address, tx.now)
      throttle.schedule_forgetting(edit tx, address)
    }
  }
}

fn log_command(command: StaffCommand, address: Address, staff_name: Str) {
  Log.line("staff command: {command.word} {address} by {staff_name}")
}
