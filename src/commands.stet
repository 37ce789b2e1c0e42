// Carries out each request. A change gets OK only once it's on disk.
import error
import net
import server/account
import server/config
import server/credentials
import server/rules
import server/saved_state
import ./accounts { Digest }
import ./address { Address }
import ./outbox
import ./protocol { Reply, Request }
import ./rationed_log { RationedLog }
import ./resets
import ./staff
import ./state { database, State }
import ./tokens

pub fn run(request: Request, client: net.Conn, staff_keys: config.Tokens) -> Reply {
  // A reset request gets OK unless the one change that queues it fails.
  claim if request is :reset(address) {
    saved_state.Database.change.calls.size <= 1
      and saved_state.Database.state never called
      and if succeeds {
        result is :ok and resets.request(address) returned _
      } else {
        resets.request(address) failed _
      }
  }

  // Each other request gets its own command's reply, for just what the client sent.
  claim if request is :confirm(address, token, password) {
    if succeeds {
      confirm(address, tokens.digest(token), password) returned result
    } else {
      confirm(address, tokens.digest(token), password) failed _
    }
  }

  claim if request is :login(address, password) {
    if succeeds {
      log_in(address, password) returned result
    } else {
      log_in(address, password) failed _
    }
  }

  claim if request is :staff(command, address, key) {
    if succeeds {
      staff.run(command, address, key) returned result
    } else {
      staff.run(command, address, key) failed _
    }
  }

  // Only these commands can reach the store.
  claim never uses saved_state.Store except [staff.run, resets.request, confirm, log_in]

  match request {
    :staff(command, address, key) => staff.run(command, address, key, client, staff_keys)
    :reset(address) => {
      resets.request(address)
      :ok
    }
    :confirm(address, token, password) => confirm(address, tokens.digest(token), password)
    :login(address, password) => log_in(address, password, client)
  }
}

fn confirm(address: Address, digest: Digest, password: Str) -> Reply {
  // Anyone without this address's token gets the same reply, whatever the accounts hold.
  claim State.accepts(address: address, digest: digest) returned true
    or (succeeds and result is :bad_token)

  // OK means that this address's own token was spent, and that the change was saved.
  claim if succeeds {
    (result is :ok) == (saved_state.Database<State>.change<Bool> returned true)
  }

  claim if succeeds and result is :ok {
    State.redeem(address: address, digest: digest) returned true
  }

  // The password that's set is the one that was sent.
  claim before State.redeem(_, owner, spent, _, hash) {
    owner == address and spent == digest and account.check_and_hash(password) returned hash
  }

  // A token is only called bad if the account has refused it.
  claim if succeeds and result is :bad_token {
    State.accepts(address: address, digest: digest) returned false
      or State.redeem(address: address, digest: digest) returned false
  }

  // Hashing is slow, so only someone who has the token can make the server do it.
  if not database.state().accepts(address, digest, Clock.now()) { return :bad_token }
  hash = account.check_and_hash(
    password,
    account.PasswordRules {},
  ) catch error.Error { status: 400, .. } {
    return :bad_password
  }

  // The token may have been used, replaced or outlived meanwhile, so this checks it again.
  was_redeemed = database.change(rules.no_caller(), (state, tx) => {
    claim if succeeds and result { outbox.schedule(address: address) called }

    if not state.redeem(address, digest, tx.now, hash) { return false }
    outbox.schedule(edit tx, address)
    true
  })

  if was_redeemed { :ok } else { :bad_token }
}

// The library slows down guessing, and takes as long over an address that has no password.
fn log_in(address: Address, password: Str, client: net.Conn) -> Reply {
  // The reply follows from the library's verdict alone, and all kinds of wrong login look the same.
  claim account.authenticate_conn.calls.size == 1
  claim every account.authenticate_conn(_, _, _) returned verdict {
    match verdict {
      :known(_) => succeeds and result is :ok
      :down => succeeds and result is :unavailable
      :failed(_) => fails
      else => succeeds and result is :bad_login
    }
  }

  claim before account.authenticate_conn(_, checked, _) {
    credentials.wrap_password(Str(address), password) returned checked
  }

  offered = credentials.wrap_password(Str(address), password)

  // The library limits guesses differently while it remembers a right password, which would show
  // that the account exists. So each login has an empty cache of its own.
  cache = account.MemoryLoginCache.new()
  log = RationedLog { topic: :login }  // The library logs each login that has to queue.
  outcome = with account.LoginCache = take cache, Log = log {
    account.authenticate_conn(client, offered, _ => {
      // The library is given this address's own hash, and a missing account isn't a failure.
      claim succeeds
        and any State.password_hash(_, owner) returned hash {
          owner == address
            and if result is some((_, found, _)) { hash == found } else { hash is none }
        }

      database.state().password_hash(address).map(hash => (Text(address), hash, 0))
    })
  }

  match outcome {
    :known(_) => :ok
    :unknown | :bad | :expired | :bad_with_reason(_) => :bad_login
    :down => :unavailable
    :failed(e) => fail e
  }
}
