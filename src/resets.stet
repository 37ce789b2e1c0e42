// Turns reset requests into mail, through two saved queues. Every request joins the first, whatever
// its address, and that's all that its reply waits for. Only then is the account looked up, and a
// mail added to the second.
import error
import tasks
import server/jobs
import server/saved_state
import server/store
import ./address { Address }
import ./state { database }
import ./throttle { Throttle }
import ./tokens { Mailer }

const max_waiting_requests = 100_000

// All requests have this one owner, so that their queue can be counted.
const everyone = "everyone"

data Requests {}
Requests is jobs.Queue { name = "requests" }

data Mails {}
Mails is jobs.Queue { name = "mails" }

// The removed addresses that the throttle has yet to forget.
data Removals {}
Removals is jobs.Queue { name = "removals" }

// An account's mails go one at a time, so that the last to be sent has the token that works. One
// that's given up isn't kept, since it has the address.
const mail_options = jobs.Options {
  max_concurrent_per_owner: 1,
  give_up: :after(1h),
  keep_given_up_for: 0s,
}

// Saves a request. Nothing here may depend on the accounts, since the caller can see it fail.
pub fn request(address: Address) {
  claim never uses saved_state.Store except [state.change_queues]
  claim if succeeds { state.change_queues returned _ } else { state.change_queues failed _ }

  state.change_queues(database, tx => {
    // Only a full queue refuses a request.
    claim fails == (Requests {}.count_for(old tx, everyone) >= max_waiting_requests)
    claim if succeeds { jobs.Queue.add<Requests> called }

    if Requests {}.count_for(tx, everyone) >= max_waiting_requests {
      fail error.unavailable("too many reset requests are waiting")
    }

    Requests {}.add(edit tx, everyone, Text(address))
  })
}

// Call this in a change that removes an account, so that its requests don't count against a new
// one. It writes the same for any address.
pub fn clear_throttle(edit tx: saved_state.Tx, address: Address) {
  claim jobs.Queue.add<Removals> called

  Removals {}.add(edit tx, everyone, Text(address))
}

// Works through the queues until the server stops.
pub fn run_queues(mailer: Mailer) {
  _ = tasks.all(
    () => Requests {}.run(
      database,
      :exact,
      job => admit(address_of(job)),
      (_, tx, address, is_admitted) => {
        if is_admitted { Mails {}.add(edit tx, address, address) }
      },
    ),
    () => Mails {}.run_calls(
      database,
      :one_peer,
      job => mail_token(mailer, address_of(job)),
      mail_options,
    ),
    () => Removals {}.run_calls(database, :exact, job => Throttle.forget(address_of(job))),
    delete_given_up_mails,
  )
}

// Earlier builds kept these for 30 days, each with its address.
fn delete_given_up_mails() {
  while database.jobs().count_given_up(Mails {}) > 0 and tasks.sleep(10s) is :woke {
    delete_some_given_up_mails() catch e {
      Log.line("can't delete the mails that were given up: {e}")
    }
  }
}

fn delete_some_given_up_mails() {
  failed = store.read_state(database.jobs(), all => all.stuck(Mails {}, most: 1_000))
  state.change_queues(database, tx => {
    for job in failed {
      if job.is_given_up { Mails {}.cancel(edit tx, job) }
    }
  })
}

fn address_of(job: jobs.Job<Text>) -> Address {
  Address.of(job.value) else panic("only addresses are queued")
}

// A request that can't get a token isn't counted, so a stranger can't use up the owner's requests
// without the owner being sent a token.
fn admit(address: Address) -> Bool {
  database.state().can_issue(address, Clock.now()) and Throttle.allow(address, Clock.monotonic())
}

fn mail_token(mailer: Mailer, address: Address) {
  claim before Mailer.send_new_token(_, to) { to == address }

  if database.state().is_locked(address) {
    Throttle.give_back(address)
  } else if database.state().can_issue(address, Clock.now()) {
    mailer.send_new_token(address)
  }
}
