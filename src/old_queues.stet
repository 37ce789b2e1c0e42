// Empties the queues of jobs in which earlier builds kept the mail that's now in the backlog.
import tasks
import server/jobs
import server/saved_state
import server/store
import ./address { Address }
import ./courier
import ./outbox
import ./state { database, State }

// The queues' names are in the saved data, so they can't change.
data TokenJobs {}
TokenJobs is jobs.Queue { name = "mails" }

data NoticeJobs {}
NoticeJobs is jobs.Queue { name = "notices" }

const accounts_per_change = 20

// Runs until the server stops.
pub fn run() {
  move_waiting_mail()

  // Any job that's left is for an account that has been deleted.
  _ = tasks.all(() => TokenJobs {}.run_calls(database, :exact, _ => {}), delete_given_up_mails)
}

// This goes account by account, because running a queue takes memory that its jobs may have filled.
fn move_waiting_mail() {
  var last: Address? = none
  while has_waiting_jobs() and not tasks.is_canceled() {
    addresses = database.state().addresses_after(last, accounts_per_change)
    if addresses.is_empty() { return }
    courier.save(
      (state, tx) => for address in addresses { move_mail(edit state, edit tx, address) }
    )
    last = addresses.last()
  }
}

fn has_waiting_jobs() -> Bool {
  database.jobs().count(TokenJobs {}) + database.jobs().count(NoticeJobs {}) > 0
}

fn move_mail(edit state: State, edit tx: saved_state.Tx, address: Address) {
  for _ in 0..TokenJobs {}.count_for(tx, Str(address)) {
    courier.post(edit state, edit tx, :token, address)
  }

  outbox.queue_next(edit state, edit tx, address)
  TokenJobs {}.remove_for(edit tx, Str(address))
  NoticeJobs {}.remove_for(edit tx, Str(address))
}

// Earlier builds kept these for 30 days, each with its address.
fn delete_given_up_mails() {
  while database.jobs().count_given_up(TokenJobs {}) > 0 and tasks.sleep(10s) is :woke {
    delete_some_given_up_mails() catch e {
      Log.line("can't delete the mails that were given up: {e}")
    }
  }
}

fn delete_some_given_up_mails() {
  failed = store.read_state(database.jobs(), all => all.stuck(TokenJobs {}, most: 1_000))
  state.change_queues(database, tx => {
    for job in failed {
      if job.is_given_up { TokenJobs {}.cancel(edit tx, job) }
    }
  })
}
