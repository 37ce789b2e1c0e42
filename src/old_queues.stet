// Empties the queues of jobs in which earlier builds kept the mail that's now in the backlog.
import tasks
import server/jobs
import server/store
import ./address { Address }
import ./courier
import ./outbox
import ./state { database }

data Mails {}
Mails is jobs.Queue { name = "mails" }

data Notices {}
Notices is jobs.Queue { name = "notices" }

// These jobs may have all but filled memory, so only a few are moved at a time.
const options = jobs.Options { max_concurrent: 32, give_up: :not_ever }

// Runs until the server stops.
pub fn run() {
  _ = tasks.all(
    () => Mails {}.run(
      database,
      :exact,
      _ => {},
      (state, tx, address, _) => courier.post(edit state, edit tx, :token, Address(address)),
      options,
    ),
    () => Notices {}.run(
      database,
      :exact,
      _ => {},
      (state, tx, address, _) => outbox.queue_next(edit state, edit tx, Address(address)),
      options,
    ),
    delete_given_up_mails,
  )
}

// Earlier builds kept these for 30 days, each with its address.
fn delete_given_up_mails() {
  while database.jobs().count_given_up(Mails {}) > 0 and tasks.sleep(10s) is :woke {
    delete_some_given_up_mails() catch e {
      Log.line("can't delete the mails that were given up: {e}")
    }
  }
}

fn delete_some_given_up_mails() {
  failed = store.read_state(database.jobs(), all => all.stuck(Mails {}, most: 1_000))
  state.change_queues(database, tx => {
    for job in failed {
      if job.is_given_up { Mails {}.cancel(edit tx, job) }
    }
  })
}
