// Mails the notices that wait in each account. Jobs that fail are tried again in any order, so a
// job has only an address, and mails whichever of that account's notices is oldest.
import server/jobs
import server/saved_state
import ./address { Address }
import ./state { database }
import ./tokens { Mailer }

// This is apart from the tokens' queues, so that a notice never holds up a token.
data Notices {}
Notices is jobs.Queue { name = "notices" }

// An account's jobs go one at a time, or two would mail the same notice. None is given up, since
// that would leave a notice without a job.
const options = jobs.Options {
  max_concurrent: 8,
  max_concurrent_per_owner: 1,
  waits: jobs.doubling(1s, 5m),
  give_up: :not_ever,
}

// Call this in each change that may give the account a notice. A job that finds none does nothing.
pub fn schedule(edit tx: saved_state.Tx, address: Address) {
  Notices {}.add(edit tx, Str(address), Text(address))
}

// Works through the queue until the server stops.
pub fn run(mailer: Mailer) {
  Notices {}.run(
    database,
    :peer_per_owner,
    job => mail_oldest_notice(mailer, address_of(job.value)),
    (state, _, address, was_mailed) => {
      if was_mailed { state.forget_oldest_notice(address_of(address)) }
    },
    options,
  )
}

fn address_of(text: Str) -> Address { Address.of(text) else panic("only addresses are queued") }

// Returns false if the account has no notice, or there's no such account.
fn mail_oldest_notice(mailer: Mailer, address: Address) -> Bool {
  notice = database.state().oldest_notice(address) else return false
  mailer.send_notice(address, notice)
  true
}
