// Mails the notices that wait in each account, through two saved queues. A change joins the first,
// whatever its address. If that account has notices, it's then given one job in the second, which
// mails the oldest, and is followed by another until none is left. That keeps them in order.
import tasks
import server/jobs
import server/saved_state
import ./address { Address }
import ./state { database, State }
import ./tokens { Mailer }

data Changes {}
Changes is jobs.Queue { name = "changes" }

// This is apart from the tokens' queues, so that a notice never holds up a token.
data Notices {}
Notices is jobs.Queue { name = "notices" }

// No job is given up, since that would strand its account's notices.
const options = jobs.Options { max_concurrent: 8, waits: jobs.doubling(1s, 5m), give_up: :not_ever }

// Call this in each change that may give the account a notice. It writes the same for any address.
pub fn schedule(edit tx: saved_state.Tx, address: Address) {
  claim jobs.Queue.add<Changes> called

  Changes {}.add(edit tx, Str(address), Text(address))
}

// Works through both queues until the server stops.
pub fn run(mailer: Mailer) {
  _ = tasks.all(
    () => Changes {}.run(
      database,
      :exact,
      _ => {},
      (state, tx, address, _) => {
        if Notices {}.count_for(tx, address) == 0 {
          queue_next(state, edit tx, address_of(address))
        }
      },
      options,
    ),
    () => Notices {}.run(
      database,
      :peer_per_owner,  // so that one account's trouble doesn't slow another's notices
      job => mail_oldest(mailer, address_of(job.value)),
      (state, tx, address, _) => {
        state.forget_oldest_notice(address_of(address))
        queue_next(state, edit tx, address_of(address))
      },
      options,
    ),
  )
}

fn address_of(text: Str) -> Address { Address.of(text) else panic("only addresses are queued") }

fn queue_next(state: State, edit tx: saved_state.Tx, address: Address) {
  if state.oldest_notice(address) is not none {
    Notices {}.add(edit tx, Str(address), Text(address))
  }
}

fn mail_oldest(mailer: Mailer, address: Address) {
  claim before Mailer.send_notice(_, to, sent) {
    to == address and State.oldest_notice(address: address) returned some(sent)
  }

  claim if succeeds { Mailer.send_notice returned _ }

  notice = database.state().oldest_notice(address) else panic("only this job removes the notice")
  mailer.send_notice(address, notice)
}
