// Mails the notices that wait in each account. A change joins a saved queue, whatever its address.
// If that account has notices, it's then given one mail in the backlog, which is for the oldest,
// and is followed by another until none is left. That keeps them in order.
import tasks
import server/jobs
import server/saved_state
import ./address { Address }
import ./courier
import ./retries { Kind }
import ./state { database, State }
import ./tokens { Mailer }

data Changes {}
Changes is jobs.Queue { name = "changes" }

// No job is given up, since that would strand its account's notices.
const options = jobs.Options { max_concurrent: 8, waits: jobs.doubling(1s, 5m), give_up: :not_ever }

// Call this in each change that may give the account a notice. It writes the same for any address.
pub fn schedule(edit tx: saved_state.Tx, address: Address) {
  claim jobs.Queue.add<Changes> called

  Changes {}.add(edit tx, Str(address), Text(address))
}

// Runs until the server stops.
pub fn run(mailer: Mailer) {
  _ = tasks.all(
    () => Changes {}.run(
      database,
      :exact,
      _ => {},
      (state, tx, address, _) => queue_next(
        edit state,
        edit tx,
        Address(address),
        Kind.notice.random_delay(),
      ),
      options,
    ),
    () => courier.run(
      :notice,
      address => mail_oldest(mailer, address),
      (state, tx, address) => {
        state.forget_oldest_notice(address)
        queue_next(edit state, edit tx, address)
      },
    ),
  )
}

// A notice that follows another needs no delay of its own, since it has that one's.
pub fn queue_next(
  edit state: State,
  edit tx: saved_state.Tx,
  address: Address,
  delay: Duration = 0s,
) {
  if state.oldest_notice(address) is not none and not state.backlog.has(:notice, address) {
    courier.post(edit state, edit tx, :notice, address, delay)
  }
}

fn mail_oldest(mailer: Mailer, address: Address) {
  claim before Mailer.send_notice(_, to, sent) {
    to == address and State.oldest_notice(address: address) returned some(sent)
  }

  claim if succeeds { Mailer.send_notice returned _ }

  notice = database.state().oldest_notice(address) else panic("only this mail removes the notice")
  mailer.send_notice(address, notice)
}
