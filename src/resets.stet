// Turns reset requests into mail. Every request joins a saved queue, whatever its address, and
// that's all that its reply waits for. Only then is the account looked up, and a mail added to the
// backlog.
import error
import tasks
import server/jobs
import server/saved_state
import ./address { Address }
import ./courier
import ./mailer { Mailer }
import ./memory_budget
import ./retries { Kind }
import ./state { database }
import ./throttle { Throttle }
import ./tokens

// All requests have this one owner, so that their queue can be counted.
const everyone = "everyone"

data Requests {}
Requests is jobs.Queue { name = "requests" }

// Saves a request. Nothing here may depend on the accounts, since the caller can see it fail.
pub fn request(address: Address) {
  claim never uses saved_state.Store except [state.change_queues]
  claim if succeeds { state.change_queues returned _ } else { state.change_queues failed _ }

  capacity = memory_budget.queue_capacity()
  state.change_queues(database, tx => {
    // A request is refused just when the queue is at its capacity, which is less when memory is
    // short. The store may still refuse the change.
    claim fails == (Requests {}.count_for(old tx, everyone) >= capacity)
    claim if succeeds { jobs.Queue.add<Requests> called }

    if Requests {}.count_for(tx, everyone) >= capacity {
      fail error.unavailable("too many reset requests are waiting, or memory is nearly full")
    }

    Requests {}.add(edit tx, everyone, Text(address))
  })
}

// Works through the requests, and their mail, until the server stops.
pub fn run(mailer: Mailer) {
  _ = tasks.all(
    () => Requests {}.run(
      database,
      :exact,
      job => admit(Address(job.value)),
      (state, tx, address, is_admitted) => {
        if is_admitted {
          courier.post(edit state, edit tx, :token, Address(address), Kind.token.random_delay())
        }
      },
    ),
    () => courier.run(:token, address => mail_token(mailer, address), (_, _, _) => {}),
  )
}

// A request that can't get a token isn't counted, so a stranger can't use up the owner's requests
// without the owner being sent a token.
fn admit(address: Address) -> Bool {
  database.state().can_issue(address, Clock.now()) and Throttle.allow(address, Clock.monotonic())
}

fn mail_token(mailer: Mailer, address: Address) {
  claim before tokens.send_new(_, to) { to == address }

  if database.state().is_locked(address) {
    Throttle.give_back(address)
  } else if database.state().can_issue(address, Clock.now()) {
    tokens.send_new(mailer, address)
  }
}
