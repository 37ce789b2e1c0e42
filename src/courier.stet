// Tries each mail in the backlog as it falls due, and saves how that went.
import error
import tasks
import server/rules
import server/saved_state
import ./address { Address }
import ./backlog { Lane }
import ./rationed_log
import ./retries { Kind, Mail }
import ./state { database, State }

// A mail that has to wait for a place shows how many are ahead of it, and so who has an account.
// README.md gives this as the limit of what's hidden.
const max_tries_per_lane = 100

// A retry that finds the relay itself in trouble keeps its place for this long, to go easy on it.
const rest_in_outage = 1s

// Nothing says when the machine's clock has been set, so a wait for a mail's time is no longer.
const clock_check_period = 1s

// ## Taking turns

const turn_ended = tasks.Notify.new()

// An address's mails go one at a time, so that the last to be sent has the token that works.
shared port Sending = Addresses { is_free, start, end }

type Addresses { busy: Set<Address> = Set() }

fn Addresses.is_free(self, to: Address) -> Bool { not @busy.has(to) }

fn Addresses.start(edit self, to: Address) { _ = @busy.add(to) }

fn Addresses.end(edit self, to: Address) {
  _ = @busy.swap_remove(to)
  turn_ended.wake_all()
}

unique type Turn { to: Address, mail: Mail } cleanup Sending.end(to)

// Adds a mail to the backlog. This finishes what a request began, so full memory doesn't stop it.
pub fn post(
  edit state: State,
  edit tx: saved_state.Tx,
  kind: Kind,
  to: Address,
  delay: Duration = 0s,
) {
  tx.allow_when_full()
  state.backlog.add(kind, to, Mail { due: tx.now + delay })
}

// Works through one kind of mail until the server stops. `send` makes one try, and fails if there
// should be another, no sooner than its failure's `wait`. Otherwise `on_done` runs once, in the
// change that removes the mail.
pub fn run(
  kind: Kind,
  send: concurrent fn(Address) fails error.Error,
  on_done: saved_state.EditWith<State, Address>,
) {
  with Sending = Addresses {} {
    _ = tasks.map(
      [false, true],
      is_retry => tasks.workers(
        max_tasks: max_tries_per_lane,
        () => next_turn(Lane { kind, is_retry }),
        turn => take_turn(kind, turn, send, on_done),
      ),
    )
  }
}

fn take_turn(
  kind: Kind,
  take turn: Turn,
  send: concurrent fn(Address) fails error.Error,
  on_done: saved_state.EditWith<State, Address>,
) {
  (to, mail, began) = (turn.to, turn.mail, Clock.now())
  try_isolated(() => send(to)) catch failure {
    if not tasks.is_canceled() { put_off(kind, turn, began, failure) }
    return
  }

  save((state, tx) => {
    if state.backlog.settle(kind, to, mail, retry: none) { on_done(edit state, edit tx, to) }
  })
}

// Waits until a mail is due whose address has no other being tried.
fn next_turn(lane: Lane) -> tasks.Next<Turn> {
  while not tasks.is_canceled() {
    now = Clock.now()
    var wait = forever
    if database.state().backlog.next(lane, now, to => Sending.is_free(to)) is some((to, mail)) {
      if mail.wait(now) <= 0s {
        Sending.start(to)
        return :ok(Turn { to, mail })
      }

      wait = min(clock_check_period, mail.wait(now))
    }

    tasks.cancel_on_wake(turn_ended, () => wait_for_new_mail(lane, wait))
  }

  :done
}

fn wait_for_new_mail(lane: Lane, timeout: Duration) {
  // The watch is also due once any of the lane's mail changes, since its test has read all of it.
  seen = database.state().backlog.count(lane)
  watch = database.watch(state => state.backlog.count(lane) != seen) catch _ {
    _ = tasks.sleep(min(timeout, clock_check_period))
    return
  }

  _ = watch.key.wait_until(timeout, () => watch.is_due())
}

// ## Saving what came of a try

// A try that panics or runs out of memory may have used up a token, so it isn't repeated soon.
fn try_isolated(attempt: concurrent fn() fails error.Error) {
  tasks.isolated(attempt) catch tasks.StopReport(report) {
    fail retries.with_longest_wait(error.other("the try was stopped: {report}"))
  }
}

fn put_off(kind: Kind, take turn: Turn, began: Moment, failure: error.Error) {
  (to, mail) = (turn.to, turn.mail)
  retry = mail.after_failure(kind, began, Clock.now(), failure.wait())
  save((state, _) => { _ = state.backlog.settle(kind, to, mail, retry) })
  _ = take turn
  if retry is none {
    rationed_log.write(:given_up_mail, "a {kind}'s mail was given up: {failure}")
  } else {
    rationed_log.write(:retried_mail, "a {kind}'s mail will be tried again: {failure}")
  }

  if mail.is_retry() and retries.is_outage(failure) { _ = tasks.sleep(rest_in_outage) }
}

// Keeps on until the change is saved or the server stops, so that a bad disk or a lack of memory
// doesn't repeat a mail. A change that fails may have been saved, so `change` has to be safe to
// repeat.
pub fn save(change: saved_state.Edit<State>) {
  loop {
    as_cleanup(() => tasks.isolated(() => database.change(rules.no_caller(), (state, tx) => {
      tx.allow_when_full()
      change(edit state, edit tx)
    }))) catch _ {  // The store or the runtime logs why.
      if tasks.sleep(1s) is :woke { continue }
    }

    return
  }
}
