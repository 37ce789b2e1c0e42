// Mails the notices that wait in each account. A change joins a saved queue, whatever its address.
// If that account has notices, it's then given one mail in the backlog, which is for the oldest,
// and is followed by another until none is left. That keeps them in order.
import smtp
import tasks
import server/jobs
import server/mail
import server/saved_state
import ./address { Address }
import ./courier
import ./mailer { Mailer }
import ./notices { Notice }
import ./retries { Kind }
import ./state { database, State }
import ./tokens

data Changes {}
Changes is jobs.Queue { name = "changes" }

// No job is given up, since that would strand its account's notices.
const options = jobs.Options { max_concurrent: 8, waits: jobs.doubling(1s, 5m), give_up: :not_ever }

// Call this in each change that may give the account a notice. It writes the same for any address.
pub fn schedule(edit tx: saved_state.Tx, address: Address) {
  claim jobs.Queue.add<Changes> called

  Changes {}.add(edit tx, Str(address), Text(address))
}

// Runs until the server stops.
pub fn run(mailer: Mailer) {
  _ = tasks.all(
    () => Changes {}.run(
      database,
      :exact,
      _ => {},
      (state, tx, address, _) => queue_next(
        edit state,
        edit tx,
        Address(address),
        Kind.notice.random_delay(),
      ),
      options,
    ),
    () => courier.run(
      :notice,
      address => mail_oldest(mailer, address),
      (state, tx, address) => {
        state.forget_oldest_notice(address)
        queue_next(edit state, edit tx, address)
      },
    ),
  )
}

// A notice that follows another needs no delay of its own, since it has that one's.
pub fn queue_next(
  edit state: State,
  edit tx: saved_state.Tx,
  address: Address,
  delay: Duration = 0s,
) {
  if state.oldest_notice(address) is not none and not state.backlog.has(:notice, address) {
    courier.post(edit state, edit tx, :notice, address, delay)
  }
}

fn mail_oldest(mailer: Mailer, address: Address) {
  claim before send_notice(_, to, sent) {
    to == address and State.oldest_notice(address: address) returned some(sent)
  }

  claim if succeeds { send_notice returned _ }

  notice = database.state().oldest_notice(address) else panic("only this mail removes the notice")
  send_notice(mailer, address, notice)
}

// Makes one try at mailing a notice. It returns once there's no need for another, because the relay
// has taken the mail, or has refused it a day after its change.
fn send_notice(mailer: Mailer, to: Address, notice: Notice) {
  // It sends one mail at most, to nobody else, and makes no token.
  claim never uses network except [mail.send]
  claim mail.send.calls.size <= 1
  claim before mail.send(_, sent, _) {
    sent.to == [to.mailbox()] and sent.cc.is_empty() and sent.bcc.is_empty()
  }

  claim never uses tokens.generate

  // The caller forgets a notice when this returns, so one that's under a day old has been taken.
  claim if succeeds {
    mail.send returned :accepted(_) or any Clock.now() returned now { now - notice.at >= 24h }
  }

  message = smtp.Mail {
    sender: mailer.sender.mailbox(),
    to: [to.mailbox()],
    subject: notice.event.subject,
    text: notice.text(to),
  }

  began = Clock.now()
  match mail.send(mailer.relay, message, mail.Options { command_timeout: 20s }) {
    :accepted(_) => {}
    :rejected(receipt) | :retry(receipt)
        if retries.drops_notice(notice.at, began, receipt.code) => {
      Log.line("dropped a notice to {to}, refused with {receipt.code}: {notice.event.subject}")
    }
    unsent => fail retries.reason_to_retry(mail.verdict(unsent), used_token: false)
  }
}
