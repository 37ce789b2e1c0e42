// The rule for when a mail is tried, tried again and dropped. backlog.stet keeps the mail that's
// waiting, and courier.stet makes each try.
import error

// A mail's first try is put off by a random time of up to `max_delay`, which hides the little that
// other mail slows it.
pub table Kind | max_delay: Duration {
  token        | 1s
  notice       | 100ms
}

pub fn Kind.random_delay(self) -> Duration { 1ms * Random.below(@max_delay.ms()) }

// During an outage, the waits between a mail's tries double from the first of these to the second.
// A mail that's refused gets the second at once. So does one that's deferred, since the mail
// library asks for five minutes then, and `is_outage` would be wrong about it if this were any
// longer.
const shortest_wait = 1s
const longest_wait = 5m

// A token's mail is dropped by any failure this long after its first.
const token_tried_for = 1h

// A notice is only dropped by a refusal, this long after its change. None is final sooner, since a
// reply can't show whether the address or the relay's settings are at fault.
const notice_tried_for = 24h

// ## A mail that's waiting

// What a mail says is only worked out as it's tried.
pub data Mail { due: Moment, failing_since: Moment? = none }

pub fn Mail.is_retry(self) -> Bool { @failing_since is not none }

// No mail is put off for this long, so one that's due later was queued by a clock that was fast.
pub const horizon = longest_wait * 2

// How long until it should be tried, which is zero or less once it's due.
pub fn Mail.wait(self, now: Moment) -> Duration {
  if @due >= now + horizon { 0s } else { @due - now }
}

// Returns the mail as it should wait for its next try, or none if this one was its last.
pub fn Mail.after_failure(
  self,
  kind: Kind,
  began: Moment,
  ended: Moment,
  least_wait: Duration,
) -> Mail? {
  // Only a token's mail is dropped, and only by a try that began an hour after its first failure.
  claim if result is none {
    kind is :token and began - min(@failing_since else ended, ended) >= 1h
  }

  since = min(@failing_since else ended, ended)
  if kind is :token and began - since >= token_tried_for { return none }
  wait = min(max(max(ended - since, least_wait), shortest_wait), longest_wait)
  Mail { due: ended + wait, failing_since: since }
}

// ## What a try's outcome means
//
// A try that needs another fails with an error whose `wait` is the least time until then.

// A try that begins within the day isn't the last, however late its refusal comes.
pub fn drops_notice(changed_at: Moment, began: Moment, reply_code: Int) -> Bool {
  claim result == (began - changed_at >= 24h and reply_code >= 500)

  began - changed_at >= notice_tried_for and reply_code >= 500
}

// Returns the failure for a mail that the relay didn't take. No verdict is final, not even
// `:give_up`. Quick tries of a mail that's refused or lost at its very end would soon use up all
// three tokens, or send many copies of a notice.
pub fn reason_to_retry(take verdict: error.Verdict<Text>, used_token: Bool) -> error.Error {
  match verdict {
    :done(_) => panic("a mail that was sent isn't tried again")
    :retry(e) | :busy(e) if not used_token => e
    :retry(e) | :busy(e) | :give_up(e, _) | :outcome_unknown(e) => with_longest_wait(e)
  }
}

pub fn with_longest_wait(take failure: error.Error) -> error.Error {
  error.with_retry_after(failure, longest_wait)
}

// Whether the trouble was with the relay itself, and not with this one mail.
pub fn is_outage(failure: error.Error) -> Bool { failure.wait() < longest_wait }

test "a try that's refused, lost or has used up a token isn't taken for an outage" {
  cause = error.unavailable("the relay didn't take it")
  expect is_outage(reason_to_retry(each(:retry(cause), :busy(cause)), used_token: false))
  expect not is_outage(reason_to_retry(each(:retry(cause), :busy(cause)), used_token: true))
  for verdict in [error.Verdict<Text>.give_up(cause, none), :outcome_unknown(cause)] {
    expect not is_outage(reason_to_retry(verdict, used_token: false))
  }
}
