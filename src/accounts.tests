import ./tokens

const noon = Moment.from_seconds(1_800_000_000)

fn token_number(number: Int) -> Digest { tokens.digest(tokens.seal("token {number}")) }

fn account_with_token() -> Account {
  var account = Account()
  expect account.issue(token_number(1), noon)
  account
}

test "a token works until the moment that it expires" {
  account = account_with_token()
  expect account.accepts(token_number(1), noon + each(0s, 1h - 1us))
  expect not account.accepts(token_number(1), noon + each(-24h, -1us, 1h, 24h))
}

test "the limit slides, and a refused request doesn't count against it" {
  var account = account_with_token()
  expect account.issue(token_number(2), noon + 20m)
  expect account.issue(token_number(3), noon + 20m)
  expect not account.issue(token_number(4), noon + 1h - 1us)
  expect account.issue(token_number(5), noon + 1h)
  expect not account.issue(token_number(6), noon + 79m)
  expect account.issue(token_number(7), noon + 80m)
}

test "a clock that's set back a little doesn't lift the limit, and one that was far out locks nobody out" {
  var account = Account()
  for number in 0..3 { expect account.issue(token_number(number), noon) }
  expect not account.issue(token_number(3), noon - 59m)
  expect account.issue(token_number(4), noon - 24h * 365)
}

type Minutes = Int where 0 <= it <= 61
type Age = Int where 0 <= it <= 2  // Which token to offer, counting back from the newest.
type Step = wait(Minutes) | request | offer(Age) | set_locked(Bool) | remove | add

test "an account agrees with a plain history of its tokens, locks, removals and notices" (
  steps: List<Step>,
) {
  var account = Account(), minute = 0
  var minutes_sent = List<Int>(), used = Set<Int>(), password: Text? = none
  var exists = true, is_locked = false, events = List<(Text, Moment)>()
  for step in steps {
    now = noon + 1m * minute
    match step {
      :wait(minutes) => minute += minutes
      :request => {
        is_allowed = exists and not is_locked and minutes_sent.count(sent => minute - sent < 60) < 3
        expect account.issue(token_number(minutes_sent.size), now) == is_allowed
        if is_allowed { minutes_sent.push(minute) }
      }
      :offer(age) => {
        number = minutes_sent.size - 1 - age
        is_fresh = minutes_sent.get(number) is some(sent) and minute - sent < 60
        works = age == 0 and is_fresh and not used.has(number)
        expect account.redeem(token_number(number), now, "hash {number}") == works
        if works {
          used.add(number)
          password = "hash {number}"
          events.push(("Your password was changed", now))
        }
      }
      :set_locked(wanted) => {
        account.set_locked(wanted, now)
        if exists and wanted and not is_locked {
          used.extend(List.filled_by(minutes_sent.size, number => number))
          password = none
          events.push(("Your account was locked", now))
        }

        if is_locked and not wanted { events.push(("Your account was unlocked", now)) }
        is_locked = exists and wanted
      }
      :remove => {
        account.remove(now)
        used.extend(List.filled_by(minutes_sent.size, number => number))
        password = none
        is_locked = false
        exists = false
      }
      :add => {
        account.reopen()
        exists = true
      }
    }

    expect account.password_hash == password
    expect account.notices.map(notice => (Text(notice.event.subject), notice.at)) == events
  }
}
