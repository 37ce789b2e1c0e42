// No reply shows whether an address has an account, to a stranger or to staff.
import sim
import server/scenarios { checkpoint, set_disk_fault, wait }
import ./helpers/client {
  add, ann, bo, confirm, Connections, lap, lock, log_in, next_reply, nobody, remove, reset,
  send_all, send_timed, staff_key, unlock,
}
import ./helpers/mailbox { new_token }
import ./helpers/picky_relay { PickyRelay }
import ./helpers/setup { cut_power, set_up, Standing, with_accounts, with_server }

with scenarios, Connections = client.new(), PickyRelay = picky_relay.new()

type Probe =
  | request
  | guess_token
  | guess_passwords
  | add_again
  | lock
  | unlock
  | remove
  | pause
  | fill_disk
  | mend_disk
  | cut_power

type Probes = List<Probe> where it.size <= 12

// Returns each reply that these probes of Ann's address get.
fn transcript(standing: Standing, probes: Probes) -> List<Text> {
  var seen = List<Text>()
  with_server(() => {
    set_up(standing)
    for probe in probes {
      match probe {
        :request => seen.push(send_timed("RESET {ann}"))
        :guess_token => seen.push(send_timed("CONFIRM {ann} {"0".repeat(32)} short"))
        :guess_passwords => for i in 0..6 { seen.push(send_timed("LOGIN {ann} guess {i}")) }
        :add_again => seen.push(send_timed("ADD {ann} {staff_key}"))
        :lock => seen.push(send_timed("LOCK {ann} {staff_key}"))
        :unlock => seen.push(send_timed("UNLOCK {ann} {staff_key}"))
        :remove => seen.push(send_timed("REMOVE {ann} {staff_key}"))
        :pause => wait(5s)
        :fill_disk => set_disk_fault(:full, optional: true)
        :mend_disk => set_disk_fault(:ok)
        :cut_power => {
          set_disk_fault(:ok)
          cut_power()
        }
      }
    }
  })

  seen
}

test "no series of probes tells an account from no account" (probes: Probes) {
  expect transcript(
    each(:no_password, :has_password_and_token, :throttled, :logged_in, :locked, :removed),
    probes,
  ) == transcript(:no_account, probes)
}

// ## Guessing

test "wrong tokens and passwords get the same replies for any address" {
  with_accounts(() => {
    expect confirm(ann, new_token(ann)) == "OK" and log_in(ann, "a new password") == "OK"
    reset(ann)
    address = each(ann, bo, nobody)
    expect confirm(address, "guess", "short") == "ERR bad_token"
    replies = List.filled_by(6, i => log_in(address, "guess {i}"))
    expect replies == List.filled(5, Text("ERR bad_login")) + ["ERR unavailable"]
  })
}

test "a locked or removed account's old password is answered and limited just as a wrong one is" {
  with_server(() => {
    set_up(each(:locked, :removed))
    replies = List.filled_by(6, _ => send_timed("LOGIN {ann} a new password"))
    expect replies == List.filled(5, Text("ERR bad_login\n")) + ["ERR unavailable\n"]
  })
}

// Guesses at Ann's password behind a crowd of other wrong logins, and then again once they've gone.
// Returns each reply, and the time since the one before. Logins queue after 200 wrong ones.
fn guesses_in_crowd(standing: Standing, crowd: Size, guesses: Size) -> List<(Text, Duration)> {
  sim.set_max_delay(0ms)
  var seen = List<(Text, Duration)>()
  with_server(() => {
    set_up(standing)
    var last_reply = Clock.monotonic()
    others = List.filled_by(crowd, i => Text("LOGIN user{i}@example.com guess"))
    _first = send_all(others.first_items(200))
    wait(60ms)  // Otherwise a turn comes just as the rest give up, and chance breaks the tie.
    _rest = send_all(others[min(crowd, 200)..])
    wait(100ms)
    for socket in send_all(List.filled_by(guesses, i => "LOGIN {ann} early guess {i}"), gap: 3ms) {
      seen.push((next_reply(socket), lap(edit last_reply)))
    }

    wait(1s)
    for i in 0..6 {
      seen.push((log_in(ann, "late guess {i}"), lap(edit last_reply)))
    }
  })

  seen
}

// The sizes aren't drawn, since near a limit two runs can differ by chance. The queue moves in
// steps of 10 ms, so two of them are allowed for. One more turn in it takes 125 ms.
test "guesses that queue behind a crowd don't tell an account from no account" {
  standing =
    each(:no_password, :has_password_and_token, :throttled, :locked, :removed, Standing.logged_in)
  (crowd, guesses) = (each(0, 204, 260), each(3, 8))
  ours = guesses_in_crowd(standing, crowd, guesses)
  theirs = guesses_in_crowd(:no_account, crowd, guesses)
  expect ours.map(((reply, _)) => reply) == theirs.map(((reply, _)) => reply)
  for i, (_, time) in ours { expect -25ms <= time - theirs[i].1 <= 25ms }
}

// ## A bad disk

test "staff can't tell from a failing disk that an address already has an account" {
  with_accounts(() => {
    address = each(ann, nobody)
    set_disk_fault(each(:full, :error))
    for _ in 0..3 {
      expect add(address) == "ERR unavailable"
      wait(5s)
    }
  })
}

// A disk that's out of space frees the store's reserve, which a change that adds nothing could use.
test "a disk that's full or failing refuses what staff ask for every address" {
  with_server(() => {
    set_up(each(:no_account, :has_password_and_token, :locked, :removed))
    wait(1s)
    match each(none, some(scenarios.DiskFault.full), some(:error)) {
      some(fault) => set_disk_fault(fault)
      none => scenarios.main_host().edit_disk(disk => { disk.free_bytes = 0 })
    }

    since = checkpoint()
    for _ in 0..3 {
      expect remove(ann) == "ERR unavailable" and add(ann) == "ERR unavailable"
      expect lock(ann) == "ERR unavailable" and unlock(ann) == "ERR unavailable"
      wait(5s)
    }

    expect not since.was_logged("by sam") and since.outgoing_calls("MAIL").is_empty()
  })
}

// A short address makes the job that's added small, beside the password and token that are taken.
test "a full disk refuses even the removal that takes away most" {
  with_server(() => {
    address = "a@b.co"
    expect add(address) == "OK" and confirm(address, new_token(address)) == "OK"
    reset(address)
    scenarios.main_host().edit_disk(disk => { disk.free_bytes = 0 })
    for _ in 0..3 {
      expect remove(address) == "ERR unavailable" and remove("c@d.co") == "ERR unavailable"
      wait(5s)
    }
  })
}
