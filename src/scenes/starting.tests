// Starting the server, with bad settings or on the data of an earlier build.
import error
import tasks
import server/jobs
import server/rules
import server/saved_state
import server/scenarios { checkpoint, send_sigterm, start, wait }
import /src/address { Address }
import /src/main
import /src/state { database }
import ./helpers/client { add, ann, bo, Connections, nobody }
import ./helpers/mailbox { locked, notices_sent, only_token_works }
import ./helpers/picky_relay { PickyRelay }
import ./helpers/setup { is_saved, settings, with_server }

with scenarios, Connections = client.new(), PickyRelay = picky_relay.new()

// ## Settings

test "the server won't start with its mail going to the log" {
  with_server(() => {
    send_sigterm()
    since = checkpoint()
    start(["SMTP=log"])
    expect since.exit_codes() == [2] and since.was_logged("would put tokens in the log")
  })
}

test "the server won't start unless MAIL_FROM is an address" {
  others = settings().filter(setting => not setting.starts_with("MAIL_FROM="))
  scenarios.run(
    main.main,
    autostart: false,
    settings: others + each<List<Text>>([], ["MAIL_FROM=accounts"]),
    () => {
      result = scenarios.run_command("--listen 127.0.0.1:8090")
      expect result.exit_code == 2 and result.stdout == "" and result.stderr.contains("MAIL_FROM")
    },
  )
}

// ## An earlier build's data

// These stand for the queues in which earlier builds kept their mail.
data TokenJobs {}
TokenJobs is jobs.Queue { name = "mails" }

data NoticeJobs {}
NoticeJobs is jobs.Queue { name = "notices" }

// With EARLIER set, this first leaves the jobs that an earlier build would have: one that it gave
// up, a token for Ann and the notice of a lock for Bo.
fn upgraded_main() -> u8 {
  if Env.get("EARLIER") is not none {
    leave_old_jobs() catch e { panic("can't save a job: {e}") }
  }

  main.main()
}

fn leave_old_jobs() {
  with saved_state.Store = database.open() {
    database.upkeep().run(() => {
      state.change_queues(database, tx => TokenJobs {}.add(edit tx, nobody, nobody))
      _ = tasks.within(1s, () => {
        TokenJobs {}.run_calls(database, :exact, _ => fail jobs.give_up(error.other("refused")))
      })

      database.change(rules.no_caller(), (saved, tx) => {
        TokenJobs {}.add(edit tx, ann, ann)
        saved.set_locked(Address(bo), true, tx.now)
        NoticeJobs {}.add(edit tx, bo, bo)
      })
    })
  }
}

test "the mail that an earlier build left waiting is sent" {
  scenarios.run(upgraded_main, settings: settings(), () => {
    for address in [ann, bo] { expect add(address) == "OK" }
    start(["EARLIER=1"])
    wait(1m)
    expect notices_sent(bo) == [locked]
    expect only_token_works(ann)
  })
}

test "a mail that an earlier build gave up doesn't keep its address in the data" {
  scenarios.run(upgraded_main, settings: settings(), () => {
    since = checkpoint()
    start(["EARLIER=1"])
    expect since.was_logged("gave up")
    wait(61m, jumps: 12)
    expect not is_saved(nobody)
  })
}
