// A double of the mail relay that can refuse mail at any stage, and for just some recipients. The
// scenes' own relay only answers a mail's last line, and treats everyone alike.
import net
import streams
import tasks

pub const relay_port: net.Port = 2525

pub type Stage = greeting | hello | sender | recipient | data | last_line

// The relay gives this reply, after `delay`, to each mail whose recipient begins with `to`.
pub data Refusal { stage: Stage, reply: Text, to: Text = "", delay: Duration = 0s }

// A mail that the relay has accepted.
pub data Taken { subject: Text, body: Text, at: MonotonicTime }

pub shared port PickyRelay = Script {
  refuse,
  mend,
  slow_down,
  take_one_at_a_time,
  taken,
  connections,
  count_connection,
  refusal,
  time_to_accept,
  accept,
}

pub type Script {
  current: Refusal? = none,
  connection_count: Int = 0,
  accept_time: Duration = 0s,
  busy_until: MonotonicTime? = none,  // This is none while it takes many mails at once.
  by_recipient: Map<Text, List<Taken>> = Map(),
}

pub fn new() -> Script { Script {} }

pub fn Script.refuse(edit self, take refusal: Refusal) { @current = refusal }

pub fn Script.mend(edit self) { @current = none }

// It takes this long to accept each mail.
pub fn Script.slow_down(edit self, accept_time: Duration) { @accept_time = accept_time }

pub fn Script.take_one_at_a_time(edit self, now: MonotonicTime) { @busy_until = now }

// Returns this recipient's mail, oldest first.
pub fn Script.taken(self, to: Str) -> List<Taken> { @by_recipient.get(to) else [] }

pub fn Script.connections(self) -> Int { @connection_count }

fn Script.count_connection(edit self) { @connection_count += 1 }

fn Script.refusal(self, stage: Stage, to: Str) -> Refusal? {
  refusal = try @current
  if refusal.stage == stage and to.starts_with(refusal.to) { refusal } else { none }
}

fn Script.time_to_accept(edit self, now: MonotonicTime) -> Duration {
  done_at = max(now, @busy_until else return @accept_time) + @accept_time
  @busy_until = done_at
  done_at - now
}

fn Script.accept(edit self, to: Str, take mail: Taken) {
  @by_recipient.get_or_insert(to, []).push(mail)
}

// Pass this to `scenarios.run` as `beside`.
pub fn serve() {
  listener = net.listen("127.0.0.1", relay_port) catch e { panic("the relay can't listen: {e}") }

  // The server may hang up at any point, and that's how it withdraws a mail.
  tasks.workers(() => listener.next_client(), client => converse(client) catch _ {})
}

// It offers PIPELINING, as real relays do. So one refusal, even a 4xx, is followed by a 5xx to each
// of the commands that were sent along with it.
fn converse(client: net.Conn) {
  var lines = streams.LineReader.new_fail_fast(max_line_bytes: 1_000), to = "", is_going_well = true
  PickyRelay.count_connection()
  _ = answer(client, :greeting, to, "220 relay")
  while client.next_line(edit lines) {
    command = lines.line().utf8_lossy()
    match command.first_bytes(4) {
      "EHLO" | "HELO" => _ = answer(client, :hello, to, "250-relay\r\n250 PIPELINING")
      "MAIL" => is_going_well = answer(client, :sender, to)
      "RCPT" | "DATA" if not is_going_well => client.add("503 5.5.1 Bad sequence\r\n".bytes)
      "RCPT" => {
        to = command.trim_prefix("RCPT TO:<").cut('>').0
        is_going_well = answer(client, :recipient, to)
      }
      "DATA" => if answer(client, :data, to, "354 go on") {
        (subject, body) = read_mail(client, edit lines) else return
        _ = tasks.sleep(PickyRelay.time_to_accept(Clock.monotonic()))
        if answer(client, :last_line, to) {
          PickyRelay.accept(to, Taken { subject, body, at: Clock.monotonic() })
        }
      }
      else => client.add("250 ok\r\n".bytes)
    }
  }
}

// Returns false if it was a refusal.
fn answer(client: net.Conn, stage: Stage, to: Str, usual: Str = "250 ok") -> Bool {
  refusal = PickyRelay.refusal(stage, to) else {
    client.add("{usual}\r\n".bytes)
    return true
  }

  _ = tasks.sleep(refusal.delay)
  client.add("{refusal.reply}\r\n".bytes)
  false
}

// Returns the mail's subject and its body, or none if it's withdrawn.
fn read_mail(client: net.Conn, edit lines: streams.LineReader) -> (Text, Text)? {
  var text = ""
  while client.next_line(edit lines) {
    line = lines.line().utf8_lossy()
    if line == "." {
      (head, body) = text.cut_text("\n\n")
      subject = head.lines().filter_map(header => header.strip_prefix("Subject: ")).first()
      return (
        Text(subject else panic("it has no subject")),
        Text(body else panic("it has no body")),
      )
    }

    text.add("{line}\n")
  }

  none
}
