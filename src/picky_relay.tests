// A double of the mail relay that can refuse mail at any stage, and for just some recipients. The
// scenes' own relay only answers a mail's last line, and treats everyone alike.
import net
import streams
import tasks

pub const relay_port: net.Port = 2525

pub type Stage = greeting | hello | sender | recipient | data | last_line

// The relay gives this reply, after `delay`, to each mail whose recipient begins with `to`.
pub data Refusal { stage: Stage, reply: Text, to: Text = "", delay: Duration = 0s }

// A mail that the relay has accepted.
pub data Taken { subject: Text, token: Text? }

pub shared port PickyRelay = Script { refuse, mend, refusal, accept, taken }

pub type Script { current: Refusal? = none, by_recipient: Map<Text, List<Taken>> = Map() }

pub fn new() -> Script { Script {} }

pub fn Script.refuse(edit self, take refusal: Refusal) { @current = refusal }

pub fn Script.mend(edit self) { @current = none }

// Returns this recipient's mail, oldest first.
pub fn Script.taken(self, to: Str) -> List<Taken> { @by_recipient.get(to) else [] }

fn Script.refusal(self, stage: Stage, to: Str) -> Refusal? {
  refusal = try @current
  if refusal.stage == stage and to.starts_with(refusal.to) { refusal } else { none }
}

fn Script.accept(edit self, to: Str, take mail: Taken) {
  @by_recipient.get_or_insert(to, []).push(mail)
}

// Pass this to `scenarios.run` as `beside`.
pub fn serve() {
  listener = net.listen("127.0.0.1", relay_port) catch e { panic("the relay can't listen: {e}") }

  // The server may hang up at any point, and that's how it withdraws a mail.
  tasks.workers(() => listener.next_client(), client => converse(client) catch _ {})
}

fn converse(client: net.Conn) {
  var lines = streams.LineReader.new_fail_fast(max_line_bytes: 1_000), to = ""
  _ = answer(client, :greeting, to, "220 relay")
  while client.next_line(edit lines) {
    command = lines.line().utf8_lossy()
    match command.first_bytes(4) {
      "EHLO" | "HELO" => _ = answer(client, :hello, to)
      "MAIL" => _ = answer(client, :sender, to)
      "RCPT" => {
        to = command.trim_prefix("RCPT TO:<").cut('>').0
        _ = answer(client, :recipient, to)
      }
      "DATA" => if answer(client, :data, to, "354 go on") {
        mail = read_mail(client, edit lines) else return
        if answer(client, :last_line, to) { PickyRelay.accept(to, mail) }
      }
      else => client.add("250 ok\r\n".bytes)
    }
  }
}

// Returns false if it was a refusal.
fn answer(client: net.Conn, stage: Stage, to: Str, usual: Str = "250 ok") -> Bool {
  refusal = PickyRelay.refusal(stage, to) else {
    client.add("{usual}\r\n".bytes)
    return true
  }

  _ = tasks.sleep(refusal.delay)
  client.add("{refusal.reply}\r\n".bytes)
  false
}

fn read_mail(client: net.Conn, edit lines: streams.LineReader) -> Taken? {
  var mail = Taken { subject: "", token: none }
  while client.next_line(edit lines) {
    line = lines.line().utf8_lossy()
    if line == "." { return mail }
    if line.strip_prefix("Subject: ") is some(subject) { mail.subject = subject }
    if line.strip_prefix("Token: ") is some(token) { mail.token = Text(token) }
  }

  none
}
