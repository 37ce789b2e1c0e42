// Handles one connection: it reads each request, and sends its reply.
import error
import net
import tasks
import server/account
import server/auth_throttle
import server/config
import server/listener
import server/saved_state
import ./commands
import ./order { Order }
import ./protocol { Reply }
import ./rationed_log
import ./throttle { Throttle }

// Mailing a token writes to the disk, which can slow the next request a little. Every reply is held
// for this long, so that its timing doesn't show that.
const min_reply_time = 100ms

// All later replies wait for a slow request, so it may queue for only this long, as for a password
// hash. A write to the disk that has begun isn't cut short.
const max_wait = 2s

pub const options: listener.Options = listener.Options {
  idle_timeout: 5m,
  request_read_timeout: 30s,
  shutdown_timeout: 10s,
  limits: tasks.Limits { cpu: :per_slice(10s), memory: (1 << 20) + account.hash_memory_bytes },
}

pub fn handle_connection(edit connection: listener.Connection, staff_keys: config.Tokens) {
  // No reply gets around the claims below.
  claim never uses network except [serve_request]

  // Only a command can see the accounts, and not even that can see who has been throttled.
  claim never uses saved_state.Store except [commands.run]
  claim never uses Throttle

  // A line may have a token's text, so no code that sees one can print, log or save anything.
  claim never uses Log except [commands.run, log_failure]
  claim never uses Console
  claim never uses Stdout
  claim never uses Stderr
  claim never uses files except [commands.run]

  loop {
    connection.mark_idle()  // A shutdown doesn't wait for a connection that is between requests.
    if serve_request(edit connection, staff_keys).ends_connection { return }
  }
}

// Reads one request, and returns the reply that it sent.
fn serve_request(edit connection: listener.Connection, staff_keys: config.Tokens) -> Reply {
  // A request takes one place in line, before any of its work.
  claim order.join.calls.size <= 1
  claim before respond(_, _, _) { read_request returned _ }
  claim never uses commands.run except [respond]
  claim never uses log_failure except [respond]

  // Its reply is written once that place is first in line, and before the place is given up.
  claim before Net.write_some(_, _) {
    any order.join() returned place { Order.is_first(place.ticket) returned true }
      and Order.leave never called
  }

  claim before listener.Connection.send(_, _) { Net.write_some returned _ }
  claim never uses network except [read_request, respond, send_in_turn]

  // That reply is the answer to the line that was read.
  claim before respond(asked, _, _) { listener.Connection.read_line returned asked }
  claim before send_in_turn(_, _, sent) { respond returned sent and hold_until returned _ }

  (line, place) = read_request(edit connection)
  due = Clock.monotonic() + min_reply_time
  reply = tasks.limit_waits(max_wait, () => respond(line, connection.socket, staff_keys))
  hold_until(due)
  send_in_turn(edit connection, place, reply)
  reply
}

fn read_request(edit connection: listener.Connection) -> (List<u8>, order.Place) {
  // A request joins the line as it's read, with no wait in between for another to overtake it.
  claim before order.join() { listener.Connection.read_line returned _ }
  claim listener.Connection.read_line.calls.size <= 1
  claim never uses tasks except [listener.Connection.read_line]
  claim never uses Timer except [listener.Connection.read_line]
  claim never uses network except [listener.Connection.read_line]

  line = connection.read_line(protocol.max_line_size)
  (line, order.join())
}

// `tasks.sleep` won't do here. It lasts up to a millisecond longer unless other work wakes the
// server, so replies would leave sooner while a token is being mailed.
fn hold_until(due: MonotonicTime) {
  if Timer.sleep(due - Clock.monotonic()) is not :woke { fail listener.EndReason.aborted }
}

// `connection.send` may let other tasks run before it writes, and waits for a client that isn't
// reading. So the reply is written without waiting while this request has the turn, and only what
// didn't fit is sent after the turn has been passed on.
fn send_in_turn(edit connection: listener.Connection, take place: order.Place, reply: Reply) {
  claim before Net.write_some(_, _) { order.Place.wait_for_turn returned true }
  claim before listener.Connection.send(_, _) { order.Place.wait_for_turn returned true }

  // All that's written is the reply's fixed line.
  claim never uses network except [
    Net.write_some,
    listener.Connection.send,
    listener.Connection.flush,
  ]
  claim Net.write_some.calls.size <= 1 and listener.Connection.send.calls.size <= 1
  claim before Net.write_some(_, bytes) { bytes == reply.line.bytes + ['\n'] }
  claim before listener.Connection.send(_, rest) {
    any Net.write_some(_, bytes) returned :sent(size) { rest == bytes[size..] }
  }

  text = "{reply.line}\n"
  if not place.wait_for_turn() { fail listener.EndReason.aborted }
  :sent(size) = Net.write_some(connection.socket, text) else fail listener.EndReason.aborted
  _ = take place

  connection.send(text.bytes[size..])
  connection.flush()
}

fn respond(line: [u8], client: net.Conn, staff_keys: config.Tokens) -> Reply {
  // It passes on the parser's or the command's reply, and every failure looks the same.
  claim commands.run.calls.size <= 1
  claim protocol.parse(line) failed result
    or commands.run returned result
    or (commands.run failed _ and result is :unavailable)

  // All that it logs is the command's own failure.
  claim before log_failure(logged) { commands.run failed logged }

  // The socket is only for the libraries that limit a client's guesses.
  claim never uses network except [auth_throttle.verify_token_text, account.authenticate_conn]

  request = protocol.parse(line) catch refusal { return refusal }
  commands.run(request, client, staff_keys) catch e {
    log_failure(e)
    :unavailable
  }
}

fn log_failure(failure: error.Error) {
  rationed_log.write(:failed_request, "can't carry out a request: {failure}")
}

// The protocol has no message for the end of a connection.
pub fn send_goodbye(_socket: net.Conn, _reason: listener.EndReason) {}
