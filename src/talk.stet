// Handles one connection: it reads each request, and sends its reply.
import net
import tasks
import server/account
import server/config
import server/listener
import ./commands
import ./protocol { Reply }

pub const options: listener.Options = listener.Options {
  idle_timeout: 5m,
  request_read_timeout: 30s,
  shutdown_timeout: 10s,
  limits: tasks.Limits { cpu: :per_slice(10s), memory: (1 << 20) + account.hash_memory_bytes },
}

pub fn handle_connection(edit connection: listener.Connection, staff_keys: config.Tokens) {
  loop {
    connection.mark_idle()  // A shutdown doesn't wait for a connection that is between requests.
    line = connection.read_line(protocol.max_line_size)
    reply = respond(line, connection.socket, staff_keys)
    connection.send("{reply.line}\n")
    if reply.ends_connection { return }
  }
}

fn respond(line: [u8], client: net.Conn, staff_keys: config.Tokens) -> Reply {
  request = protocol.parse(line) catch refusal { return refusal }
  commands.run(request, client, staff_keys) catch e {
    Log.line("can't carry out a request: {e}")
    :unavailable
  }
}

// The protocol has no message for the end of a connection.
pub fn send_goodbye(_socket: net.Conn, _reason: listener.EndReason) {}
