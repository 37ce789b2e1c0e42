// What staff, the front end and strangers send to the server in a scene.
import net
import tasks
import server/scenarios { wait, write_bytes }

pub const staff_key = "0f1e2d3c4b5a69788796a5b4c3d2e1f0"
pub const ann = "ann@example.com"
pub const bo = "bo@example.com"
pub const nobody = "nobody@example.com"

pub fn customer(number: Int) -> Text { "customer{number}@example.com" }

// ## Requests on named connections
//
// Like a real front end, `send` keeps a connection open between requests. It never retries, so a
// scene fails if the server hangs up when it shouldn't.

// The server closes a connection that's idle for five minutes, so `send` replaces one before that.
const max_idle_time = 4m

pub shared port Connections = LastUses { last_use, note_use, take_names }

pub type LastUses { by_name: Map<Text, MonotonicTime> = Map() }

pub fn new() -> LastUses { LastUses {} }

fn LastUses.last_use(self, name: Str) -> MonotonicTime? { @by_name.get(name) }

fn LastUses.note_use(edit self, name: Str, now: MonotonicTime) { @by_name[name] = now }

fn LastUses.take_names(edit self) -> List<Text> { replace(edit @by_name, Map()).keys() }

// Returns the reply, which is empty if there wasn't one.
pub fn send(connection: Str, request: Str) -> Text {
  if Connections.last_use(connection) is some(used) and Clock.monotonic() - used >= max_idle_time {
    scenarios.close(connection)
  }

  reply = write_bytes(connection, "{request}\n", 10s)
  Connections.note_use(connection, Clock.monotonic())
  reply.bytes().utf8_lossy().trim_end()
}

// Closes them all. Call this once the server may have restarted, which leaves them dead.
pub fn hang_up() {
  for name in Connections.take_names() { scenarios.close(name) }
}

pub fn add(address: Str) -> Text { send("staff", "ADD {address} {staff_key}") }

pub fn lock(address: Str) -> Text { send("staff", "LOCK {address} {staff_key}") }

pub fn unlock(address: Str) -> Text { send("staff", "UNLOCK {address} {staff_key}") }

pub fn remove(address: Str) -> Text { send("staff", "REMOVE {address} {staff_key}") }

// Requests a reset, and gives its mail time to go out.
pub fn reset(address: Str) {
  expect send("front end", "RESET {address}") == "OK"
  wait(1s)
}

pub fn reset_all() -> List<Text> {
  tasks.map([ann, bo, nobody], address => send(address, "RESET {address}"))
}

pub fn confirm(address: Str, token: Str, password: Str = "a new password") -> Text {
  send("front end", "CONFIRM {address} {token} {password}")
}

pub fn log_in(address: Str, password: Str) -> Text {
  send("front end", "LOGIN {address} {password}")
}

// ## Requests on plain sockets, for crowds and for exact timing

// `write_bytes` lingers after a reply, so a test of exact timing needs a plain socket.
pub fn connect() -> net.Conn { net.connect("127.0.0.1", scenarios.port) }

pub fn next_reply(socket: net.Conn) -> Text { (socket.next() else []).utf8_lossy() }

// Sends a request on a new connection, and expects its reply after just the least time, give or
// take the simulator's 2 ms.
pub fn send_timed(request: Str) -> Text {
  socket = connect()
  began = Clock.monotonic()
  socket.add("{request}\n".bytes)
  reply = next_reply(socket)
  expect 100ms <= Clock.monotonic() - began <= 102ms
  reply
}

// Sends each request on a connection of its own, `gap` apart, and doesn't wait for the replies.
pub fn send_all(requests: [Text], gap: Duration = 0s) -> List<net.Conn> {
  sockets = requests.map(_ => connect())
  for i, socket in sockets {
    socket.add("{requests[i]}\n".bytes)
    _ = tasks.sleep(gap)
  }

  sockets
}

// Sends this command for each address, `gap` apart and up to 200 at once, and expects OK.
pub fn tell_all(addresses: [Text], command: Str, gap: Duration = 0s) {
  key: Text = if command == "RESET" { "" } else { " {staff_key}" }
  for batch in addresses.map(address => Text("{command} {address}{key}")).chunks(200) {
    for socket in send_all(batch, gap) { expect next_reply(socket) == "OK\n" }
  }
}

pub fn tell_customers(count: Size, command: Str) {
  tell_all(List.filled_by(count, customer), command)
}

// Returns the time since `since`, and moves that up to now.
pub fn lap(edit since: MonotonicTime) -> Duration {
  now = Clock.monotonic()
  now - replace(edit since, now)
}
