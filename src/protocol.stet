// The requests and replies, each of which is one line. README.md describes them.
import ./address { Address }
import ./tokens { Token }

pub const max_line_size = 4_096

// The commands that need a staff key.
pub table StaffCommand | word: Str {
  add                  | "ADD"
  lock                 | "LOCK"
  unlock               | "UNLOCK"
  remove               | "REMOVE"
}

pub type Request =
  | staff(command: StaffCommand, address: Address, key: Text)
  | reset(address: Address)
  | confirm(address: Address, token: Token, password: Text)
  | login(address: Address, password: Text)

// A reply is one of these fixed lines, so it can't repeat anything that's secret.
pub table Reply | line: Str          | ends_connection: Bool {
  ok            | "OK"               | false
  bad_token     | "ERR bad_token"    | false
  bad_password  | "ERR bad_password" | false
  bad_login     | "ERR bad_login"    | false
  malformed     | "ERR malformed"    | false
  unavailable   | "ERR unavailable"  | false
  denied        | "ERR denied"       | true
  // The client may be speaking another protocol, so its later lines mustn't run as commands.
  unknown       | "ERR unknown"      | true
}

pub fn parse(line: [u8]) -> Request fails Reply {
  (command, rest) = line.cut(' ')
  arguments = rest else []
  match command.utf8_lossy().upper_ascii() {
    "ADD" => parse_staff_request(:add, arguments)
    "LOCK" => parse_staff_request(:lock, arguments)
    "UNLOCK" => parse_staff_request(:unlock, arguments)
    "REMOVE" => parse_staff_request(:remove, arguments)
    "RESET" => :reset(parse_address(arguments))
    "CONFIRM" => {
      (address, after_address) = split_word(arguments)
      (token, password) = split_word(after_address)
      :confirm(parse_address(address), tokens.seal(parse_text(token)), parse_text(password))
    }
    "LOGIN" => {
      (address, password) = split_word(arguments)
      :login(parse_address(address), parse_text(password))
    }
    else => fail Reply.unknown
  }
}

fn parse_staff_request(command: StaffCommand, arguments: [u8]) -> Request {
  (address, key) = split_word(arguments)
  :staff(command, parse_address(address), parse_text(key))
}

// Returns the first word, and all that follows the space after it.
fn split_word(arguments: [u8]) -> ([u8], [u8]) {
  (word, rest) = arguments.cut(' ')
  (word, rest else fail Reply.malformed)
}

fn parse_text(bytes: [u8]) -> Text { bytes.utf8() else fail Reply.malformed }

fn parse_address(word: [u8]) -> Address {
  Address.parse(parse_text(word)) else fail Reply.malformed
}
