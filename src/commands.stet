// Carries out each request. A change gets OK only once it's on disk.
import net
import server/auth_throttle
import server/config
import server/rules
import ./address { Address }
import ./protocol { Reply, Request }
import ./resets
import ./state { database }

pub fn run(request: Request, client: net.Conn, staff_keys: config.Tokens) -> Reply {
  match request {
    :add(address, staff_key) => add_account(address, staff_key, client, staff_keys)
    :reset(address) => {
      resets.request(address)
      :ok
    }
  }
}

fn add_account(address: Address, key: Str, client: net.Conn, staff_keys: config.Tokens) -> Reply {
  match auth_throttle.verify_token_text(client, key, staff_keys) {
    :valid(_) => {
      database.change(rules.no_caller(), (state, _) => state.add_account(address))
      :ok
    }
    :invalid => :denied
    :try_later => :unavailable
  }
}
