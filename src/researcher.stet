// Signing in.
import net
import server/auth_throttle
import server/config
import ./refusal { Refusal }

// Only `sign_in` makes one, so a function that takes one acts for someone who showed their token.
pub type Researcher { pub readonly name: Text }

pub fn sign_in(socket: net.Conn, token: Str, tokens: config.Tokens) -> Researcher {
  match auth_throttle.verify_token_text(socket, token, tokens) {
    :valid(name) => Researcher { name }
    :invalid => fail Refusal.bad_token
    :try_later => fail Refusal.busy
  }
}
