// Finds out who a client is from their first line.
import net
import server/auth_throttle
import server/config
import ./people { Caller }
import ./protocol
import ./rejection { Rejection }
import ./state { database }

pub fn identify(socket: net.Conn, line: [u8], staff_tokens: config.Tokens) -> Caller {
  match protocol.parse_sign_in(line) else fail Rejection.denied {
    :staff(token) => {
      _ = verified(auth_throttle.verify_token_text(socket, token, staff_tokens))
      :staff
    }
    :member(name, token) => {
      caller = Caller.member(name, people.hash_token(token))
      source = auth_throttle.from_conn(socket).unless_long_token_text(token)
      verified(auth_throttle.attempt(source, () => {
        if database.state().admits(caller) { some(caller) } else { none }
      }))
    }
  }
}

fn verified<T: Owned>(take outcome: auth_throttle.Outcome<T>) -> T {
  match take outcome {
    :valid(who) => who
    :invalid => fail Rejection.denied
    :try_later => fail Rejection.busy
  }
}
