// Signing up and signing in. The server library hashes passwords and slows down guessing.
import net
import server/account
import server/credentials
import server/rate
import server/rules
import ./commands { Login }
import ./limits { max_joins_per_hour, max_password_size }
import ./refusal { Refusal }
import ./state { State, database }

const pace = rate.Rate { name: "joins", n: max_joins_per_hour, per: 1h }

// `source` stands for the network address that asks.
pub fn join(source: u64, login: Login) {
  // A join signs the connection in, so it only succeeds if the name was free.
  claim if succeeds { State.add_player(name: login.name) returned _ }

  if not rate.spend(pace, "{source}", 1) { fail Refusal.too_fast }
  if login.password.size > max_password_size { fail Refusal.password_too_long }
  hash = account.check_and_hash(login.password, account.PasswordRules {}) catch e {
    fail if e.status == 400 { Refusal.weak_password } else { Refusal.busy }
  }

  database.change(rules.no_caller(), (state, _) => state.add_player(login.name, hash))
}

pub fn check_password(socket: net.Conn, login: Login) {
  claim if succeeds { account.authenticate_conn returned :known(_) }

  password = credentials.wrap_password(login.name, login.password)
  match account.authenticate_conn(socket, password, name => find_player(name)) {
    :known(_) => {}
    :unknown | :bad | :expired | :bad_with_reason(_) => fail Refusal.wrong_password
    :down | :failed(_) => fail Refusal.busy
  }
}

// Returns the name, the password's hash and the role, which is the same for every player.
fn find_player(name: Str) -> (Text, Text, Int)? {
  (name, try database.state().password_hash(name), 0)
}
