// All that the post office saves.
import server/saved_state
import server/store
import ./letters { Missing, Reply }
import ./names { Name }
import ./refusal { Refusal }

data Player { password_hash: Text }

pub type State {
  players: store.Table<Text, Player> = store.Table(),
  // Letters are numbered from 1, in the order of their first replies.
  last_number: Int = 0,
  pub readonly traveling: store.Table<Int, Missing> = store.Table(),
}

pub State is store.Tables

pub const database = saved_state.Database<State>.new()

pub State is saved_state.Stored {
  // This runs after every change, and nothing is saved if a rule is broken.
  fn rules(before: State, after: State, edit tx: saved_state.Tx) {
    players_are_kept = after.players.all_old_rows(before.players, _ => false)
    tx.guard_rule("nobody takes over a player's name", players_are_kept)
  }
}

// ## Players

pub fn State.password_hash(self, name: Str) -> Text? { @players.get(name)?.password_hash }

pub fn State.add_player(edit self, name: Name, password_hash: Str) {
  if @players.has(name) { fail Refusal.name_taken }
  @players.insert(name, Player { password_hash })
}

// ## Replies

pub fn State.traveling_letter(self, number: Int) -> Missing {
  @traveling.get(number) else fail Refusal.no_such_letter(number)
}

// Sets a new letter traveling, and returns its number.
pub fn State.post_first_reply(edit self, reply: Reply, journey: Duration) -> Int {
  var missing = Missing(reply.post.posted + journey)
  missing.add_reply(reply)
  @last_number += 1
  @traveling.insert(@last_number, missing)
  @last_number
}

pub fn State.post_further_reply(edit self, number: Int, reply: Reply) {
  var missing = @traveling_letter(number)
  missing.add_reply(reply)
  @traveling.put(number, missing)
}
