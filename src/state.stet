// All that the post office saves.
import server/saved_state
import server/store
import ./names { Name }
import ./refusal { Refusal }

data Player { password_hash: Text }

pub type State { players: store.Table<Text, Player> = store.Table() }

pub State is store.Tables

pub const database = saved_state.Database<State>.new()

pub State is saved_state.Stored {
  // This runs after every change, and nothing is saved if a rule is broken.
  fn rules(before: State, after: State, edit tx: saved_state.Tx) {
    players_are_kept = after.players.all_old_rows(before.players, _ => false)
    tx.guard_rule("nobody takes over a player's name", players_are_kept)
  }
}

// ## Players

pub fn State.password_hash(self, name: Str) -> Text? { @players.get(name)?.password_hash }

pub fn State.add_player(edit self, name: Name, password_hash: Str) {
  if @players.has(name) { fail Refusal.name_taken }
  @players.insert(name, Player { password_hash })
}
