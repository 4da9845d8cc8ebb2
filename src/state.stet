// All that the post office saves.
import server/saved_state
import server/store
import ./letters { Missing, Reply }
import ./names { Name }
import ./refusal { Refusal }

data Player { password_hash: Text }

data TravelingIndexes { object: store.Index<Text> }

TravelingIndexes is store.Indexes<Int, Missing> {
  fn add_keys(edit self, _number: Int, missing: Missing) {
    claim every object in missing.objects() { @object.has(object_key(object.words)) }

    objects = missing.objects()
    for done, object in objects {
      invariant every index in 0..done { @object.has(object_key(objects[index].words)) }

      @object.add_unique(object_key(object.words))
    }
  }
}

fn object_key(name: [Text]) -> Text { name.join(" ") }

pub type State {
  players: store.Table<Text, Player> = store.Table(),
  // Letters are numbered from 1, in the order of their first replies.
  last_number: Int = 0,
  pub readonly traveling: store.Table<Int, Missing, store.InMemory, TravelingIndexes> =
    store.Table(),
}

pub State is store.Tables

pub const database = saved_state.Database<State>.new()

pub State is saved_state.Stored {
  // This runs after every change, and nothing is saved if a rule is broken.
  fn rules(before: State, after: State, edit tx: saved_state.Tx) {
    players_are_kept = after.players.all_old_rows(before.players, _ => false)
    tx.guard_rule("nobody takes over a player's name", players_are_kept)

    if not tx.skips_proof {
      proved require if before.promises_objects_once() { after.promises_objects_once() }
    }
  }
}

// ## Players

pub fn State.password_hash(self, name: Str) -> Text? { @players.get(name)?.password_hash }

pub fn State.add_player(edit self, name: Name, password_hash: Str) {
  if @players.has(name) { fail Refusal.name_taken }
  @players.insert(name, Player { password_hash })
}

// ## Objects

// No object is promised to two letters that travel at the same time.
spec fn State.promises_objects_once(self) -> Bool {
  every first: Int, second: Int, name: List<Text> {
    if @promises(first, name) and @promises(second, name) { first == second }
  }
}

spec fn State.promises(self, number: Int, name: List<Text>) -> Bool {
  @traveling.row(number) is some(missing) and missing.is_promised(name)
}

pub proof fn new_state_promises_objects_once() { claim State {}.promises_objects_once() }

// Refuses an object that's promised to any letter but these.
fn State.check_object_is_free(self, name: List<Text>, numbers: [Int]) {
  claim if succeeds {
    every number: Int {
      if @promises(number, name) { numbers.has(number) }
    }
  }

  key = object_key(name)
  for number in @traveling.all_with_key(it => it.object, key).keys() {
    if not numbers.has(number) { fail Refusal.object_promised(key, number) }
  }
}

fn State.check_promises(self, number: Int, missing: Missing) {
  claim if succeeds {
    every other: Int, name: List<Text> {
      if missing.is_promised(name) and @promises(other, name) { other == number }
    }
  }

  for object in missing.objects() { @check_object_is_free(object.words, [number]) }
}

// ## Replies

pub fn State.traveling_letter(self, number: Int) -> Missing {
  @traveling.get(number) else fail Refusal.no_such_letter(number)
}

// Sets a new letter traveling, and returns its number.
pub fn State.post_first_reply(edit self, reply: Reply, journey: Duration) -> Int {
  var missing = Missing(reply.post.posted + journey)
  missing.add_reply(reply)
  number = @last_number + 1
  @check_promises(number, missing)
  @traveling.insert(number, missing)
  @last_number = number
  number
}

pub fn State.post_further_reply(edit self, number: Int, reply: Reply) {
  var missing = @traveling_letter(number)
  missing.add_reply(reply)
  @check_promises(number, missing)
  @traveling.put(number, missing)
}
