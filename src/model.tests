// Plays random games against a plain model of SPEC.md, which calls none of the program's code.
// The words and players are few, so that they often collide.
import ./helpers { at_minute, letter, reply }
import ./letters { Post }
import ./refusal { Refusal }
import ./state { State }

const brackets = ascii_set("[]")

table Word | typed: Str {
  red      | "red"
  rain     | "rain"
  cup      | "cup"
  pound    | "£"
  dollar   | "$"
}

type Player = ada | bob | cy
type Number = Int where 1 <= it <= 4
type Minutes = Int where 1 <= it <= 5
type Claim = quotes(Word, Word) | thanks(Word) | misses(Word)
type Piece = plain(Word) | enclosed(Word)

type Step =
  | first_reply(Player, Minutes, Claim, Claim?)
  | further_reply(Player, Number, Claim)
  | write(Player, Number, Number?, List<Piece>)
  | write_to_fit(Player, Piece?)
  | pass_minute

type Fate = traveling | written | paradox

data Promise {
  due: Int,
  turns: List<Int> = [],  // where its replies are in the model's list
  repliers: List<Player> = [],
  claims: List<Claim> = [],
  fate: Fate = :traveling,
}

data Model {
  now: Int = 0,
  letters: List<Promise> = [],
  replies: List<Text> = [],  // all that were accepted, in order
  wall: List<(List<Int>, Text)> = [],
}

fn typed_reply(claims: [Claim]) -> Text { claims.map(it => it.typed()).join(", ") }

fn typed_letter(pieces: [Piece]) -> Text { "Dear all, {pieces.map(it => it.typed()).join(" ")}." }

fn signed(author: Str, text: Str) -> Text { "{author}: {text}" }

fn Model.replies_to(self, numbers: [Int]) -> List<Text> {
  var found = List<Text>()
  for turn, text in @replies {
    if numbers.any(number => @letters[number - 1].turns.has(turn)) { found.push(text) }
  }

  found
}

fn Claim.typed(self) -> Text {
  match self {
    :quotes(first, second) => "\"{first.typed} {second.typed}\""
    :thanks(object) => "[the {object.typed}]"
    :misses(word) => "~{word.typed}~"
  }
}

fn Claim.pieces(self) -> List<Piece> {
  match self {
    :quotes(first, second) => [:plain(first), :plain(second)]
    :thanks(object) => [:enclosed(object)]
    :misses(_) => []
  }
}

fn Piece.typed(self) -> Text {
  match self {
    :plain(word) => word.typed
    :enclosed(word) => "[{word.typed}]"
  }
}

fn Claim.is_true_of(self, pieces: [Piece]) -> Bool {
  plain = " {pieces.map(piece => Text(piece.typed().trim_chars(brackets))).join(" ")} "
  match self {
    :quotes(first, second) => plain.contains(" {first.typed} {second.typed} ")
    :thanks(object) => pieces.has(:enclosed(object))
    :misses(word) => not plain.contains(" {word.typed} ")
  }
}

// Tries the letter that has everything that can be said without an unmentioned word.
fn can_be_written(claims: [Claim]) -> Bool {
  allowed = Word.all.filter(word => not claims.has(:misses(word)))
  pieces = allowed.flat_map(a => allowed.flat_map(b => enclosing(a, b)))
  claims.all(it => it.is_true_of(pieces))
}

fn enclosing(first: Word, second: Word) -> List<Piece> { [:enclosed(first), :enclosed(second)] }

fn Model.is_promised_elsewhere(self, object: Word, numbers: [Int]) -> Bool {
  for index, other in @letters {
    is_another = other.fate is :traveling and not numbers.has(index + 1)
    if is_another and other.claims.has(:thanks(object)) { return true }
  }

  false
}

fn Model.is_traveling(self, number: Int) -> Bool { @letters.get(number - 1)?.fate == :traveling }

fn Model.open_to(self, player: Player) -> List<Int> {
  List
    .filled_by(@letters.size, index => index + 1)
    .filter(number => @is_traveling(number) and not @letters[number - 1].repliers.has(player))
}

fn Model.reply(edit self, player: Player, number: Int, claims: [Claim]) -> Bool {
  if not @is_traveling(number) or @letters[number - 1].repliers.size == 8 { return false }
  if not can_be_written(@letters[number - 1].claims + claims) { return false }
  if claims.any(it => it is :thanks(object) and @is_promised_elsewhere(object, [number])) {
    return false
  }

  @letters[number - 1].repliers.push(player)
  @letters[number - 1].claims.extend(claims)
  @letters[number - 1].turns.push(@replies.size)
  @replies.push(signed(player.name, typed_reply(claims)))
  true
}

fn Model.first_reply(edit self, player: Player, minutes: Int, claims: [Claim]) -> Bool {
  if @letters.count(it => it.fate is :traveling and it.repliers[0] == player) == 20 { return false }
  @letters.push(Promise { due: @now + minutes })
  is_accepted = @reply(player, @letters.size, claims)
  if not is_accepted { _ = @letters.pop() }
  is_accepted
}

fn Model.write(edit self, player: Player, numbers: [Int], pieces: [Piece]) -> Bool {
  for number in numbers {
    if not @is_traveling(number) or @letters[number - 1].repliers.has(player) { return false }
    if not @letters[number - 1].claims.all(it => it.is_true_of(pieces)) { return false }
  }

  if pieces.any(it => it is :enclosed(object) and @is_promised_elsewhere(object, numbers)) {
    return false
  }

  for number in numbers { @letters[number - 1].fate = :written }
  @wall.push((copy numbers, signed(player.name, typed_letter(pieces))))
  true
}

fn Model.pass_minute(edit self) {
  @now += 1
  for edit one in @letters {
    if one.fate is :traveling and one.due <= @now { one.fate = :paradox }
  }
}

fn is_accepted(action: fn() fails Refusal) -> Bool {
  action() catch _ { return false }
  true
}

fn write(edit state: State, edit model: Model, player: Player, numbers: [Int], pieces: [Piece]) {
  posted = letter(player.name, typed_letter(pieces), model.now)
  expect is_accepted(() => { _ = state.post_letter(numbers, posted) })
    == model.write(player, numbers, pieces)
}

fn play(edit state: State, edit model: Model, step: Step) {
  now = model.now
  match step {
    :first_reply(player, minutes, first, second) => {
      claims: List<Claim> = if second is some(other) { [first, other] } else { [first] }
      posted = reply(player.name, typed_reply(claims), now)
      expect is_accepted(() => { _ = state.post_first_reply(posted, 1m * minutes) })
        == model.first_reply(player, minutes, claims)
    }
    :further_reply(player, number, made) => {
      posted = reply(player.name, made.typed(), now)
      expect is_accepted(() => state.post_further_reply(number, posted))
        == model.reply(player, number, [made])
    }
    :write(player, first, second, pieces) => {
      var numbers: List<Int> = [first]
      if second is some(other) { numbers.push_unique(other) }
      write(edit state, edit model, player, numbers, pieces.first_items(100))
    }
    // A random letter seldom fits, so this one is made for the newest two that the player may
    // write.
    :write_to_fit(player, extra) => {
      numbers = model.open_to(player).last_items(2)
      if numbers.is_empty() { return }
      var pieces =
        numbers.flat_map(number => model.letters[number - 1].claims.flat_map(it => it.pieces()))
      if extra is some(piece) { pieces.push(piece) }
      write(edit state, edit model, player, numbers, pieces)
    }
    :pass_minute => {
      model.pass_minute()
      for number in 1..=model.letters.size { state.lapse(number, at_minute(model.now)) }
    }
  }
}

fn all_signed(posts: [Post]) -> List<Text> { posts.map(post => signed(post.author, post.text)) }

fn expect_same_post(state: State, model: Model) {
  for index, one in model.letters {
    missing = state.traveling.get(index + 1) else state.paradox_of(index + 1)?.missing else continue
    expect missing.due == at_minute(one.due)
    expect all_signed(missing.replies) == model.replies_to([index + 1])
  }

  wall = state.wall.all().values()
  expect wall.map(it => (it.numbers, signed(it.letter.author, it.letter.text))) == model.wall
  for exchange in wall {
    expect all_signed(exchange.replies) == model.replies_to(exchange.numbers)
  }
}

// Whatever came before, a newcomer can write each letter that's still missing.
fn expect_all_can_be_written(edit state: State, model: Model) {
  for index, one in model.letters {
    if one.fate is not :traveling { continue }
    text = typed_letter(one.claims.flat_map(it => it.pieces()))
    expect state.post_letter([index + 1], letter("dee", text, model.now)) succeeds
  }
}

test "the post office accepts and refuses what the model does" (steps: List<Step>) {
  var state = State(), model = Model {}
  for step in steps {
    play(edit state, edit model, step)
    for index, one in model.letters {
      number = index + 1
      expect state.traveling.has(number) == (one.fate is :traveling)
      expect (state.exchange_of(number) is not none) == (one.fate is :written)
      expect (state.paradox_of(number) is not none) == (one.fate is :paradox)
    }
  }

  expect_same_post(state, model)
  expect_all_can_be_written(edit state, model)
}
