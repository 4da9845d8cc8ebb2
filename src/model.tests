// Plays random games against a plain model of the rules, which calls none of the program's code.
// The words and players are few, so that they often collide.
import ./desks { Draft, Label, Revision }
import ./helpers { at_minute, letter, post, reply }
import ./letters { Post }
import ./names { Name }
import ./pages
import ./refusal { Refusal }
import ./state { State }

const brackets = ascii_set("[]")

table Word | typed: Str {
  red      | "red"
  rain     | "rain"
  cup      | "cup"
  pound    | "£"
  dollar   | "$"
  rain_s   | "rain's"
  cup_s    | "cup's"
}

type Player = ada | bob | cy
type Number = Int where 1 <= it <= 4
type Minutes = Int where 1 <= it <= 5
type Claim = quotes(Word, Word) | thanks(Word) | misses(Word)
type Piece = plain(Word) | enclosed(Word)

type Step =
  | first_reply(Player, Minutes, Claim, Claim?)
  | further_reply(Player, Number, Claim)
  | write(Player, Number, Number?, List<Piece>)
  | write_to_fit(Player, Piece?)
  | pass_minute

type Fate = traveling | written | paradox

data Promise {
  due: Int,
  turns: List<Int> = [],  // where its replies are in the model's list
  repliers: List<Player> = [],
  claims: List<Claim> = [],
  fate: Fate = :traveling,
}

data Model {
  now: Int = 0,
  letters: List<Promise> = [],
  replies: List<Text> = [],  // all that were accepted, in order
  wall: List<(List<Int>, Text)> = [],
  drafts: Map<(Player, Place), Kept> = Map(),
}

fn typed_reply(claims: [Claim]) -> Text { claims.map(it => it.typed()).join(", ") }

fn typed_letter(pieces: [Piece]) -> Text { "Dear all, {pieces.map(it => it.typed()).join(" ")}." }

fn signed(author: Str, text: Str) -> Text { "{author}: {text}" }

fn Model.replies_to(self, numbers: [Int]) -> List<Text> {
  var found = List<Text>()
  for turn, text in @replies {
    if numbers.any(number => @letters[number - 1].turns.has(turn)) { found.push(text) }
  }

  found
}

// I, i, İ and ı are one letter, so each kind of claim is typed with a different one.
fn Claim.typed(self) -> Text {
  match self {
    :quotes(first, second) => "\"{first.typed} {second.typed}\"".replace("i", "İ")
    :thanks(object) => "[the {object.typed}]".replace("i", "I")
    :misses(word) => "~{word.typed}~".replace("i", "ı")
  }
}

fn Claim.pieces(self) -> List<Piece> {
  match self {
    :quotes(first, second) => [:plain(first), :plain(second)]
    :thanks(object) => [:enclosed(object)]
    :misses(_) => []
  }
}

fn Piece.typed(self) -> Text {
  match self {
    :plain(word) => word.typed
    :enclosed(word) => "[{word.typed}]"
  }
}

fn Claim.is_true_of(self, pieces: [Piece]) -> Bool {
  plain = " {pieces.map(piece => Text(piece.typed().trim_chars(brackets))).join(" ")} "
  match self {
    :quotes(first, second) => plain.contains(" {first.typed} {second.typed} ")
    :thanks(object) => pieces.has(:enclosed(object))
    :misses(word) => not plain.contains(" {word.typed} ") and not plain.contains(" {word.typed}'s ")
  }
}

// Tries the letter that has everything that can be said without an unmentioned word.
fn can_be_written(claims: [Claim]) -> Bool {
  complaints = claims.filter(it => it is :misses(_))
  allowed = Word.all.filter(word => complaints.all(it => it.is_true_of([:plain(word)])))
  pieces = allowed.flat_map(a => allowed.flat_map(b => enclosing(a, b)))
  claims.all(it => it.is_true_of(pieces))
}

fn enclosing(first: Word, second: Word) -> List<Piece> { [:enclosed(first), :enclosed(second)] }

fn Model.is_promised_elsewhere(self, object: Word, numbers: [Int]) -> Bool {
  for index, other in @letters {
    is_another = other.fate is :traveling and not numbers.has(index + 1)
    if is_another and other.claims.has(:thanks(object)) { return true }
  }

  false
}

fn Model.is_traveling(self, number: Int) -> Bool { @letters.get(number - 1)?.fate == :traveling }

fn Model.open_to(self, player: Player) -> List<Int> {
  List
    .filled_by(@letters.size, index => index + 1)
    .filter(number => @is_traveling(number) and not @letters[number - 1].repliers.has(player))
}

fn Model.reply(edit self, player: Player, number: Int, claims: [Claim]) -> Bool {
  if not @is_traveling(number) or @letters[number - 1].repliers.size == 8 { return false }
  if not can_be_written(@letters[number - 1].claims + claims) { return false }
  if claims.any(it => it is :thanks(object) and @is_promised_elsewhere(object, [number])) {
    return false
  }

  @letters[number - 1].repliers.push(player)
  @letters[number - 1].claims.extend(claims)
  @letters[number - 1].turns.push(@replies.size)
  @replies.push(signed(player.name, typed_reply(claims)))
  true
}

fn Model.first_reply(edit self, player: Player, minutes: Int, claims: [Claim]) -> Bool {
  if @letters.count(it => it.fate is :traveling and it.repliers[0] == player) == 20 { return false }
  @letters.push(Promise { due: @now + minutes })
  is_accepted = @reply(player, @letters.size, claims)
  if not is_accepted { _ = @letters.pop() }
  is_accepted
}

fn Model.write(edit self, player: Player, numbers: [Int], pieces: [Piece], text: Str) -> Bool {
  for number in numbers {
    if not @is_traveling(number) or @letters[number - 1].repliers.has(player) { return false }
    if not @letters[number - 1].claims.all(it => it.is_true_of(pieces)) { return false }
  }

  if pieces.any(it => it is :enclosed(object) and @is_promised_elsewhere(object, numbers)) {
    return false
  }

  for number in numbers { @letters[number - 1].fate = :written }
  @wall.push((copy numbers, signed(player.name, text)))
  true
}

fn Model.pass_minute(edit self) {
  @now += 1
  for edit one in @letters {
    if one.fate is :traveling and one.due <= @now { one.fate = :paradox }
  }
}

fn is_accepted(action: fn() fails Refusal) -> Bool {
  action() catch _ { return false }
  true
}

fn write(edit state: State, edit model: Model, player: Player, numbers: [Int], pieces: [Piece]) {
  posted = letter(player.name, typed_letter(pieces), model.now)
  expect is_accepted(() => { _ = state.post_letter(numbers, posted) })
    == model.write(player, numbers, pieces, typed_letter(pieces))
}

fn play(edit state: State, edit model: Model, step: Step) {
  now = model.now
  match step {
    :first_reply(player, minutes, first, second) => {
      claims: List<Claim> = if second is some(other) { [first, other] } else { [first] }
      posted = reply(player.name, typed_reply(claims), now)
      expect is_accepted(() => { _ = state.post_first_reply(posted, 1m * minutes) })
        == model.first_reply(player, minutes, claims)
    }
    :further_reply(player, number, made) => {
      posted = reply(player.name, made.typed(), now)
      expect is_accepted(() => state.post_further_reply(number, posted))
        == model.reply(player, number, [made])
    }
    :write(player, first, second, pieces) =>
      write(edit state, edit model, player, one_or_two(first, second), pieces.first_items(100))
    // A random letter seldom fits, so this one is made for the newest two that the player may
    // write.
    :write_to_fit(player, extra) => {
      numbers = model.open_to(player).last_items(2)
      if numbers.is_empty() { return }
      var pieces =
        numbers.flat_map(number => model.letters[number - 1].claims.flat_map(it => it.pieces()))
      if extra is some(piece) { pieces.push(piece) }
      write(edit state, edit model, player, numbers, pieces)
    }
    :pass_minute => {
      model.pass_minute()
      for number in 1..=model.letters.size { state.lapse(number, at_minute(model.now)) }
    }
  }
}

fn all_signed(posts: [Post]) -> List<Text> { posts.map(post => signed(post.author, post.text)) }

fn expect_same_post(state: State, model: Model) {
  for index, one in model.letters {
    missing = state.traveling.get(index + 1) else state.paradox_of(index + 1)?.missing else continue
    expect missing.due == at_minute(one.due)
    expect all_signed(missing.replies) == model.replies_to([index + 1])
  }

  wall = state.wall.all().values()
  expect wall.map(it => (it.numbers, signed(it.letter.author, it.letter.text))) == model.wall
  for exchange in wall {
    expect all_signed(exchange.replies) == model.replies_to(exchange.numbers)
  }
}

// Whatever came before, a newcomer can write each letter that's still missing.
fn expect_all_can_be_written(edit state: State, model: Model) {
  for index, one in model.letters {
    if one.fate is not :traveling { continue }
    text = typed_letter(one.claims.flat_map(it => it.pieces()))
    expect state.post_letter([index + 1], letter("dee", text, model.now)) succeeds
  }
}

test "the post office accepts and refuses what the model does" (steps: List<Step>) {
  var state = State(), model = Model {}
  for step in steps {
    play(edit state, edit model, step)
    for index, one in model.letters {
      number = index + 1
      expect state.traveling.has(number) == (one.fate is :traveling)
      expect (state.exchange_of(number) is not none) == (one.fate is :written)
      expect (state.paradox_of(number) is not none) == (one.fate is :paradox)
    }
  }

  expect_same_post(state, model)
  expect_all_can_be_written(edit state, model)
}

// ## Desks

type Place = a | b | c | d | e
type LineNumber = Int where 0 <= it <= 4

// A line is one piece, or is blank.
data Kept { numbers: List<Int>, lines: List<Piece?> }

type DeskStep =
  | other(Step)
  | finish(Player, Number, List<Piece?>, is_sent: Bool)
  | amend(which: u8, LineNumber, Piece?)
  | insert(which: u8, LineNumber, Piece?)
  | address(which: u8, Number, Number?)
  | send(which: u8)
  | burn(which: u8)

fn Player.signed_in(self) -> Name { Name(@name) }

fn Place.label(self) -> Label { Label(@name.upper_ascii()) }

fn typed_line(line: Piece?) -> Text { line?.typed() else "" }

fn Kept.text(self) -> Text { @lines.map(line => typed_line(line)).join("\n") }

// Returns none if it's blank or too long. These lines are too short to reach 8,000 bytes.
fn Kept.trimmed(self) -> Kept? {
  first = try @lines.find_where(line => line is not none)
  last = try @lines.find_last_where(line => line is not none)
  if last - first + 1 > 200 { return none }
  Kept { ..self, lines: @lines[first..last + 1] }
}

fn Model.accepts(edit self, player: Player, kept: Kept) -> Bool {
  @write(player, kept.numbers, kept.lines.filter_map(line => line), kept.text())
}

fn Model.keep(edit self, player: Player, kept: Kept) -> Label? {
  place = try Place.all.first_where(place => not @drafts.has((player, place)))
  @drafts[(player, place)] = kept
  place.label()
}

// A random label is seldom in use, so steps choose among the drafts that there are.
fn Model.choose(self, which: u8) -> (Player, Place) {
  if @drafts.is_empty() { (:ada, :a) } else { @drafts.keys()[Int(which) % @drafts.size] }
}

fn Model.after_revising(self, key: (Player, Place), step: DeskStep) -> Kept? {
  var kept = try @drafts.get(key)
  match step {
    :amend(_, line, piece) => {
      if line == 0 or line > kept.lines.size { return none }
      _ = kept.lines.remove(line - 1)
      if piece is not none { kept.lines.insert(line - 1, piece) }
    }
    :insert(_, line, piece) => {
      if line == 0 or line > kept.lines.size + 1 { return none }
      kept.lines.insert(line - 1, piece)
    }
    :address(_, first, second) => {
      kept.numbers = one_or_two(first, second)
      if not kept.numbers.all(number => @open_to(key.0).has(number)) { return none }
    }
    else => panic("that isn't a revision")
  }

  kept.trimmed()
}

fn one_or_two(first: Int, second: Int?) -> List<Int> { Set.of([first, second else first]).keys() }

fn revise(edit state: State, edit model: Model, which: u8, step: DeskStep, revision: Revision) {
  (player, place) = model.choose(which)
  revised = model.after_revising((player, place), step)
  now = at_minute(model.now)
  expect is_accepted(() => state.revise_draft(player.signed_in(), place.label(), revision, now))
    == (revised is not none)
  if revised is some(kept) { model.drafts[(player, place)] = kept }
}

fn finish(edit state: State, edit model: Model, player: Player, typed: Kept, is_sent: Bool) {
  kept = typed.trimmed()
  text = kept?.text() else ""
  var label: Label? = none
  succeeded = is_accepted(() => {
    if not is_sent {
      label = state.keep_draft(player.signed_in(), Draft(typed.numbers, typed.text()))
    } else if state.post_or_keep(typed.numbers, post(player.name, text, model.now))
        is :kept(it, _) {
      label = it
    }
  })

  if kept is some(it) and is_sent and model.accepts(player, it) {
    expect succeeded and label is none
  } else {
    expected = if kept is some(it) { model.keep(player, it) } else { none }
    expect label == expected and succeeded == (expected is not none)
  }
}

fn play_at_desk(edit state: State, edit model: Model, step: DeskStep) {
  match step {
    :other(other) => play(edit state, edit model, other)
    :finish(player, number, lines, is_sent) => finish(
      edit state,
      edit model,
      player,
      Kept { numbers: [number], lines: lines.first_items(4) },
      is_sent,
    )
    :amend(which, line, piece) =>
      revise(edit state, edit model, which, step, :amend(line, typed_line(piece)))
    :insert(which, line, piece) =>
      revise(edit state, edit model, which, step, :insert(line, typed_line(piece)))
    :address(which, first, second) =>
      revise(edit state, edit model, which, step, :address(one_or_two(first, second)))
    :send(which) => {
      (player, place) = model.choose(which)
      now = at_minute(model.now)
      is_sent = model.drafts.get((player, place)) is some(kept) and model.accepts(player, kept)
      if is_sent { model.drafts.swap_remove((player, place)) }
      expect is_accepted(() => { _ = state.send_draft(player.signed_in(), place.label(), now) })
        == is_sent
    }
    :burn(which) => {
      (player, place) = model.choose(which)
      expect is_accepted(() => state.burn_draft(player.signed_in(), place.label()))
        == (model.drafts.swap_remove((player, place)) is not none)
    }
  }
}

// The model says whether a draft fits by sending it, in a copy of the game.
fn Model.desk_page(self, player: Player) -> Text {
  var rows = List<Text>()
  for place in Place.all {
    kept = @drafts.get((player, place)) else continue
    var trial = copy self
    verdict = if trial.accepts(player, kept) { "fits" } else { "doesn't fit" }
    rows.push("Draft {place.label()}, for {kept.numbers.map(it => "{it}").join(",")}: {verdict}.")
  }

  if rows.is_empty() { "Your desk is empty." } else { rows.join("\n") }
}

fn expect_same_desks(steps: [DeskStep]) {
  var state = State(), model = Model {}
  for opening in [
    Step.first_reply(:ada, 5, :misses(:rain), none),
    Step.first_reply(:ada, 2, :misses(:red), none),
    Step.first_reply(:bob, 5, :thanks(:cup), none),
  ] {
    play(edit state, edit model, opening)
  }

  // A random draft seldom fits, so the game begins with one that fits each letter.
  for (number, piece) in [
    (1, Piece.plain(:red)),
    (2, Piece.plain(:rain)),
    (3, Piece.enclosed(:cup)),
  ] {
    finish(edit state, edit model, :cy, Kept { numbers: [number], lines: [piece] }, is_sent: false)
  }

  for step in steps {
    play_at_desk(edit state, edit model, step)
    for player in Player.all {
      expect pages.desk(state, player.signed_in(), at_minute(model.now)) == model.desk_page(player)
    }

    for (player, place), kept in model.drafts {
      expect state.desks.draft(player.signed_in(), place.label()).text == kept.text()
    }
  }

  expect_same_post(state, model)
  expect_all_can_be_written(edit state, model)
}

test "each desk holds and judges what the model's does" (steps: List<DeskStep>) {
  expect_same_desks(steps)
}

test "a draft stops growing where the model's does" {
  expect_same_desks(List.filled(200, DeskStep.insert(10, 1, Piece.plain(:dollar))))
}
