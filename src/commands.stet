// Turns the lines that a player types into commands.
import ./desks { Label, Revision }
import ./limits { longest_journey, max_letters_at_once, shortest_journey, usual_journey }
import ./names { Name, parse_name }
import ./refusal { Refusal }

pub data Login { name: Name, password: Text }

pub type Command =
  | help
  | quit
  | join(Login)
  | login(Login)
  | mine
  | read(Int)
  | first_reply(journey: Duration, text: Text)
  | further_reply(number: Int, text: Text)
  | write(numbers: List<Int>, text: Text)
  | start_sheet(numbers: List<Int>)
  | desk
  | show_draft(Label)
  | revise(Label, Revision)
  | send(Label)
  | burn(Label)
  | letters(page: Int?)
  | wall(page: Int?)
  | paradoxes(page: Int?)

// What one player types reaches other players' terminals, so it can't hold control characters.
pub fn read_text(line: [u8]) -> Text {
  text = (line.utf8() else fail Refusal.unreadable).replace("\t", " ")
  if text.char_list().any(char => char.is_unsafe_to_print()) { fail Refusal.unreadable }
  text
}

pub fn read_command(line: [u8]) -> Command { parse(read_text(line)) }

fn parse(line: Str) -> Command {
  claim if succeeds and result is :first_reply(journey, _) { 1m <= journey <= 168h }

  (verb, rest) = split_first_word(line)
  match verb.lower_ascii() {
    "help" => :help
    "quit" => :quit
    "join" => :join(parse_login(rest, "join NAME PASSWORD"))
    "login" => :login(parse_login(rest, "login NAME PASSWORD"))
    "mine" => :mine
    "read" => :read(parse_number(rest) else fail Refusal.usage("read NUMBER"))
    "reply" => parse_reply(rest)
    "write" => parse_write(rest)
    "desk" => if rest.is_empty() { :desk } else { :show_draft(parse_label(rest, "desk [DRAFT]")) }
    "amend" => {
      (label, number, text) = parse_line_edit(rest, "amend DRAFT LINE [TEXT]")
      :revise(label, :amend(number, text))
    }
    "insert" => {
      (label, number, text) = parse_line_edit(rest, "insert DRAFT LINE [TEXT]")
      :revise(label, :insert(number, text))
    }
    "address" => parse_address(rest)
    "send" => :send(parse_label(rest, "send DRAFT"))
    "burn" => :burn(parse_label(rest, "burn DRAFT"))
    "letters" => :letters(parse_page(rest, "letters [PAGE]"))
    "wall" => :wall(parse_page(rest, "wall [PAGE]"))
    "paradoxes" => :paradoxes(parse_page(rest, "paradoxes [PAGE]"))
    else => fail Refusal.not_a_command
  }
}

pub fn is_only_numbers(text: Str) -> Bool {
  text.chars.all(char => char is '0'..='9' | ',' | '#' or char.is_space())
}

fn split_first_word(text: Str) -> (Str, Str) {
  (word, rest) = text.trim().cut(' ')
  (word, (rest else "").trim())
}

fn parse_login(text: Str, form: Str) -> Login {
  (name, password) = split_first_word(text)
  if password.is_empty() { fail Refusal.usage(form) }
  Login { name: parse_name(name) else fail Refusal.bad_name, password }
}

fn parse_number(word: Str) -> Int? { word.trim_prefix("#").parse_digits(10) }

fn parse_label(word: Str, form: Str) -> Label {
  Label.of(word.upper_ascii()) else fail Refusal.usage(form)
}

fn parse_page(text: Str, form: Str) -> Int? {
  if text.is_empty() { return none }
  some(text.parse_digits(10) else fail Refusal.usage(form))
}

// A first word that looks like a number is never taken as text, since a mistyped one would send
// the reply to the wrong letter, and a reply can't be taken back.
fn parse_reply(text: Str) -> Command {
  (first, rest) = split_first_word(text)
  if first.is_empty() { fail Refusal.usage("reply [NUMBER or TIME] TEXT") }
  if first[0] is not '0'..='9' | '#' { return :first_reply(usual_journey, text) }
  if parse_number(first) is some(number) { return :further_reply(number, rest) }
  :first_reply(parse_journey(first) else fail Refusal.bad_journey, rest)
}

fn parse_journey(word: Str) -> Duration? {
  for (suffix, unit) in [("m", 1m), ("h", 1h), ("d", 24h)] {
    count = word.strip_suffix(suffix) else continue
    journey = unit * try count.parse_digits(10)
    if shortest_journey <= journey <= longest_journey { return journey }
  }

  none
}

// A text of only numbers is likelier to be a mistyped list than a letter.
fn parse_write(text: Str) -> Command {
  form = "write NUMBER[,NUMBER...] [TEXT]"
  (list, rest) = split_first_word(text)
  if rest.is_empty() { return :start_sheet(parse_numbers(list, form)) }
  if is_only_numbers(rest) { fail Refusal.usage(form) }
  :write(parse_numbers(list, form), rest)
}

fn parse_numbers(list: Str, form: Str) -> List<Int> {
  var numbers = Set<Int>()
  for word in list.split(',') {
    numbers.add(parse_number(word) else fail Refusal.usage(form))
  }

  if numbers.size > max_letters_at_once { fail Refusal.too_many_letters }
  numbers.keys().sorted()
}

fn parse_line_edit(text: Str, form: Str) -> (Label, Int, Text) {
  (label, after_label) = split_first_word(text)
  (number, rest) = split_first_word(after_label)
  (parse_label(label, form), number.parse_digits(10) else fail Refusal.usage(form), rest)
}

fn parse_address(text: Str) -> Command {
  form = "address DRAFT NUMBER[,NUMBER...]"
  (label, list) = split_first_word(text)
  :revise(parse_label(label, form), :address(parse_numbers(list, form)))
}
