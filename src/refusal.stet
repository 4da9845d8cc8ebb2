import ./layout { bullets }
import ./limits {
  max_letter_lines, max_letter_size, max_letters_at_once, max_marks_per_reply, max_password_size,
  max_replies_per_letter, max_reply_size, max_traveling_per_player,
}
import ./requirements { Contradiction, Requirement, describe_without_repeats }

pub data Unmet { number: Int, requirement: Requirement }

// Every reason that the post office gives for turning a request down.
pub type Refusal =
  | not_a_command
  | usage(Text)
  | unreadable
  | odd_heading
  | bad_name
  | name_taken
  | weak_password
  | password_too_long
  | wrong_password
  | busy
  | stray_mark(Char)
  | unclosed_mark
  | empty_mark
  | not_one_word(Text)
  | no_marks
  | too_many_marks
  | reply_too_long
  | letter_too_long
  | blank_letter
  | signed_out
  | too_fast
  | address_too_fast
  | too_many_traveling
  | bad_journey
  | no_such_page(last: Int)
  | no_such_letter(Int)
  | reply_too_late
  | too_many_replies
  | contradiction(Contradiction)
  | object_promised(spelling: Text, number: Int)
  | too_many_letters
  | already_written(Int)
  | too_late(Int)
  | own_reply(Int)
  | unmet(List<Unmet>)
  | desk_full
  | no_such_draft(label: Text)
  | no_such_line(last: Int)

pub fn Refusal.explanation(self) -> Text {
  match self {
    :not_a_command => "that isn't a command. Type help to see them."
    :usage(form) => "the form is: {form}"
    :unreadable => "a line has to be UTF-8 text with no control characters."
    :odd_heading => "that line has an odd or invisible character. Type it again by hand."
    :bad_name => "a name is 2 to 20 of the letters a to z, digits and underscores."
    :name_taken => "that name is taken. If it's yours, use login."
    :weak_password => "a password needs 8 characters or more, and can't be a common one."
    :password_too_long => "a password can be up to {max_password_size.with_commas()} bytes long."
    :wrong_password => "the name or the password is wrong."
    :busy => "the post office can't see to that now. Try again later."
    :stray_mark(char) => "the mark {char} is out of place. Marks come in pairs, one pair at a time."
    :unclosed_mark => "a mark is opened and never closed."
    :empty_mark => "a pair of marks has no word in it."
    :not_one_word(text) => "~{text}~ has to be a single word."
    :no_marks => `a reply has to mark a "quotation", an [object] or an unmentioned ~word~.`
    :too_many_marks => "a reply can mark up to {max_marks_per_reply} claims."
    :reply_too_long => "a reply can be up to {max_reply_size.with_commas()} bytes long."
    :letter_too_long =>
      "a letter can have up to {max_letter_size.with_commas()} bytes and {max_letter_lines} lines."
    :blank_letter => "a letter needs some words."
    :signed_out => "that's for correspondents. Use join or login first."
    :too_fast => "that's too many in one hour. Try again later."
    :address_too_fast => "that's too many from your address in one hour. Try again later."
    :too_many_traveling =>
      "you've set {max_traveling_per_player} letters traveling. Wait for one of them to end."
    :bad_journey => "after reply comes a letter's number, a time from 1m to 7d, or your text."
    :no_such_page(last) => "there's no such page. The last is {last}."
    :no_such_letter(number) => "there's no letter {number}."
    :reply_too_late => "the postmark has fallen due."
    :too_many_replies => "a letter can have up to {max_replies_per_letter} replies."
    :contradiction(found) =>
      "no letter could {found.needed_by.describe()} and never mention ~{found.spelling}~."
    :object_promised(spelling, number) =>
      "[{spelling}] is promised to letter {number}, which is still traveling."
    :too_many_letters => "one letter can stand for up to {max_letters_at_once} missing ones."
    :already_written(number) => "letter {number} has been written. It's on the wall."
    :too_late(number) => "letter {number}'s postmark has fallen due, and it's a paradox now."
    :own_reply(number) => "you replied to letter {number}, so someone else has to write it."
    :unmet(unmet) => "your letter doesn't fit its replies.\n{list_unmet(unmet)}"
    :desk_full => "your desk is full."
    :no_such_draft(label) => "there's no draft {label} on your desk."
    :no_such_line(last) => "there's no such line. The last is {last}."
  }
}

fn list_unmet(unmet: [Unmet]) -> Text {
  var lines = List<Text>()
  for same_letter in unmet.chunks_by(it => it.number) {
    for line in describe_without_repeats(same_letter.map(it => it.requirement)) {
      lines.push("letter {same_letter[0].number} must {line}")
    }
  }

  bullets(lines)
}
