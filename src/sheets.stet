// A letter that's being typed over several lines, and the lines that end it.
import ./commands
import ./limits { max_letter_lines, max_letter_size }
import ./refusal { Refusal }

pub table Ending | typed: Str {
  send           | "."
  keep           | "/keep"
  cancel         | "/cancel"
}

// Returns how the line ends a letter, if it does.
pub fn ending_in(line: [u8]) -> Ending? { Ending.all.first_where(it => line.trim() == it.typed) }

// A bad line is only reported when the letter ends. Otherwise the lines that were pasted after it
// would run as commands.
pub type Sheet {
  pub readonly numbers: List<Int>,
  text: Text = "",
  line_count: Int = 0,
  problem: Refusal? = none,
}

pub fn Sheet.new(numbers: [Int]) -> Sheet { Sheet { numbers } }

pub fn Sheet.add_line(edit self, line: [u8]) {
  if @problem is not none { return }
  @append(line) catch refusal { @problem = refusal }
}

fn Sheet.append(edit self, line: [u8]) {
  if @line_count > 0 { @text.push('\n') }
  @text.add(commands.read_text(line).trim())
  @line_count += 1
  if @text.size > max_letter_size { fail Refusal.letter_too_long }
  if @line_count > max_letter_lines { fail Refusal.letter_too_long }
}

pub fn Sheet.finish(self) -> Text {
  if @problem is some(refusal) { fail refusal }
  @text.trim()
}
