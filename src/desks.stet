// The unfinished letters that players keep. Nothing here can touch the rest of the post.
import server/store
import ./exchanges { Letter }
import ./letters { Post }
import ./limits { max_letter_lines, max_letter_size }
import ./names { Name }
import ./refusal { Refusal }
import ./words { words_in }

// What a player can call a draft, whether or not a desk has such a place.
pub type Label = Text where it.size == 1 and it[0] is 'A'..='Z'

const labels: List<Label> = ["A", "B", "C", "D", "E"]

// A letter's lines, and the missing letters that it's for.
pub type Draft { pub readonly numbers: List<Int>, pub readonly text: Text }

pub Draft is store.Row

// Drops the blank lines at either end.
pub fn Draft.new(numbers: [Int], text: Str) -> Draft {
  draft = Draft { numbers, text: text.trim() }
  if draft.text.size > max_letter_size { fail Refusal.letter_too_long }
  if draft.lines().size > max_letter_lines { fail Refusal.letter_too_long }
  if words_in(draft.text).is_empty() { fail Refusal.blank_letter }
  draft
}

// `Str.lines` would drop a byte order mark, and so alter the text.
pub fn Draft.lines(self) -> List<Text> { @text.split('\n').map(line => Text(line)) }

pub fn Draft.as_letter(self, author: Name, now: Moment) -> Letter {
  Letter(Post { author, text: @text, posted: now })
}

pub type Revision =
  | amend(line: Int, text: Text)
  | insert(line: Int, text: Text)
  | address(List<Int>)

pub fn Draft.revised(self, revision: Revision) -> Draft {
  var lines = @lines()
  match revision {
    :amend(line, text) => {
      if not 1 <= line <= lines.size { fail Refusal.no_such_line(last: lines.size) }
      if text.is_empty() { _ = lines.remove(line - 1) } else { lines[line - 1] = text }
    }
    :insert(line, text) => {
      if not 1 <= line <= lines.size + 1 { fail Refusal.no_such_line(last: lines.size) }
      lines.insert(line - 1, text)
    }
    :address(numbers) => return Draft { ..self, numbers }
  }

  Draft(@numbers, lines.join("\n"))
}

// A draft's key is its owner and its label.
pub type Desks { drafts: store.Table<(Text, Text), Draft> = store.Table() }

pub Desks is store.Tables

pub fn Desks.new() -> Desks { Desks {} }

pub spec fn Desks.at(self, owner: Text, label: Text) -> Draft? { @drafts.row((owner, label)) }

// Every other place on every desk is as it was.
pub spec fn Desks.only_differs_at(self, before: Desks, owner: Text, label: Text) -> Bool {
  every player: Text, place: Text {
    if player != owner or place != label { @at(player, place) == before.at(player, place) }
  }
}

pub fn Desks.labels_in_use(self, owner: Name) -> List<Label> {
  labels.filter(label => @drafts.has((owner, label)))
}

pub fn Desks.is_full(self, owner: Name) -> Bool { @first_free_label(owner) is none }

fn Desks.first_free_label(self, owner: Name) -> Label? {
  labels.first_where(label => not @drafts.has((owner, label)))
}

pub fn Desks.draft(self, owner: Name, label: Label) -> Draft {
  @drafts.get((owner, label)) else fail Refusal.no_such_draft(label)
}

pub fn Desks.keep(edit self, owner: Name, take draft: Draft) -> Label {
  claim succeeds == any place in labels { (old self).at(owner, place) is none }
  claim if succeeds {
    labels.has(result)
      and (old self).at(owner, result) is none
      and @at(owner, result) == old draft
      and @only_differs_at(old self, owner, result)
  }

  claim if fails { identical(self, old self) }

  label = @first_free_label(owner) else fail Refusal.desk_full
  @drafts.insert((owner, label), draft)
  label
}

pub fn Desks.revise(edit self, owner: Name, label: Label, revision: Revision) {
  claim if succeeds {
    (old self).at(owner, label) is not none
      and @at(owner, label) is not none
      and @only_differs_at(old self, owner, label)
  }

  claim if fails { identical(self, old self) }

  @drafts.put((owner, label), @draft(owner, label).revised(revision))
}

pub fn Desks.remove(edit self, owner: Name, label: Label) {
  claim succeeds == ((old self).at(owner, label) is not none)
  claim @at(owner, label) is none and @only_differs_at(old self, owner, label)

  if not @drafts.has((owner, label)) { fail Refusal.no_such_draft(label) }
  @drafts.remove((owner, label))
}
