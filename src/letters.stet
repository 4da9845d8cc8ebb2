// The rules for one missing letter. Its fields can only be changed here.
import server/store
import ./limits { max_replies_per_letter }
import ./marks
import ./names { Name }
import ./refusal { Refusal }
import ./requirements { Phrase, Requirement, find_contradiction, is_consistent }
import ./rereading { allow_needed_possessives, read_as_shown, was_consistent }
import ./words { spelling_of }

// Something that a player wrote.
pub data Post {
  author: Name,
  text: Text,
  posted: Moment,
  // Replies are counted from 1 as they're accepted, since the clock can tie or be set back. It's 0
  // for a letter, and for a reply that was saved before they were counted.
  serial: Int = 0,
}

pub type Reply { pub readonly post: Post, pub readonly requirements: List<Requirement> }

pub fn Reply.new(take post: Post) -> Reply {
  claim if succeeds {
    result.post == old post and result.requirements == marks.read_reply((old post).text)
  }

  Reply { requirements: marks.read_reply(post.text), post }
}

pub fn Reply.with_serial(self, serial: Int) -> Reply {
  Reply { ..self, post: Post { ..@post, serial } }
}

// A letter that has replies, and that nobody has written. `due` is its postmark.
pub type Missing {
  pub readonly due: Moment,
  pub readonly replies: List<Post> = [],
  pub readonly requirements: List<Requirement> = [],
}
  // It has no contradiction, so it can always be written.
  // allow(slow-guard): the limits on replies and their marks keep the list short.
  claim is_consistent(@requirements)

pub Missing is store.Row {
  version = 4
  fn upgrade(take old: MissingV3) -> Missing {
    Missing { due: old.due, replies: old.replies, requirements: read_as_shown(old.requirements) }
  }
}

// A missing letter as it was saved while a mark's words could differ from those that it showed.
type MissingV3 { due: Moment, replies: List<Post> = [], requirements: List<Requirement> = [] }
  // allow(slow-guard): the limits on replies and their marks keep the list short.
  claim is_consistent(@requirements)

pub MissingV3 is store.Row {
  version = 3
  fn upgrade(take old: MissingV2) -> MissingV3 {
    requirements = allow_needed_possessives(old.requirements)
    MissingV3 { due: old.due, replies: old.replies, requirements }
  }
}

// A missing letter as it was saved while "mother's" didn't mention ~mother~.
type MissingV2 { due: Moment, replies: List<Post> = [], requirements: List<Requirement> = [] }
  // allow(slow-guard): the limits on replies and their marks keep the list short.
  claim was_consistent(@requirements)

pub MissingV2 is store.Row {
  version = 2
  fn upgrade(take old: MissingV1) -> MissingV2 {
    MissingV2 {
      due: old.due,
      replies: old.replies,
      requirements: rereading.reread(old.requirements),
    }
  }
}

// A missing letter as it was saved while currency signs were punctuation.
type MissingV1 { due: Moment, replies: List<Post> = [], requirements: List<Requirement> = [] }
  // allow(slow-guard): the limits on replies and their marks keep the list short.
  claim was_consistent(@requirements)

pub MissingV1 is store.Row

pub fn Missing.new(due: Moment) -> Missing { Missing { due } }

pub fn Missing.is_overdue(self, now: Moment) -> Bool { now >= @due }

// The objects that its replies give thanks for.
pub fn Missing.objects(self) -> List<Phrase> {
  @requirements.filter_map(it => if it is :object(object) { object } else { none })
}

pub spec fn Missing.is_promised(self, name: List<Text>) -> Bool {
  any requirement in @requirements { requirement is :object(object) and object.words == name }
}

pub fn Missing.has_object(self, name: List<Text>) -> Bool {
  @requirements.any(requirement => requirement is :object(object) and object.words == name)
}

// Its checklist has this object, and in the same spelling.
pub fn Missing.spells(self, wanted: Phrase) -> Bool {
  spelling = spelling_of(wanted.written)
  @requirements.any(requirement => {
    requirement is :object(object)
      and object.words == wanted.words
      and spelling_of(object.written) == spelling
  })
}

pub fn Missing.add_reply(edit self, reply: Reply) {
  claim succeeds
    == (reply.post.posted < old @due
      and (old @replies).size < max_replies_per_letter
      and is_consistent(old @requirements + reply.requirements))
  claim if succeeds {
    @due == old @due
      and @replies == old @replies + [reply.post]
      and @requirements == old @requirements + reply.requirements
  }

  if @is_overdue(reply.post.posted) { fail Refusal.reply_too_late }
  if @replies.size >= max_replies_per_letter { fail Refusal.too_many_replies }
  requirements = @requirements + reply.requirements
  if find_contradiction(requirements) is some(found) { fail Refusal.contradiction(found) }
  @replies.push(reply.post)
  @requirements = requirements
}

// This is the earlier letter with more replies, and it has lost nothing.
pub fn Missing.adds_replies_to(self, earlier: Missing) -> Bool {
  @due == earlier.due
    and @replies.size > earlier.replies.size
    and @replies.starts_with(earlier.replies)
    and @requirements.starts_with(earlier.requirements)
}
