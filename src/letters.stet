// The rules for one missing letter. Its fields can only be changed here.
import server/store
import ./limits { max_replies_per_letter }
import ./marks
import ./names { Name }
import ./old_data/upgrades
import ./refusal { Refusal }
import ./requirements { Phrase, Requirement, find_contradiction, is_consistent }

// Something that a player wrote.
pub data Post {
  author: Name,
  text: Text,
  posted: Moment,
  // Replies are counted from 1 as they're accepted, since the clock can tie or be set back. It's 0
  // for a letter, and for a reply that was saved before they were counted.
  serial: Int = 0,
}

pub type Reply { pub readonly post: Post, pub readonly requirements: List<Requirement> }

pub fn Reply.new(take post: Post) -> Reply {
  claim if succeeds {
    result.post == old post and result.requirements == marks.read_reply((old post).text)
  }

  Reply { requirements: marks.read_reply(post.text), post }
}

pub fn Reply.with_serial(self, serial: Int) -> Reply {
  Reply { ..self, post: Post { ..@post, serial } }
}

// A letter that has replies, and that nobody has written. It's traveling, or else it's a paradox.
// `due` is its postmark.
pub type Missing {
  pub readonly due: Moment,
  pub readonly replies: List<Post> = [],
  pub readonly requirements: List<Requirement> = [],
}
  // It has no contradiction, so it can always be written.
  // allow(slow-guard): the limits on replies and their marks keep the list short.
  claim is_consistent(@requirements)

pub fn Missing.new(due: Moment) -> Missing { Missing { due } }

pub fn Missing.is_overdue(self, now: Moment) -> Bool { now >= @due }

// The objects that its replies give thanks for.
pub fn Missing.objects(self) -> List<Phrase> {
  @requirements.filter_map(it => if it is :object(object) { object } else { none })
}

pub fn Missing.has_object(self, name: List<Text>) -> Bool {
  @requirements.any(requirement => requirement is :object(object) and object.words == name)
}

// This is what the claims mean by `has_object`. They're apart so that one slip can't change both.
pub spec fn Missing.has_object_spec(self, name: List<Text>) -> Bool {
  any requirement in @requirements { requirement is :object(object) and object.words == name }
}

pub fn Missing.add_reply(edit self, reply: Reply) {
  claim succeeds
    == (reply.post.posted < old @due
      and (old @replies).size < max_replies_per_letter
      and is_consistent(old @requirements + reply.requirements))
  claim if succeeds {
    @due == old @due
      and @replies == old @replies + [reply.post]
      and @requirements == old @requirements + reply.requirements
  }

  if @is_overdue(reply.post.posted) { fail Refusal.reply_too_late }
  if @replies.size >= max_replies_per_letter { fail Refusal.too_many_replies }
  requirements = @requirements + reply.requirements
  if find_contradiction(requirements) is some(found) { fail Refusal.contradiction(found) }
  @replies.push(reply.post)
  @requirements = requirements
}

// This is the earlier letter with more replies, and it has lost nothing.
pub fn Missing.adds_replies_to(self, earlier: Missing) -> Bool {
  @due == earlier.due
    and @replies.size > earlier.replies.size
    and @replies.starts_with(earlier.replies)
    and @requirements.starts_with(earlier.requirements)
}

// A letter that an older build saved is brought up to date as it's read.
pub Missing is store.Row {
  version = 4
  fn upgrade(take old: upgrades.MissingV3) -> Missing {
    requirements = upgrades.read_as_shown(old.requirements)
    Missing { due: old.due, replies: old.replies, requirements }
  }
}
