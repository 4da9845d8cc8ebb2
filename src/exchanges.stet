// When a written letter is accepted, and what it then becomes on the wall.
import server/store
import ./letters { Missing, Post }
import ./marks
import ./names { Name }
import ./refusal { Refusal, Unmet }
import ./requirements { Contents, meets }

pub type Letter { pub readonly post: Post, pub readonly contents: Contents }

pub fn Letter.new(take post: Post) -> Letter {
  claim if succeeds {
    result.post == old post and result.contents == marks.read_letter((old post).text)
  }

  Letter { contents: marks.read_letter(post.text), post }
}

// The letter is in time, is from another player, and meets every requirement.
pub spec fn Letter.fits(self, missing: Missing) -> Bool {
  @post.posted < missing.due
    and missing.replies.all(reply => reply.author != @post.author)
    and missing.requirements.all(it => meets(@contents.words, @contents.objects, it))
}

pub data Numbered { number: Int, missing: Missing }

// A letter, with the replies of all the missing letters that it turned out to be. `complete` is
// the only way to make one.
pub type Exchange {
  pub readonly numbers: List<Int>,
  pub readonly letter: Post,
  pub readonly replies: List<Post>,
}

pub Exchange is store.Row

// The clock only decides between replies that have no serial.
pub spec fn is_in_posted_order(replies: [Post]) -> Bool {
  every i in 1..replies.size {
    replies[i - 1].serial < replies[i].serial
      or (replies[i - 1].serial == replies[i].serial and replies[i - 1].posted <= replies[i].posted)
  }
}

pub fn complete(letter: Letter, awaited: [Numbered]) -> Exchange {
  claim succeeds == every one in awaited { letter.fits(one.missing) }
  claim if succeeds {
    result.letter == letter.post
      and result.numbers == awaited.map(one => one.number)
      and is_permutation(result.replies, awaited.flat_map(one => one.missing.replies))
      and is_in_posted_order(result.replies)
  }

  // A forbidden word can't be slipped in by adding 's to it.
  claim if succeeds {
    every one in awaited {
      every requirement in one.missing.requirements {
        if requirement is :unmentioned(it) {
          not letter.contents.words.has(it.word + "'s")
            and every object in letter.contents.objects { not object.words.has(it.word + "'s") }
        }
      }
    }
  }

  for one in awaited { check_may_write(letter.post.author, letter.post.posted, one) }
  unmet = awaited.flat_map(one => unmet_by(letter.contents, one))
  if not unmet.is_empty() { fail Refusal.unmet(unmet) }
  Exchange {
    numbers: awaited.map(one => one.number),
    letter: letter.post,
    replies: awaited.flat_map(one => one.missing.replies).sorted_by(it => (it.serial, it.posted)),
  }
}

pub fn check_may_write(author: Name, now: Moment, awaited: Numbered) {
  if awaited.missing.is_overdue(now) { fail Refusal.too_late(awaited.number) }
  if awaited.missing.replies.any(reply => reply.author == author) {
    fail Refusal.own_reply(awaited.number)
  }
}

fn unmet_by(contents: Contents, awaited: Numbered) -> List<Unmet> {
  claim result.is_empty()
    == awaited.missing.requirements.all(it => meets(contents.words, contents.objects, it))

  awaited.missing.requirements
    .filter(requirement => not contents.satisfies(requirement))
    .map(requirement => Unmet { number: awaited.number, requirement })
}
