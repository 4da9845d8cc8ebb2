// Posting a reply, to a new letter or to one that is traveling.
part of state

// Together with the reply, the letter would have no contradiction and no other letter's object.
spec fn State.allows(self, number: Int, earlier: [Requirement], reply: Reply) -> Bool {
  is_consistent(earlier + reply.requirements)
    and every requirement in earlier + reply.requirements {
      if requirement is :object(object) { @may_promise(object, number) }
    }
}

// Sets a new letter traveling, and returns its number.
pub fn State.post_first_reply(edit self, reply: Reply, journey: Duration) -> Int {
  claim succeeds
    == (reply.post.posted < reply.post.posted + journey
      and (old self).traveling.rows_with(it => it.first_replier, reply.post.author).size()
        < max_traveling_per_player
      and (old self).allows(old @last_number + 1, [], reply))
  claim if fails { identical(self, old self) }
  claim if succeeds {
    @traveling.row(result) is some(missing)
      and missing.due == reply.post.posted + journey
      and missing.replies == [Post { ..reply.post, serial: @last_serial }]
      and missing.requirements == reply.requirements
      and @last_serial == old @last_serial + 1
  }

  started = @traveling.count_by(it => it.first_replier, reply.post.author)
  if started >= max_traveling_per_player { fail Refusal.too_many_traveling }

  var missing = Missing(reply.post.posted + journey)
  missing.add_reply(reply.with_serial(@last_serial + 1))
  number = @last_number + 1
  @check_promises(number, missing)
  @traveling.insert(number, missing)
  @last_number = number
  @last_serial += 1
  @replied.put((reply.post.author, number), reply.post.posted)
  @announce(:first_reply(reply.post.author, number))
  number
}

pub fn State.post_further_reply(edit self, number: Int, reply: Reply) {
  claim succeeds
    == ((old self).traveling.row(number) is some(earlier)
      and reply.post.posted < earlier.due
      and earlier.replies.size < max_replies_per_letter
      and (old self).allows(number, earlier.requirements, reply))
  claim if fails { identical(self, old self) }
  claim if succeeds {
    (old self).traveling.row(number) is some(earlier)
      and @traveling.row(number) is some(later)
      and later.due == earlier.due
      and later.replies == earlier.replies + [Post { ..reply.post, serial: @last_serial }]
      and later.requirements == earlier.requirements + reply.requirements
      and @last_serial == old @last_serial + 1
  }

  var missing = @traveling_letter(number)
  missing.add_reply(reply.with_serial(@last_serial + 1))
  @check_promises(number, missing)
  @traveling.put(number, missing)
  @last_serial += 1
  @replied.put((reply.post.author, number), reply.post.posted)
  @announce(:further_reply(reply.post.author, number))
}
