// Where a desk meets the post: judging a draft, sending it, and keeping a refused letter.
part of state

// The draft can be read as a letter, fits each that it's for, and has no other letter's object.
spec fn State.would_accept(self, draft: Draft, author: Name, now: Moment) -> Bool {
  letter = draft.as_letter(author, now) catch _ { return false }
  (every number in draft.numbers {
    @traveling.row(number) is some(missing) and letter.fits(missing)
  }) and every object in letter.contents.objects { @is_free(object, draft.numbers) }
}

// Why the draft would be refused if it were sent now.
pub fn State.objection_to(self, draft: Draft, author: Name, now: Moment) -> Refusal? {
  claim (result is none) == @would_accept(draft, author, now)

  _ = @exchange_for(draft.numbers, draft.as_letter(author, now)) catch refusal { return refusal }
  none
}

pub fn State.keep_draft(edit self, author: Name, take draft: Draft) -> Label {
  claim identical(self, State { ..old self, desks: @desks })

  @desks.keep(author, draft)
}

pub fn State.revise_draft(edit self, author: Name, label: Label, revision: Revision, now: Moment) {
  claim identical(self, State { ..old self, desks: @desks })

  if revision is :address(numbers) { _ = @open_to(author, numbers, now) }
  @desks.revise(author, label, revision)
}

pub fn State.burn_draft(edit self, author: Name, label: Label) {
  claim identical(self, State { ..old self, desks: @desks })

  @desks.remove(author, label)
}

pub fn State.send_draft(edit self, author: Name, label: Label, now: Moment) -> Exchange {
  claim succeeds
    == ((old @desks).at(author, label) is some(draft)
      and (old self).would_accept(draft, author, now))

  // The draft is on the wall as it stood and off the desk, or else nothing has changed.
  claim if succeeds {
    (old @desks).at(author, label) is some(draft)
      and @wall.row((old self).wall.size() + 1) == result
      and result.letter == Post { author, text: draft.text, posted: now }
      and result.numbers == draft.numbers
      and @desks.at(author, label) is none
      and @desks.only_differs_at(old @desks, author, label)
  }

  claim if fails { identical(self, old self) }

  draft = @desks.draft(author, label)

  // allow(slow-guard): a letter stands for ten missing ones at most.
  exchange = @post_letter(draft.numbers, draft.as_letter(author, now))
  @desks.remove(author, label)
  exchange
}

pub type Outcome = posted(Exchange) | kept(Label, Refusal)

// A refused letter becomes a draft. If it can't, this fails with the letter's own refusal.
pub fn State.post_or_keep(edit self, numbers: [Int], post: Post) -> Outcome {
  claim before State.post_letter(_, asked, written) { asked == numbers and written.post == post }
  claim if succeeds and result is :posted(_) {
    State.post_letter returned _ and identical(@desks, old @desks)
  }

  claim if succeeds and result is :kept(label, _) {
    identical(self, State { ..old self, desks: @desks })
      and (old @desks).at(post.author, label) is none
      and @desks.at(post.author, label) is some(draft)
      and draft.numbers == numbers
      and draft.text == post.text.trim()
      and @desks.only_differs_at(old @desks, post.author, label)
  }

  claim if fails { identical(self, old self) }

  // allow(slow-guard): a letter stands for ten missing ones at most.
  exchange = @post_letter(numbers, Letter(post)) catch refusal {
    label = @keep_draft(post.author, Draft(numbers, post.text)) catch _ { fail refusal }
    return :kept(label, refusal)
  }

  :posted(exchange)
}
