// The two ways that a letter stops traveling: it's written, or it becomes a paradox.
part of state

// ## Writing a letter

// The missing letters, if the player may write them all.
pub fn State.open_to(self, author: Name, numbers: [Int], now: Moment) -> List<Numbered> {
  awaited = @traveling_letters(numbers)
  for one in awaited { exchanges.check_may_write(author, now, one) }
  awaited
}

fn State.stop_traveling(edit self, numbers: [Int]) {
  claim identical(self, State { ..old self, traveling: @traveling })
  claim every number: Int {
    @traveling.row(number)
      == if numbers.has(number) { none } else { (old self).traveling.row(number) }
  }

  for number in numbers { @traveling.remove(number) }
}

spec fn State.replies_to(self, number: Int) -> List<Post> {
  @traveling.row(number)?.replies else []
}

// What the letter would become on the wall. The desk asks this too, so it can't disagree.
fn State.exchange_for(self, numbers: [Int], letter: Letter) -> Exchange {
  awaited = @traveling_letters(numbers)
  proof flat_map_same(awaited, one => one.missing.replies, numbers, number => @replies_to(number))
  exchange = exchanges.complete(letter, awaited)
  for object in letter.contents.objects { @check_object_is_free(object, numbers) }
  exchange
}

// Takes the letter as each of these missing ones, or as none of them.
pub fn State.post_letter(edit self, numbers: [Int], letter: Letter) -> Exchange {
  require not numbers.is_empty()

  // A number that came twice would put its replies on the wall twice.
  require every i in 0..numbers.size { not numbers[..i].has(numbers[i]) }
  claim if succeeds {
    every number in numbers {
      (old self).traveling.row(number) is some(missing)
        and letter.fits(missing)
        and @traveling.row(number) is none
    }
  }

  claim if succeeds {
    @wall.row((old self).wall.size() + 1) == result
      and result.letter == letter.post
      and result.numbers == numbers
      and is_permutation(result.replies, numbers.flat_map(number => (old self).replies_to(number)))
      and is_in_posted_order(result.replies)
  }

  // No reply is left behind. The store's rule about the wall needs it in this form.
  claim if succeeds {
    every number in numbers {
      every reply in (old self).replies_to(number) { result.replies.has(reply) }
    }
  }

  // It's refused for no other reason.
  claim succeeds
    == ((every number in numbers {
      (old self).traveling.row(number) is some(missing) and letter.fits(missing)
    }) and every object in letter.contents.objects { (old self).is_free(object, numbers) })

  claim if fails { identical(self, old self) }

  // It doesn't carry off an object that another letter needs, unless it had one of that name too.
  claim if succeeds {
    every object in letter.contents.objects {
      (every other: Int { not @promises(other, object.words) })
        or (not (old self).promises_objects_once()
          and any own in numbers { (old self).promises(own, object.words) })
    }
  }

  exchange = @exchange_for(numbers, letter)
  @stop_traveling(numbers)
  @wall.insert(@wall.size() + 1, exchange)
  @announce(:written(letter.post.author, numbers))
  exchange
}

// ## Paradoxes

// Makes a paradox of the letter if it's still traveling and its postmark has fallen due.
pub fn State.lapse(edit self, number: Int, now: Moment) {
  claim if (old self).traveling.row(number) is some(missing) and now >= missing.due {
    @traveling.row(number) is none
      and @paradoxes.row((old self).paradoxes.size() + 1) == Numbered { number, missing }
  } else {
    identical(self, old self)
  }

  missing = @traveling.get(number) else return
  if not missing.is_overdue(now) { return }
  @traveling.remove(number)
  @paradoxes.insert(@paradoxes.size() + 1, Numbered { number, missing })
  @announce(:paradox(number))
}
