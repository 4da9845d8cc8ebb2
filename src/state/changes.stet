// The rules that every change to the state has to keep, whichever command makes it.
part of state

pub State is saved_state.Stored {
  // This runs after every change, and nothing is saved if a rule is broken. Each `proved require`
  // says that no change could break its rule.
  fn rules(before: State, after: State, edit tx: saved_state.Tx) {
    names = tx.keeps_rule("nobody takes over a player's name", keeps_players(before, after))
    proved require names

    endings =
      tx.keeps_rule("the wall and the paradoxes are never altered", keeps_endings(before, after))
    proved require endings

    traveling = tx.keeps_rule(
      "a letter keeps its postmark, replies and requirements",
      keeps_traveling(before, after),
    )
    proved require traveling

    serials =
      tx.keeps_rule("each reply is counted after those before it", counts_replies(before, after))
    proved require serials

    written = tx.keeps_rule(
      "a letter on the wall came in time, and has its replies",
      keeps_written(before, after, tx.now),
    )
    proved require written

    lapsed = tx.keeps_rule(
      "a paradox is an overdue letter, just as it was",
      keeps_lapsed(before, after, tx.now),
    )
    proved require lapsed

    tx.guard_rule("each letter is in exactly one place", keeps_one_place(before, after))
    if not tx.skips_proof {
      proved require loses_no_letter(before, after)
      proved require if before.ends_letters_once() { after.ends_letters_once() }
      proved require if before.promises_objects_once() { after.promises_objects_once() }
      proved require shares_no_new_name(before, after)
    }
  }
}

fn keeps_players(before: State, after: State) -> Bool {
  after.players.all_old_rows(before.players, _ => false)
}

fn keeps_endings(before: State, after: State) -> Bool {
  after.wall.all_old_rows(before.wall, _ => false)
    and after.paradoxes.all_old_rows(before.paradoxes, _ => false)
}

fn keeps_traveling(before: State, after: State) -> Bool {
  after.traveling.all_changes(before.traveling, (_, old_row, new_row) => {
    (some(earlier), some(later)) = (old_row, new_row) else return true
    later.adds_replies_to(earlier)
  })
}

// The wall is sorted by serials, so they have to rise.
fn counts_replies(before: State, after: State) -> Bool {
  after.last_serial >= before.last_serial
    and after.traveling.all_changes(before.traveling, (_, old_row, new_row) => {
      later = new_row else return true
      kept = old_row?.replies.size else 0
      every i in kept..later.replies.size {
        before.last_serial < later.replies[i].serial <= after.last_serial
      }
    })
}

fn keeps_written(before: State, after: State, now: Moment) -> Bool {
  after.wall.all_changes(before.wall, (_, _, new_row) => {
    exchange = new_row else return true
    exchange.numbers.all(number => {
      missing = before.traveling.get(number) else return false
      now < missing.due
        and missing.replies.all(
          reply => reply.author != exchange.letter.author and exchange.replies.has(reply)
        )
    })
  })
}

fn keeps_lapsed(before: State, after: State, now: Moment) -> Bool {
  after.paradoxes.all_changes(before.paradoxes, (_, _, new_row) => {
    paradox = new_row else return true
    before.traveling.get(paradox.number) == paradox.missing and now >= paradox.missing.due
  })
}

fn keeps_one_place(before: State, after: State) -> Bool {
  after.traveling.all_changes(before.traveling, (number, _, _) => after.has_once([number]))
    and after.wall.all_new_values(before.wall, it => it.numbers, it => after.has_once(it))
    and after.paradoxes.all_new_values(
      before.paradoxes,
      it => it.number,
      it => after.has_once([it]),
    )
}

// Each of these letters is traveling, on the wall or a paradox, and only one of those.
fn State.has_once(self, numbers: [Int]) -> Bool {
  numbers.all(number => {
    endings = @wall.count_by(it => it.number, number) + @paradoxes.count_by(it => it.number, number)
    endings == if @traveling.has(number) { 0 } else { 1 }
  })
}

// ## Rules that are only proved, and never run

spec fn State.is_written_at(self, position: Int, number: Int) -> Bool {
  @wall.row(position) is some(exchange) and exchange.numbers.has(number)
}

spec fn State.is_paradox_at(self, position: Int, number: Int) -> Bool {
  @paradoxes.row(position)?.number == number
}

// A letter only stops traveling to go on the wall or to become a paradox.
spec fn loses_no_letter(before: State, after: State) -> Bool {
  every number: Int {
    if before.traveling.row(number) is not none and after.traveling.row(number) is none {
      any position: Int {
        after.is_written_at(position, number) or after.is_paradox_at(position, number)
      }
    }
  }
}

// A letter that has ended isn't traveling and has no second ending, and its number isn't used
// again.
spec fn State.ends_letters_once(self) -> Bool {
  (every number: Int {
    if @traveling.row(number) is not none { number <= @last_number }
  })
    and (every position: Int, number: Int {
      if @is_written_at(position, number) or @is_paradox_at(position, number) {
        number <= @last_number and @traveling.row(number) is none
      }
    })
    and every first: Int, second: Int, number: Int {
      not (@is_written_at(first, number) and @is_paradox_at(second, number))
        and (first == second
          or not (@is_written_at(first, number) and @is_written_at(second, number)))
        and (first == second
          or not (@is_paradox_at(first, number) and @is_paradox_at(second, number)))
    }
}

pub proof fn new_state_ends_letters_once() { claim State {}.ends_letters_once() }

// This is the brief's rule: no object is promised to two letters that travel at the same time. It
// follows from `shares_no_new_name`, but it's required too since it has no exception, and so would
// catch a slip in that one's.
spec fn State.promises_objects_once(self) -> Bool {
  every first: Int, second: Int, name: List<Text> {
    if @promises(first, name) and @promises(second, name) { first == second }
  }
}

pub proof fn new_state_promises_objects_once() { claim State {}.promises_objects_once() }

// An upgrade can leave two letters with objects of one name, and the brief's rule then says nothing
// of the state. This one still does: two letters only have one name if both had it already.
spec fn shares_no_new_name(before: State, after: State) -> Bool {
  every first: Int, second: Int, name: List<Text> {
    if first != second and after.promises(first, name) and after.promises(second, name) {
      before.promises(first, name)
    }
  }
}
