// What changes the post: the commands, each of which is one change to the state and returns its
// answer, and the passing of time.
import server/jobs
import server/rate
import server/rules
import server/saved_state
import ./desks { Draft, Label, Revision }
import ./exchanges { Letter }
import ./letters { Post, Reply }
import ./limits { max_address_posts_per_hour, max_posts_per_hour }
import ./names { Name }
import ./pages
import ./refusal { Refusal }
import ./sheets { Sheet }
import ./state { State, database }

const pace = rate.Rate { name: "posts", n: max_posts_per_hour, per: 1h }
const address_pace = rate.Rate { name: "address posts", n: max_address_posts_per_hour, per: 1h }

// `source` stands for the network address that asks. The player's own quota comes first, so that
// one player can't use up the allowance of everyone who shares their address.
fn keep_pace(author: Name, source: u64) {
  if not rate.spend(pace, author, 1) { fail Refusal.too_fast }
  if not rate.spend(address_pace, "{source}", 1) { fail Refusal.address_too_fast }
}

pub fn first_reply(author: Name, journey: Duration, text: Str, source: u64) -> Text {
  claim if succeeds { State.post_first_reply returned _ }

  keep_pace(author, source)
  database.change(rules.no_caller(), (state, tx) => {
    claim before State.post_first_reply(_, reply, asked) {
      asked == journey and reply.post == Post { author, text, posted: old tx.now }
    }

    number = state.post_first_reply(Reply(Post { author, text, posted: tx.now }), journey)
    "Your reply has arrived first.\n{pages.letter(state, number, tx.now)}"
  })
}

pub fn further_reply(author: Name, number: Int, text: Str, source: u64) -> Text {
  claim if succeeds { State.post_further_reply returned _ }

  keep_pace(author, source)
  database.change(rules.no_caller(), (state, tx) => {
    claim before State.post_further_reply(_, asked, reply) {
      asked == number and reply.post == Post { author, text, posted: old tx.now }
    }

    state.post_further_reply(number, Reply(Post { author, text, posted: tx.now }))
    "Your reply joins the others.\n{pages.letter(state, number, tx.now)}"
  })
}

pub fn letter(author: Name, numbers: [Int], text: Str, source: u64) -> Text {
  claim if succeeds { State.post_letter returned _ }

  keep_pace(author, source)
  exchange = database.change(rules.no_caller(), (state, tx) => {
    claim before State.post_letter(_, asked, written) {
      asked == numbers and written.post == Post { author, text, posted: old tx.now }
    }

    // allow(slow-guard): a letter stands for ten missing ones at most.
    state.post_letter(numbers, Letter(Post { author, text, posted: tx.now }))
  })

  pages.accepted(exchange)
}

// A letter of several lines is judged and kept in one change, so it counts as one post.
pub fn letter_or_draft(author: Name, numbers: [Int], text: Str, source: u64) -> Text {
  claim if succeeds { State.post_or_keep returned _ }

  keep_pace(author, source)
  outcome = database.change(rules.no_caller(), (state, tx) => {
    claim before State.post_or_keep(_, asked, post) {
      asked == numbers and post == Post { author, text, posted: old tx.now }
    }

    state.post_or_keep(numbers, Post { author, text, posted: tx.now })
  })

  match outcome {
    :posted(exchange) => pages.accepted(exchange)
    :kept(label, refusal) => "{pages.refused(refusal)}\n{pages.on_desk(label)}"
  }
}

pub fn keep(author: Name, sheet: Sheet, source: u64) -> Text {
  claim if succeeds { State.keep_draft(author: author) returned _ }

  keep_pace(author, source)
  draft = Draft(sheet.numbers, sheet.finish())
  pages.on_desk(database.change(rules.no_caller(), (state, _) => state.keep_draft(author, draft)))
}

pub fn revise(author: Name, label: Label, revision: Revision, source: u64) -> Text {
  keep_pace(author, source)
  database.change(rules.no_caller(), (state, tx) => {
    state.revise_draft(author, label, revision, tx.now)
    pages.draft(state, author, label, tx.now)
  })
}

pub fn send(author: Name, label: Label, source: u64) -> Text {
  claim if succeeds { State.send_draft returned _ }

  keep_pace(author, source)
  exchange = database.change(rules.no_caller(), (state, tx) => {
    claim before State.send_draft(_, owner, asked, now) {
      owner == author and asked == label and now == old tx.now
    }

    state.send_draft(author, label, tx.now)
  })

  pages.accepted(exchange)
}

pub fn burn(author: Name, label: Label, source: u64) -> Text {
  keep_pace(author, source)
  database.change(rules.no_caller(), (state, _) => state.burn_draft(author, label))
  "Draft {label} is burned."
}

// Runs until the server stops. A letter that's overdue is refused even before this gets to it.
pub fn declare_paradoxes() { jobs.when_due(database, state => state.postmarks(), lapse) }

fn lapse(edit state: State, edit tx: saved_state.Tx, number: Int) {
  tx.allow_when_full()  // It only moves a letter, and the letter's objects have to be freed.
  state.lapse(number, tx.now)
}
