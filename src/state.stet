// All that the post office saves.
part state/changes, state/objects

import server/rules
import server/saved_state
import server/store
import ./desks { Desks, Draft, Label, Revision }
import ./exchanges { Exchange, Letter, Numbered, is_in_posted_order }
import ./letters { Missing, Post, Reply }
import ./limits { max_news_items, max_replies_per_letter, max_traveling_per_player }
import ./names { Name }
import ./news { News }
import ./old_data/old_objects
import ./refusal { Refusal }
import ./requirements { Phrase, Requirement, is_consistent }

data Player { password_hash: Text }

data TravelingIndexes {
  object: store.Index<Text>,  // It isn't unique, since saved objects may have come to read alike.
  due: store.Due,
  first_replier: store.Index<Text>,
}

TravelingIndexes is store.Indexes<Int, Missing> {
  fn add_keys(edit self, _number: Int, missing: Missing) {
    claim every object in missing.objects() { @object.has(object_key(object.words)) }
    claim every key: Text {
      if @object.has(key) {
        (old @object).has(key)
          or any object in missing.objects() { object_key(object.words) == key }
      }
    }

    @due.add(missing.due)
    if missing.replies.first() is some(reply) { @first_replier.add(reply.author) }
    objects = missing.objects()
    for done, object in objects {
      invariant every index in 0..done { @object.has(object_key(objects[index].words)) }

      @object.add(object_key(object.words))
    }
  }
}

// A name can be longer than the store allows a key to be.
fn object_key(name: [Text]) -> Text { rules.bounded_key(name.join(" ")) }

data WallIndexes { number: store.Index<Int> }

WallIndexes is store.Indexes<Int, Exchange> {
  fn add_keys(edit self, _position: Int, exchange: Exchange) {
    for number in exchange.numbers { @number.add_unique(number) }
  }
}

data ParadoxIndexes { number: store.Index<Int> }

ParadoxIndexes is store.Indexes<Int, Numbered> {
  fn add_keys(edit self, _position: Int, paradox: Numbered) { @number.add_unique(paradox.number) }
}

pub type State {
  players: store.Table<Text, Player> = store.Table(),
  // Letters are numbered from 1, in the order of their first replies.
  last_number: Int = 0,
  last_serial: Int = 0,  // that of the newest reply
  pub readonly traveling: store.Table<Int, Missing, store.InMemory, TravelingIndexes> =
    store.Table(),
  // The keys count from 1, in the order that the letters were written.
  pub readonly wall: store.Table<Int, Exchange, store.InMemory, WallIndexes> = store.Table(),
  // The keys count from 1, in the order that the letters became paradoxes.
  pub readonly paradoxes: store.Table<Int, Numbered, store.InMemory, ParadoxIndexes> =
    store.Table(),
  // When each player last replied to each letter, by name and number.
  replied: store.Table<(Text, Int), Moment> = store.Table(),
  news: store.Table<Int, News> = store.Table(),
  pub readonly latest_news: Int = 0,  // the key of the newest item
  pub readonly desks: Desks = Desks(),
}

pub State is store.Tables

pub const database = saved_state.Database<State>.new()

pub fn State.new() -> State { State {} }

// ## Players

pub fn State.password_hash(self, name: Str) -> Text? { @players.get(name)?.password_hash }

pub fn State.add_player(edit self, name: Name, password_hash: Str) {
  claim succeeds == ((old self).players.row(name) is none)

  if @players.has(name) { fail Refusal.name_taken }
  @players.insert(name, Player { password_hash })
}

// ## Replies

pub fn State.traveling_letter(self, number: Int) -> Missing {
  if @traveling.get(number) is some(missing) { return missing }
  if @exchange_of(number) is not none { fail Refusal.already_written(number) }
  if @paradox_of(number) is not none { fail Refusal.too_late(number) }
  fail Refusal.no_such_letter(number)
}

pub fn State.soonest_due(self, count: Int) -> List<Int> {
  @traveling.all_by(it => it.due.index).limit(count).keys()
}

// The newest letters that the player has replied to.
pub fn State.answered_by(self, player: Name, count: Int) -> List<Int> {
  @replied.all().under(player).reversed().limit(count).keys().map(key => key.1)
}

// Together with the reply, the letter would have no contradiction and no other letter's object.
spec fn State.allows(self, number: Int, earlier: [Requirement], reply: Reply) -> Bool {
  is_consistent(earlier + reply.requirements)
    and every requirement in earlier + reply.requirements {
      if requirement is :object(object) { @may_promise(object, number) }
    }
}

// Sets a new letter traveling, and returns its number.
pub fn State.post_first_reply(edit self, reply: Reply, journey: Duration) -> Int {
  claim succeeds
    == (reply.post.posted < reply.post.posted + journey
      and (old self).traveling.rows_with(it => it.first_replier, reply.post.author).size()
        < max_traveling_per_player
      and (old self).allows(old @last_number + 1, [], reply))
  claim if fails { identical(self, old self) }
  claim if succeeds {
    @traveling.row(result) is some(missing)
      and missing.due == reply.post.posted + journey
      and missing.replies == [Post { ..reply.post, serial: @last_serial }]
      and missing.requirements == reply.requirements
      and @last_serial == old @last_serial + 1
  }

  started = @traveling.count_by(it => it.first_replier, reply.post.author)
  if started >= max_traveling_per_player { fail Refusal.too_many_traveling }

  var missing = Missing(reply.post.posted + journey)
  missing.add_reply(reply.with_serial(@last_serial + 1))
  number = @last_number + 1
  @check_promises(number, missing)
  @traveling.insert(number, missing)
  @last_number = number
  @last_serial += 1
  @replied.put((reply.post.author, number), reply.post.posted)
  @announce(:first_reply(reply.post.author, number))
  number
}

pub fn State.post_further_reply(edit self, number: Int, reply: Reply) {
  claim succeeds
    == ((old self).traveling.row(number) is some(earlier)
      and reply.post.posted < earlier.due
      and earlier.replies.size < max_replies_per_letter
      and (old self).allows(number, earlier.requirements, reply))
  claim if fails { identical(self, old self) }
  claim if succeeds {
    (old self).traveling.row(number) is some(earlier)
      and @traveling.row(number) is some(later)
      and later.due == earlier.due
      and later.replies == earlier.replies + [Post { ..reply.post, serial: @last_serial }]
      and later.requirements == earlier.requirements + reply.requirements
      and @last_serial == old @last_serial + 1
  }

  var missing = @traveling_letter(number)
  missing.add_reply(reply.with_serial(@last_serial + 1))
  @check_promises(number, missing)
  @traveling.put(number, missing)
  @last_serial += 1
  @replied.put((reply.post.author, number), reply.post.posted)
  @announce(:further_reply(reply.post.author, number))
}

// ## Letters

pub fn State.exchange_of(self, number: Int) -> Exchange? { @wall.find(it => it.number, number)?.1 }

pub fn State.traveling_letters(self, numbers: [Int]) -> List<Numbered> {
  claim succeeds == every number in numbers { @traveling.row(number) is not none }
  claim if succeeds {
    result.size == numbers.size and every i in 0..numbers.size {
      result[i].number == numbers[i] and @traveling.row(numbers[i]) == result[i].missing
    }
  }

  var found = List<Numbered>()
  for number in numbers {
    found.push(Numbered { number, missing: @traveling_letter(number) })
  }

  found
}

// The missing letters, if the player may write them all.
pub fn State.open_to(self, author: Name, numbers: [Int], now: Moment) -> List<Numbered> {
  awaited = @traveling_letters(numbers)
  for one in awaited { exchanges.check_may_write(author, now, one) }
  awaited
}

fn State.stop_traveling(edit self, numbers: [Int]) {
  claim identical(self, State { ..old self, traveling: @traveling })
  claim every number: Int {
    @traveling.row(number)
      == if numbers.has(number) { none } else { (old self).traveling.row(number) }
  }

  for number in numbers { @traveling.remove(number) }
}

spec fn State.replies_to(self, number: Int) -> List<Post> {
  @traveling.row(number)?.replies else []
}

// What the letter would become on the wall. The desk asks this too, so it can't disagree.
fn State.exchange_for(self, numbers: [Int], letter: Letter) -> Exchange {
  awaited = @traveling_letters(numbers)
  proof flat_map_same(awaited, one => one.missing.replies, numbers, number => @replies_to(number))
  exchange = exchanges.complete(letter, awaited)
  for object in letter.contents.objects { @check_object_is_free(object, numbers) }
  exchange
}

// Takes the letter as each of these missing ones, or as none of them.
pub fn State.post_letter(edit self, numbers: [Int], letter: Letter) -> Exchange {
  require not numbers.is_empty()

  // A number that came twice would put its replies on the wall twice.
  require every i in 0..numbers.size { not numbers[..i].has(numbers[i]) }
  claim if succeeds {
    every number in numbers {
      (old self).traveling.row(number) is some(missing)
        and letter.fits(missing)
        and @traveling.row(number) is none
    }
  }

  claim if succeeds {
    @wall.row((old self).wall.size() + 1) == result
      and result.letter == letter.post
      and result.numbers == numbers
      and is_permutation(result.replies, numbers.flat_map(number => (old self).replies_to(number)))
      and is_in_posted_order(result.replies)
  }

  // No reply is left behind. The store's rule about the wall needs it in this form.
  claim if succeeds {
    every number in numbers {
      every reply in (old self).replies_to(number) { result.replies.has(reply) }
    }
  }

  // It's refused for no other reason.
  claim succeeds
    == ((every number in numbers {
      (old self).traveling.row(number) is some(missing) and letter.fits(missing)
    }) and every object in letter.contents.objects { (old self).is_free(object, numbers) })

  claim if fails { identical(self, old self) }

  // It doesn't carry off an object that another letter needs, unless it had one of that name too.
  claim if succeeds {
    every object in letter.contents.objects {
      (every other: Int { not @promises(other, object.words) })
        or (not (old self).promises_objects_once()
          and any own in numbers { (old self).promises(own, object.words) })
    }
  }

  exchange = @exchange_for(numbers, letter)
  @stop_traveling(numbers)
  @wall.insert(@wall.size() + 1, exchange)
  @announce(:written(letter.post.author, numbers))
  exchange
}

// ## Drafts

// The draft can be read as a letter, fits each that it's for, and has no other letter's object.
spec fn State.would_accept(self, draft: Draft, author: Name, now: Moment) -> Bool {
  letter = draft.as_letter(author, now) catch _ { return false }
  (every number in draft.numbers {
    @traveling.row(number) is some(missing) and letter.fits(missing)
  }) and every object in letter.contents.objects { @is_free(object, draft.numbers) }
}

// Why the draft would be refused if it were sent now.
pub fn State.objection_to(self, draft: Draft, author: Name, now: Moment) -> Refusal? {
  claim (result is none) == @would_accept(draft, author, now)

  _ = @exchange_for(draft.numbers, draft.as_letter(author, now)) catch refusal { return refusal }
  none
}

pub fn State.keep_draft(edit self, author: Name, take draft: Draft) -> Label {
  claim identical(self, State { ..old self, desks: @desks })

  @desks.keep(author, draft)
}

pub fn State.revise_draft(edit self, author: Name, label: Label, revision: Revision, now: Moment) {
  claim identical(self, State { ..old self, desks: @desks })

  if revision is :address(numbers) { _ = @open_to(author, numbers, now) }
  @desks.revise(author, label, revision)
}

pub fn State.burn_draft(edit self, author: Name, label: Label) {
  claim identical(self, State { ..old self, desks: @desks })

  @desks.remove(author, label)
}

pub fn State.send_draft(edit self, author: Name, label: Label, now: Moment) -> Exchange {
  claim succeeds
    == ((old @desks).at(author, label) is some(draft)
      and (old self).would_accept(draft, author, now))

  // The draft is on the wall as it stood and off the desk, or else nothing has changed.
  claim if succeeds {
    (old @desks).at(author, label) is some(draft)
      and @wall.row((old self).wall.size() + 1) == result
      and result.letter == Post { author, text: draft.text, posted: now }
      and result.numbers == draft.numbers
      and @desks.at(author, label) is none
      and @desks.only_differs_at(old @desks, author, label)
  }

  claim if fails { identical(self, old self) }

  draft = @desks.draft(author, label)

  // allow(slow-guard): a letter stands for ten missing ones at most.
  exchange = @post_letter(draft.numbers, draft.as_letter(author, now))
  @desks.remove(author, label)
  exchange
}

pub type Outcome = posted(Exchange) | kept(Label, Refusal)

// A refused letter becomes a draft. If it can't, this fails with the letter's own refusal.
pub fn State.post_or_keep(edit self, numbers: [Int], post: Post) -> Outcome {
  claim before State.post_letter(_, asked, written) { asked == numbers and written.post == post }
  claim if succeeds and result is :posted(_) {
    State.post_letter returned _ and identical(@desks, old @desks)
  }

  claim if succeeds and result is :kept(label, _) {
    identical(self, State { ..old self, desks: @desks })
      and (old @desks).at(post.author, label) is none
      and @desks.at(post.author, label) is some(draft)
      and draft.numbers == numbers
      and draft.text == post.text.trim()
      and @desks.only_differs_at(old @desks, post.author, label)
  }

  claim if fails { identical(self, old self) }

  // allow(slow-guard): a letter stands for ten missing ones at most.
  exchange = @post_letter(numbers, Letter(post)) catch refusal {
    label = @keep_draft(post.author, Draft(numbers, post.text)) catch _ { fail refusal }
    return :kept(label, refusal)
  }

  :posted(exchange)
}

// ## Paradoxes

pub fn State.paradox_of(self, number: Int) -> Numbered? {
  @paradoxes.find(it => it.number, number)?.1
}

pub fn State.postmarks(self) -> store.Times<Int> { @traveling.times(it => it.due) }

// Makes a paradox of the letter if it's still traveling and its postmark has fallen due.
pub fn State.lapse(edit self, number: Int, now: Moment) {
  claim if (old self).traveling.row(number) is some(missing) and now >= missing.due {
    @traveling.row(number) is none
      and @paradoxes.row((old self).paradoxes.size() + 1) == Numbered { number, missing }
  } else {
    identical(self, old self)
  }

  missing = @traveling.get(number) else return
  if not missing.is_overdue(now) { return }
  @traveling.remove(number)
  @paradoxes.insert(@paradoxes.size() + 1, Numbered { number, missing })
  @announce(:paradox(number))
}

// ## News

fn State.announce(edit self, take item: News) {
  @latest_news += 1
  @news.insert(@latest_news, item)
  @news.remove(@latest_news - max_news_items)
}

pub fn State.news_after(self, heard: Int) -> List<News> { @news.all().after(heard).values() }
