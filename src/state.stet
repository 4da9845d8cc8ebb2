// All that the post office saves. This file has the tables, and its parts have the rules and the
// posts that change them.
part state/changes, state/objects, state/replies, state/endings, state/drafts

import server/rules
import server/saved_state
import server/store
import ./desks { Desks, Draft, Label, Revision }
import ./exchanges { Exchange, Letter, Numbered, is_in_posted_order }
import ./letters { Missing, Post, Reply }
import ./limits { max_news_items, max_replies_per_letter, max_traveling_per_player }
import ./names { Name }
import ./news { News }
import ./old_data/old_objects
import ./refusal { Refusal }
import ./requirements { Phrase, Requirement, is_consistent }

data Player { password_hash: Text }

data TravelingIndexes {
  object: store.Index<Text>,  // It isn't unique, since saved objects may have come to read alike.
  due: store.Due,
  first_replier: store.Index<Text>,
}

TravelingIndexes is store.Indexes<Int, Missing> {
  fn add_keys(edit self, _number: Int, missing: Missing) {
    claim every object in missing.objects() { @object.has(object_key(object.words)) }
    claim every key: Text {
      if @object.has(key) {
        (old @object).has(key)
          or any object in missing.objects() { object_key(object.words) == key }
      }
    }

    @due.add(missing.due)
    if missing.replies.first() is some(reply) { @first_replier.add(reply.author) }
    objects = missing.objects()
    for done, object in objects {
      invariant every index in 0..done { @object.has(object_key(objects[index].words)) }

      @object.add(object_key(object.words))
    }
  }
}

// A name can be longer than the store allows a key to be.
fn object_key(name: [Text]) -> Text { rules.bounded_key(name.join(" ")) }

data WallIndexes { number: store.Index<Int> }

WallIndexes is store.Indexes<Int, Exchange> {
  fn add_keys(edit self, _position: Int, exchange: Exchange) {
    for number in exchange.numbers { @number.add_unique(number) }
  }
}

data ParadoxIndexes { number: store.Index<Int> }

ParadoxIndexes is store.Indexes<Int, Numbered> {
  fn add_keys(edit self, _position: Int, paradox: Numbered) { @number.add_unique(paradox.number) }
}

pub type State {
  players: store.Table<Text, Player> = store.Table(),
  // Letters are numbered from 1, in the order of their first replies.
  last_number: Int = 0,
  last_serial: Int = 0,  // that of the newest reply
  pub readonly traveling: store.Table<Int, Missing, store.InMemory, TravelingIndexes> =
    store.Table(),
  // The keys count from 1, in the order that the letters were written.
  pub readonly wall: store.Table<Int, Exchange, store.InMemory, WallIndexes> = store.Table(),
  // The keys count from 1, in the order that the letters became paradoxes.
  pub readonly paradoxes: store.Table<Int, Numbered, store.InMemory, ParadoxIndexes> =
    store.Table(),
  // When each player last replied to each letter, by name and number.
  replied: store.Table<(Text, Int), Moment> = store.Table(),
  news: store.Table<Int, News> = store.Table(),
  pub readonly latest_news: Int = 0,  // the key of the newest item
  pub readonly desks: Desks = Desks(),
}

pub State is store.Tables

pub const database = saved_state.Database<State>.new()

pub fn State.new() -> State { State {} }

// ## Finding letters

pub fn State.traveling_letter(self, number: Int) -> Missing {
  if @traveling.get(number) is some(missing) { return missing }
  if @exchange_of(number) is not none { fail Refusal.already_written(number) }
  if @paradox_of(number) is not none { fail Refusal.too_late(number) }
  fail Refusal.no_such_letter(number)
}

pub fn State.traveling_letters(self, numbers: [Int]) -> List<Numbered> {
  claim succeeds == every number in numbers { @traveling.row(number) is not none }
  claim if succeeds {
    result.size == numbers.size and every i in 0..numbers.size {
      result[i].number == numbers[i] and @traveling.row(numbers[i]) == result[i].missing
    }
  }

  var found = List<Numbered>()
  for number in numbers {
    found.push(Numbered { number, missing: @traveling_letter(number) })
  }

  found
}

pub fn State.soonest_due(self, count: Int) -> List<Int> {
  @traveling.all_by(it => it.due.index).limit(count).keys()
}

// The newest letters that the player has replied to.
pub fn State.answered_by(self, player: Name, count: Int) -> List<Int> {
  @replied.all().under(player).reversed().limit(count).keys().map(key => key.1)
}

pub fn State.exchange_of(self, number: Int) -> Exchange? { @wall.find(it => it.number, number)?.1 }

pub fn State.paradox_of(self, number: Int) -> Numbered? {
  @paradoxes.find(it => it.number, number)?.1
}

pub fn State.postmarks(self) -> store.Times<Int> { @traveling.times(it => it.due) }

// ## Players

pub fn State.password_hash(self, name: Str) -> Text? { @players.get(name)?.password_hash }

pub fn State.add_player(edit self, name: Name, password_hash: Str) {
  claim succeeds == ((old self).players.row(name) is none)

  if @players.has(name) { fail Refusal.name_taken }
  @players.insert(name, Player { password_hash })
}

// ## News

fn State.announce(edit self, take item: News) {
  @latest_news += 1
  @news.insert(@latest_news, item)
  @news.remove(@latest_news - max_news_items)
}

pub fn State.news_after(self, heard: Int) -> List<News> { @news.all().after(heard).values() }
