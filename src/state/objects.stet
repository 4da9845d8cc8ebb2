// Which letter an object belongs to.
part of state

spec fn State.promises(self, number: Int, name: List<Text>) -> Bool {
  @traveling.row(number) is some(missing) and missing.is_promised(name)
}

// Two saved objects that have come to read alike stay two, and their spellings tell them apart.
// This one is for these letters if they have its name too, unless only the other spells it so.
spec fn State.is_own(self, object: Phrase, numbers: [Int], other: Int) -> Bool {
  opaque
  (any own in numbers { @promises(own, object.words) })
    and ((any own in numbers { @spells(own, object) }) or not @spells(other, object))
}

spec fn State.spells(self, number: Int, object: Phrase) -> Bool {
  @traveling.row(number) is some(missing) and old_objects.has_spelling(missing, object)
}

// No letter but these is promised an object whose name reads the same, unless this one is theirs.
spec fn State.is_free(self, wanted: Phrase, numbers: [Int]) -> Bool {
  every number: Int {
    if @traveling.row(number) is some(missing) and not numbers.has(number) {
      every requirement in missing.requirements {
        if requirement is :object(object) and object_key(object.words) == object_key(wanted.words) {
          @is_own(wanted, numbers, number)
        }
      }
    }
  }
}

// Refuses an object that's promised to any letter but these.
fn State.check_object_is_free(self, object: Phrase, numbers: [Int]) {
  claim succeeds == @is_free(object, numbers)
  claim if succeeds {
    every number: Int {
      if @promises(number, object.words) and not numbers.has(number) {
        any own in numbers { @promises(own, object.words) }
      }
    }
  }

  key = object_key(object.words)
  for number in @traveling.all_with_key(it => it.object, key).keys() {
    if numbers.has(number) { continue }
    other = @traveling.get(number) else panic("an indexed letter is traveling")
    if @is_theirs(object, numbers, other) { continue }
    listed = other.objects().first_where(it => object_key(it.words) == key)
      else panic("an indexed object is promised")
    fail Refusal.object_promised(listed.written, number)
  }
}

// Returns whether the object is these letters' own, though the other has one of that name.
fn State.is_theirs(self, object: Phrase, numbers: [Int], other: Missing) -> Bool {
  numbers.any(own => @traveling.get(own) is some(it) and it.has_object(object.words))
    and (numbers.any(
      own => @traveling.get(own) is some(it) and old_objects.has_spelling(it, object)
    ) or not old_objects.has_spelling(other, object))
}

// No other letter has the object, under this name or an older one.
spec fn State.may_promise(self, object: Phrase, number: Int) -> Bool {
  @is_free(object, [number]) and every older in old_objects.names_with_articles(object.words) {
    @is_free(Phrase { ..object, words: older }, [number])
  }
}

fn State.check_promises(self, number: Int, missing: Missing) {
  claim succeeds == every object in missing.objects() { @may_promise(object, number) }
  claim if succeeds {
    every other: Int, name: List<Text> {
      if missing.is_promised(name) and @promises(other, name) { @promises(number, name) }
    }
  }

  for object in missing.objects() {
    @check_object_is_free(object, [number])
    for older in old_objects.names_with_articles(object.words) {
      @check_object_is_free(Phrase { ..object, words: older }, [number])
    }
  }
}
