// Which letter an object belongs to. An object is promised to the traveling letter that was thanked
// for it, and no other letter can enclose it or be thanked for it.
part of state

// Refuses an object that's promised to any letter but these.
fn State.check_object_is_free(self, object: Phrase, numbers: [Int]) {
  claim succeeds == @is_free(object, numbers)
  claim if succeeds {
    every number: Int {
      if @promises(number, object.words) and not numbers.has(number) {
        any own in numbers { @promises(own, object.words) }
      }
    }
  }

  key = object_key(object.words)
  for number in @traveling.all_with_key(it => it.object, key).keys() {
    if numbers.has(number) { continue }
    other = @traveling.get(number) else panic("an indexed letter is traveling")
    if @is_own(object, numbers, other) { continue }
    listed = other.objects().first_where(it => object_key(it.words) == key)
      else panic("an indexed object is promised")
    fail Refusal.object_promised(listed.written, number)
  }
}

// Refuses a letter's replies if another letter has one of their objects.
fn State.check_promises(self, number: Int, missing: Missing) {
  claim succeeds == every object in missing.objects() { @may_promise(object, number) }
  claim if succeeds {
    every other: Int, name: List<Text> {
      if missing.has_object_spec(name) and @promises(other, name) { @promises(number, name) }
    }
  }

  for object in missing.objects() {
    @check_object_is_free(object, [number])

    // An older build's letter may have [£] under the name [a £].
    for older in old_objects.names_with_articles(object.words) {
      @check_object_is_free(Phrase { ..object, words: older }, [number])
    }
  }
}

// Only an upgrade leaves two letters with objects of one name, such as [İz] and [iz]. The object is
// then these letters' own if they have its name, unless only the other letter spells it so.
fn State.is_own(self, object: Phrase, numbers: [Int], other: Missing) -> Bool {
  has_name = numbers.any(own => @traveling.get(own) is some(it) and it.has_object(object.words))
  if not has_name { return false }
  numbers.any(own => @traveling.get(own) is some(it) and old_objects.has_spelling(it, object))
    or not old_objects.has_spelling(other, object)
}

// ## What the claims mean
// These are kept apart from the code above, so that one slip can't change both.

spec fn State.promises(self, number: Int, name: List<Text>) -> Bool {
  @traveling.row(number) is some(missing) and missing.has_object_spec(name)
}

// No letter but these has an object of this name, unless the wanted one is their own.
spec fn State.is_free(self, wanted: Phrase, numbers: [Int]) -> Bool {
  every number: Int {
    if @traveling.row(number) is some(missing) and not numbers.has(number) {
      every requirement in missing.requirements {
        if requirement is :object(object) and object_key(object.words) == object_key(wanted.words) {
          @is_own_spec(wanted, numbers, number)
        }
      }
    }
  }
}

// No other letter has the object, under this name or an older one.
spec fn State.may_promise(self, object: Phrase, number: Int) -> Bool {
  @is_free(object, [number]) and every older in old_objects.names_with_articles(object.words) {
    @is_free(Phrase { ..object, words: older }, [number])
  }
}

// This is what the claims mean by `is_own`.
spec fn State.is_own_spec(self, object: Phrase, numbers: [Int], other: Int) -> Bool {
  opaque
  (any own in numbers { @promises(own, object.words) })
    and ((any own in numbers { @spells(own, object) }) or not @spells(other, object))
}

spec fn State.spells(self, number: Int, object: Phrase) -> Bool {
  @traveling.row(number) is some(missing) and old_objects.has_spelling(missing, object)
}
