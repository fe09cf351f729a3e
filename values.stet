// Keeps a value's characters. They leave this module only through `Value.expose`, or for a
// Searcher, which just tells where they stand. That's what lets rendering claim that it never reads
// a withheld value. So keep it small, and give a Value no way to be printed or encoded.
//
// Importers see every `pub` method of a Value. This file is at the package's top so that the rest
// can be `internal`.

import unicode
import ./src/search { Searcher }

// A kind of value. Its name is the noun in its stand-ins, as in "account 2", unless a policy gives
// another. Two categories with the same name are one category.
pub data Category { name: Text } where not name.is_blank()

pub fn Category.new(name: Str) -> Category {
  require not name.is_blank()

  Category { name }
}

// Some text, tagged with its category. Only outside text has `names`, which are boxed to keep
// other values small.
pub type Value {
  pub readonly category: Category,
  text: Text,
  pub readonly description: Text? = none,
  names: Box<List<Value>>? = none,
}

pub fn Category.tag(self, text: Str) -> Value {
  claim result.category == self and result.expose() == text and not result.is_outside_text()

  Value { category: self, text }
}

// Gives a value its own general wording, such as "a large amount", to use in place of a policy's
// phrase. Every audience that generalizes the category sees it, so don't cut it from the value.
pub fn Value.described_as(take self, description: Str) -> Value {
  claim result.is_same_as(self) and result.description == description
  claim result.is_outside_text() == @is_outside_text() and result.named() == @named()

  Value { ..self, description }
}

// Marks a value as text that someone else wrote. Where it's shown, each of the document's values
// that the audience doesn't show is replaced in it. `naming` adds values that the document doesn't
// print to those.
pub fn Value.as_outside_text(take self, naming: [Value] = []) -> Value {
  claim result.is_same_as(self) and result.description == @description
  claim result.is_outside_text()
    and result.named() == with_new([], @named() + naming.flat_map(with_names))

  // Only the first of a value's copies could be found. Keeping the rest, or keeping the names
  // nested, would double the size of each reply in a thread that names the earlier ones.
  var names = Set<Value>()
  names.reserve(@named().size + naming.size)
  add_new(edit names, @named())
  for at, value in naming {
    invariant names.keys() == with_new(with_new([], @named()), naming[..at].flat_map(with_names))

    proof with_more(with_new([], @named()), naming[..at].flat_map(with_names), with_names(value))
    proof with_more(names.keys(), [value.unmarked()], value.named())
    names.put(value.unmarked())
    add_new(edit names, value.named())
  }

  proof with_more([], @named(), naming.flat_map(with_names))
  Value { ..self, names: Box.of(names.into_list()) }
}

// This is `Set.extend`, with a claim about the order.
fn add_new(edit names: Set<Value>, more: [Value]) {
  claim names.keys() == with_new((old names).keys(), more)

  for value in more { names.add(value) }
}

// Returns an equal value that isn't outside text, and so names no others.
internal fn Value.unmarked(self) -> Value {
  claim result.is_same_as(self) and result.description == @description

  Value { category: @category, text: @text, description: @description }
}

internal fn Value.is_outside_text(self) -> Bool { @names is not none }

// Returns the values that were named with outside text, and those that they named in turn. Each is
// there once, unmarked.
internal fn Value.named(self) -> [Value] {
  if @names is some(names) { names.value } else { [] }
}

internal fn Value.is_blank(self) -> Bool { @text.is_blank() }

pub fn searcher_for(all: [Value]) -> Searcher {
  claim result.needles() == texts_of(all)

  Searcher.new(all.map(value => trimmed(value.text)))
}

// A value is sought without the blank characters at its ends. They're those of `Str.is_blank`.
pub fn trimmed(text: Str) -> Str {
  unicode.trim_where(
    text,
    c => c.is_space() or c is '\u{200b}'..='\u{200d}' | '\u{2060}' | '\u{feff}',
  )
}

// Adds some values to a list, unmarked, along with all that they name.
pub fn gather(more: [Value], edit all: List<Value>) {
  claim all == old all + more.flat_map(with_names)

  for value in more {
    all.push(value.unmarked())
    all.extend(value.named())
  }
}

pub spec fn all_unmarked(all: [Value]) -> [Value] { all.map(value => value.unmarked()) }

pub spec fn texts_of(all: [Value]) -> List<[u8]> { all.map(value => trimmed(value.expose()).bytes) }

pub spec fn with_names(value: Value) -> [Value] { [value.unmarked()] + value.named() }

// Adds each value that isn't there yet, in order.
spec fn with_new(known: [Value], more: [Value]) -> [Value] {
  claim every value: Value { result.has(value) == (known.has(value) or more.has(value)) }

  last = more.last() else return known
  earlier = with_new(known, more[..more.size - 1])
  if earlier.has(last) { earlier } else { earlier + [last] }
}

proof fn with_more(known: [Value], first: [Value], second: [Value]) {
  claim with_new(known, first + second) == with_new(with_new(known, first), second)

  if second.size > 0 { with_more(known, first, second[..second.size - 1]) }
}

// Returns the characters that were tagged, whoever may see them.
pub fn Value.expose(self) -> Str { @text }

pub spec fn Value.is_same_as(self, other: Value) -> Bool {
  @category == other.category and @text == other.text
}

// What an audience calls a category in its stand-ins.
pub type Noun = Text where not it.is_blank()

// What a masked value is called, such as "account 2". It has a `noun` if the policy gave one.
pub data StandIn { category: Category, number: Int, noun: Noun? = none }

pub StandIn is Shown {
  fn text(self) -> Text { "{printed_noun(@category, @noun)} {@number}" }
}

fn printed_noun(category: Category, noun: Noun?) -> Str {
  if noun is some(given) { given } else { category.name }
}

// The stand-ins that one version of a document has given out. Each noun counts from 1 in order of
// appearance, so a number says nothing about the characters behind it. Categories that print the
// same noun share its count, or two of their values would read alike.
pub type StandIns { numbers: Map<Identity, Int>, counts: Map<Text, Int> }
  claim every identity, number in @numbers {
    1 <= number <= (@counts.get(identity.counted_as()) else 0)
  }
  claim every _, count in @counts { count >= 0 }
  claim every a, a_number in @numbers {
    every b, b_number in @numbers {
      if a.counted_as() == b.counted_as() and a_number == b_number { a == b }
    }
  }

type Identity { category: Category, text: Text, noun: Noun? }

fn Identity.counted_as(self) -> Str { printed_noun(@category, @noun) }

pub fn StandIns.new() -> StandIns { StandIns { numbers: Map(), counts: Map() } }

// Returns the value's stand-in, which is a new one if the value hasn't been seen with this noun.
pub fn StandIns.assign(edit self, value: Value, noun: Noun? = none) -> StandIn {
  claim @has_given(value, result) and result.noun == noun
  claim every other: Value {
    every stand_in: StandIn {
      if (old self).has_given(other, stand_in) { @has_given(other, stand_in) }
    }
  }

  // A new value gets its noun's next number, and nothing else changes.
  spec earlier = (old self).number_of(value, noun)
  spec counted = printed_noun(value.category, noun)
  claim result.number == (earlier else (old self).count_of(counted) + 1)
  claim every other: Value {
    every other_noun: Noun? {
      (other.is_same_as(value) and other_noun == noun)
        or @number_of(other, other_noun) == (old self).number_of(other, other_noun)
    }
  }

  claim every word: Text {
    @count_of(word)
      == (old self).count_of(word) + if earlier is none and word == counted { 1 } else { 0 }
  }

  category = value.category
  identity = Identity { category, text: value.text, noun }
  if @numbers.get(identity) is some(known) { return StandIn { category, number: known, noun } }

  number = (@counts.get(identity.counted_as()) else 0) + 1
  @counts[identity.counted_as()] = number
  @numbers[identity] = number
  StandIn { category, number, noun }
}

pub spec fn StandIns.has_given(self, value: Value, stand_in: StandIn) -> Bool {
  stand_in.category == value.category and @number_of(value, stand_in.noun) == stand_in.number
}

pub spec fn StandIns.number_of(self, value: Value, noun: Noun?) -> Int? {
  @numbers.get(Identity { category: value.category, text: value.text, noun })
}

pub spec fn StandIns.count_of(self, noun: Str) -> Int { @counts.get(noun) else 0 }
