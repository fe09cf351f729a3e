// Defines the words that the claims use. None of this runs. It's written from the README's rules,
// and mustn't call the selection that it judges. The two share only `characters.is_filler`.

part of audiences

// What's left of a piece for an audience. Its content is its words, values and symbols.
spec fn left_of(piece: Piece, audience: Audience) -> Remains {
  claim if result.has_content { result.has_text }

  match piece {
    :wording(text) => Remains { has_text: true, has_content: says_something(text) }
    :value(value) if audience.treatment(value.category) is :omit => Remains { has_omission: true }
    :value(_) => Remains { has_text: true, has_content: true }
    :clause(inner) if inner.depends_on_omitted(audience) => Remains { has_omission: true }
    :clause(inner) => Remains {
      has_text: inner.pieces.any(part => left_of(part, audience).has_text),
      has_content: inner.pieces.any(part => left_of(part, audience).has_content),
      has_omission: inner.pieces.any(part => left_of(part, audience).has_omission),
    }
    :series(series) => {
      kept = series.items.count(item => stays_in_list(left_of(item, audience)))
      Remains {
        has_text: kept > 0,
        has_content: series.items.any(item => left_of(item, audience).has_content)
          or (kept > 1 and says_something(series.last_separator))
          or (kept > 2 and says_something(series.separator)),
        has_omission: series.items.any(item => left_of(item, audience).has_omission),
      }
    }
  }
}

// A list with no item left counts as an omitted value, but an inner clause that's lost doesn't.
spec fn Clause.depends_on_omitted(self, audience: Audience) -> Bool {
  @depends_on.any(value => audience.treatment(value.category) is :omit)
    or @pieces.any(
      piece => piece is :value(_) | :series(_) and not left_of(piece, audience).has_text
    )
}

// An item is also lost if omissions leave it only whitespace and punctuation.
spec fn stays_in_list(item: Remains) -> Bool {
  item.has_content or (item.has_text and not item.has_omission)
}

// Every text in a program is within the limit, which only a proof's can pass.
spec fn says_something(text: Str) -> Bool {
  text.size <= Size.max_items() and not text.chars.all(characters.is_filler)
}

// Omissions matter only where there's no content.
spec fn Remains.agrees_with(self, other: Remains) -> Bool {
  @has_text == other.has_text
    and @has_content == other.has_content
    and (@has_content or @has_omission == other.has_omission)
}

// Each of a piece's values in order, as a step that keeps it or removes it.
spec fn choices(piece: Piece, audience: Audience) -> [Step] {
  if not left_of(piece, audience).has_text { return all_removed(piece) }

  match piece {
    :wording(_) => []
    :value(value) => [:kept(value)]
    :clause(inner) => inner.pieces.flat_map(part => choices(part, audience))
    :series(series) => series.items.flat_map(item => if stays_in_list(left_of(item, audience)) {
      choices(item, audience)
    } else {
      all_removed(item)
    })
  }
}

spec fn item_choices(item: Piece, audience: Audience) -> [Step] {
  if stays_in_list(left_of(item, audience)) { choices(item, audience) } else { all_removed(item) }
}

spec fn all_removed(piece: Piece) -> [Step] {
  written_values(piece).map(value => Step.removed(value))
}

spec fn is_value(step: Step) -> Bool { step is :kept(_) | :removed(_) }

// No text has this byte, so it can stand for a value.
const value_mark: u8 = 0xff

// The wording that's left of a piece, without its whitespace, and with a mark for each value.
spec fn outline(piece: Piece, audience: Audience) -> [u8] {
  if not left_of(piece, audience).has_text { return [] }

  match piece {
    :wording(text) => without_spaces(text)
    :value(_) => [value_mark]
    :clause(inner) => inner.pieces.flat_map(part => outline(part, audience))
    :series(series) => series.outline(series.items.size, audience)
  }
}

// The same for the first `count` items of a list, each with the separator that follows it.
spec fn Series.outline(self, count: Int, audience: Audience) -> [u8] {
  if not 0 < count <= @items.size { return [] }

  earlier = @outline(count - 1, audience)
  item = @items[count - 1]
  if not stays_in_list(left_of(item, audience)) { return earlier }

  earlier
    + outline(item, audience)
    + match @items[count..].count(later => stays_in_list(left_of(later, audience))) {
      0 => []
      1 => without_spaces(@last_separator)
      else => without_spaces(@separator)
    }
}

spec fn outline_of(step: Step) -> [u8] {
  match step {
    :wording(text) | :verbatim(text) | :spacing(text) => without_spaces(text)
    :kept(_) => [value_mark]
    :removed(_) | :gap(_) | :edge(_) | :lost_item(_) | :shield => []
  }
}

spec fn without_spaces(text: [u8]) -> [u8] { text.filter(byte => not byte.is_space()) }

spec fn written_values(piece: Piece) -> [Value] {
  match piece {
    :wording(_) => []
    :value(value) => [value]
    :clause(inner) => inner.pieces.flat_map(written_values)
    :series(series) => series.items.flat_map(written_values)
  }
}

spec fn step_value(step: Step) -> [Value] {
  if step is :kept(value) | :removed(value) { [value] } else { [] }
}

spec fn is_invisible(step: Step) -> Bool {
  match step {
    :wording(text) | :spacing(text) => is_whitespace(text)
    :verbatim(_) | :kept(_) => false
    :removed(_) | :gap(_) | :edge(_) | :lost_item(_) | :shield => true
  }
}

spec fn is_whitespace(text: [u8]) -> Bool { text.all(byte => byte.is_space()) }

// A piece's wording, and the places of its values.
spec fn parts_in(piece: Piece) -> [Written] {
  match piece {
    :wording(text) => [:wording(text)]
    :clause(inner) => inner.pieces.flat_map(parts_in)
    :series(series) if not series.items.is_empty() => series.items.flat_map(parts_in)
    :value(_) | :series(_) => [:value]
  }
}

spec fn keeps_nothing_omitted(steps: [Step], audience: Audience) -> Bool {
  every step in steps {
    if step is :kept(value) { audience.treatment(value.category) is not :omit }
  }
}

spec fn all_values(document: [Message]) -> [Value] {
  document.flat_map(message => message.pieces.flat_map(written_values))
}

// The values that a piece only names or depends on.
spec fn unwritten_in(piece: Piece) -> [Value] {
  match piece {
    :wording(_) => []
    :value(value) => value.named()
    :clause(inner) =>
      inner.pieces.flat_map(unwritten_in) + inner.depends_on.flat_map(values.with_names)
    :series(series) => series.items.flat_map(unwritten_in)
  }
}

// Every value of a document, with the written ones first.
spec fn known_in(document: [Message]) -> [Value] {
  values.all_unmarked(all_values(document))
    + document.flat_map(message => message.pieces.flat_map(unwritten_in))
}

spec fn is_shown_outside_text(value: Value, audience: Audience) -> Bool {
  value.is_outside_text() and audience.treatment(value.category) is :show
}

// What a document's outside text is searched for. Of values with the same text, the first wins.
spec fn sought_in(document: [Message], audience: Audience) -> [Value] {
  opaque

  if not all_values(document).any(value => is_shown_outside_text(value, audience)) { return [] }
  by_precedence(known_in(document), audience)
}

spec fn by_precedence(all: [Value], audience: Audience) -> [Value] {
  all.filter(value => sought_as(value, audience) is some(:omit))
    + all.filter(value => sought_as(value, audience) is some(:generalize(_)))
    + all.filter(value => sought_as(value, audience) is some(:mask | :mask_as(_)))
}

spec fn sought_as(value: Value, audience: Audience) -> Treatment? {
  if value.expose().is_blank() { none } else { audience.treatment(value.category) }
}

spec fn finds_in(value: Value, sought: [Value]) -> [search.Place] {
  if value.is_outside_text() {
    search.finds_in(value.expose(), values.texts_of(sought))
  } else {
    []
  }
}

spec fn found_values(value: Value, sought: [Value]) -> [Value] {
  finds_in(value, sought).map(find => sought[find.needle])
}

// The part of a shown value between its first `count` finds and the rest.
spec fn unreplaced(value: Value, sought: [Value], count: Int) -> [u8] {
  (start, end) = unreplaced_range(value, sought, count)
  if start < end { value.expose().bytes[start..end] } else { [] }
}

spec fn unreplaced_range(value: Value, sought: [Value], count: Int) -> (Int, Int) {
  finds = finds_in(value, sought)
  (finds.get(count - 1)?.end else 0, finds.get(count)?.start else value.expose().size)
}

// The values that are listed for their own places, and not as finds.
spec fn listed_values(withheld: [Withheld]) -> [Value] {
  withheld.filter(entry => entry.found_in is none).map(entry => entry.value)
}

spec fn unshown(all: [Value], audience: Audience) -> [Value] {
  all.filter(value => audience.treatment(value.category) is not :show)
}

spec fn Message.choices(self, audience: Audience) -> [Step] {
  @pieces.flat_map(piece => choices(piece, audience))
}

spec fn entries_for(withheld: [Withheld], message: Int) -> [Withheld] {
  withheld.filter(entry => entry.message == message)
}

spec fn is_shown(choice: Step, audience: Audience) -> Bool {
  choice is :kept(value) and audience.treatment(value.category) is :show
}

// A reason for an entry: a value that isn't shown in its own place, or a find in some outside text.
spec type Due = own(Step) | found(Value, Category)

spec fn due_for(choice: Step, sought: [Value], audience: Audience) -> [Due] {
  if choice is :kept(value) and is_shown(choice, audience) {
    due_in(value, sought)
  } else {
    [:own(choice)]
  }
}

spec fn due_in(value: Value, sought: [Value]) -> [Due] {
  found_values(value, sought).map(found => Due.found(found, value.category))
}

// Whether there's an entry for each value that isn't shown and each find in one that is, in order,
// and for nothing else.
spec fn is_account_of(
  entries: [Withheld],
  choices: [Step],
  sought: [Value],
  audience: Audience,
) -> Bool {
  record_all(entries, choices.flat_map(choice => due_for(choice, sought, audience)), audience)
}

spec fn record_all(entries: [Withheld], due: [Due], audience: Audience) -> Bool {
  entries.size == due.size and every at, entry in entries { entry.records(due[at], audience) }
}

// Whether an entry has this value, and the fate that the policy gives it.
spec fn Withheld.records(self, due: Due, audience: Audience) -> Bool {
  treatment = audience.treatment(@value.category)
  is_kept = @fate is :masked(_) | :generalized(_)
  has_its_value = match due {
    :own(choice) => @found_in is none
      and choice == if is_kept { Step.kept(@value) } else { Step.removed(@value) }
    :found(value, outside) =>
      @found_in == outside and @value == value and @fate is not :removed_with_clause
  }

  has_its_value and match @fate {
    :masked(stand_in) => treatment == mask_for(stand_in) and stand_in.category == @value.category
    :generalized(phrase) =>
      treatment is :generalize(usual) and phrase == (@value.description else usual)
    :omitted => treatment is :omit
    :removed_with_clause => treatment is not :omit
  }
}

// The treatment that gives a stand-in its noun, or its lack of one.
spec fn mask_for(stand_in: StandIn) -> Treatment {
  if stand_in.noun is some(noun) { :mask_as(noun) } else { :mask }
}

// Whether each masked value has the number that it had before, or else its noun's next.
spec fn is_numbered(entries: [Withheld]) -> Bool {
  last = entries.last() else return true
  earlier = entries[..entries.size - 1]
  :masked(stand_in) = last.fate else return is_numbered(earlier)
  next = count_in(earlier, noun_of(stand_in)) + 1
  is_numbered(earlier)
    and stand_in.number == (number_in(earlier, last.value, stand_in.noun) else next)
}

spec fn number_in(entries: [Withheld], value: Value, noun: Noun?) -> Int? {
  last = try entries.last()
  if last.fate is :masked(stand_in) and last.value.is_same_as(value) and stand_in.noun == noun {
    return stand_in.number
  }

  number_in(entries[..entries.size - 1], value, noun)
}

// How many different values have a stand-in that prints this noun.
spec fn count_in(entries: [Withheld], noun: Str) -> Int {
  last = entries.last() else return 0
  earlier = entries[..entries.size - 1]
  is_new = last.fate is :masked(stand_in)
    and noun_of(stand_in) == noun
    and number_in(earlier, last.value, stand_in.noun) is none
  count_in(earlier, noun) + if is_new { 1 } else { 0 }
}

// What's printed in the values' places. One that isn't shown goes by its entry, as does a find.
spec fn printed(
  choices: [Step],
  entries: [Withheld],
  sought: [Value],
  audience: Audience,
) -> List<[u8]> {
  choice = choices.last() else return []
  first = entries.size - due_for(choice, sought, audience).size
  if first < 0 { return [] }

  printed(choices[..choices.size - 1], entries[..first], sought, audience)
    + printed_for(choice, entries[first..], sought, audience)
}

spec fn printed_for(
  choice: Step,
  entries: [Withheld],
  sought: [Value],
  audience: Audience,
) -> List<[u8]> {
  if choice is :kept(value) and is_shown(choice, audience) {
    return [replaced(value, entries, sought)]
  }

  if entries is [entry] and entry.fate is :masked(_) | :generalized(_) {
    [words_for(entry.fate)]
  } else {
    []
  }
}

// A shown value, up to the first of its finds that has no entry here.
spec fn replaced(value: Value, entries: [Withheld], sought: [Value]) -> [u8] {
  rest = unreplaced(value, sought, entries.size)
  last = entries.last() else return rest
  replaced(value, entries[..entries.size - 1], sought) + ['['] + words_for(last.fate) + [']'] + rest
}

spec fn words_for(fate: Fate) -> [u8] {
  match fate {
    :masked(stand_in) => spelled(stand_in)
    :generalized(phrase) => phrase.bytes
    :omitted | :removed_with_clause => "omitted".bytes
  }
}

spec fn spelled(stand_in: StandIn) -> [u8] {
  noun_of(stand_in).bytes + [' '] + signed_decimal(stand_in.number)
}

spec fn noun_of(stand_in: StandIn) -> Str {
  if stand_in.noun is some(noun) { noun } else { stand_in.category.name }
}

// Whether leaving some of `all` out gives `parts`.
spec fn is_among(parts: List<[u8]>, all: List<[u8]>) -> Bool {
  part = parts.last() else return true
  last = all.last() else return false
  (part == last and is_among(parts[..parts.size - 1], all[..all.size - 1]))
    or is_among(parts, all[..all.size - 1])
}

// Whether two pieces differ only in their values' characters and descriptions.
spec fn same_shape(a: Piece, b: Piece) -> Bool {
  match a {
    :wording(text) => b is :wording(other) and text == other
    :value(value) => b is :value(other) and value.category == other.category
    :clause(inner) => b is :clause(other)
      and categories(inner.depends_on) == categories(other.depends_on)
      and same_shapes(inner.pieces, other.pieces)
    :series(series) => b is :series(other)
      and series.separator == other.separator
      and series.last_separator == other.last_separator
      and same_shapes(series.items, other.items)
  }
}

spec fn categories(all: [Value]) -> [Category] { all.map(value => value.category) }

spec fn same_shapes(a: [Piece], b: [Piece]) -> Bool {
  a.size == b.size and every i in 0..a.size { same_shape(a[i], b[i]) }
}

// Whether two documents differ only in what the audience isn't to see. They have the same wording,
// clauses and lists, and `pairs` has each two values that are kept or found in the same place.
// Nothing but its category is asked of any other value, such as one that's omitted or removed with
// its clause.
spec fn look_alike(
  a: [Message],
  b: [Message],
  pairs: [(Value, Value)],
  audience: Audience,
) -> Bool {
  a.size == b.size
    and are_interchangeable(pairs, sought_in(a, audience), sought_in(b, audience), audience)
    and every i in 0..a.size {
      same_shapes(a[i].pieces, b[i].pieces)
        and are_paired(a[i].choices(audience), b[i].choices(audience), pairs)
    }
}

spec fn are_paired(a: [Step], b: [Step], pairs: [(Value, Value)]) -> Bool {
  a.size == b.size and every i in 0..a.size {
    if a[i] is :kept(x) and b[i] is :kept(y) { pairs.has((x, y)) }
  }
}

// Only shown values need the same characters. Masked ones just have to repeat in the same places.
spec fn are_interchangeable(
  pairs: [(Value, Value)],
  a_sought: [Value],
  b_sought: [Value],
  audience: Audience,
) -> Bool {
  every (a, b) in pairs {
    a.category == b.category and match audience.treatment(a.category) {
      :show => same_but_for_finds(a, b, a_sought, b_sought, pairs)
      :generalize(_) => a.description == b.description
      :mask | :mask_as(_) => every (other_a, other_b) in pairs {
        a.is_same_as(other_a) == b.is_same_as(other_b)
      }
      :omit => true
    }
  }
}

// Two finds in the same place needn't have the same characters, or even as many.
spec fn same_but_for_finds(
  a: Value,
  b: Value,
  a_sought: [Value],
  b_sought: [Value],
  pairs: [(Value, Value)],
) -> Bool {
  (in_a, in_b) = (found_values(a, a_sought), found_values(b, b_sought))
  in_a.size == in_b.size
    and (every i in 0..in_a.size { pairs.has((in_a[i], in_b[i])) })
    and every i in 0..=in_a.size { unreplaced(a, a_sought, i) == unreplaced(b, b_sought, i) }
}

// Whether two withheld lists differ only in their values' characters and descriptions.
spec fn read_alike(a: [Withheld], b: [Withheld]) -> Bool {
  a.size == b.size and every i in 0..a.size {
    a[i].message == b[i].message
      and a[i].fate == b[i].fate
      and a[i].found_in == b[i].found_in
      and a[i].value.category == b[i].value.category
  }
}

spec fn same_but_for_nouns(a: Audience, b: Audience) -> Bool {
  every category: Category {
    without_noun(a.treatment(category)) == without_noun(b.treatment(category))
  }
}

spec fn without_noun(treatment: Treatment) -> Treatment {
  if treatment is :mask_as(_) { :mask } else { treatment }
}
