// Decides which parts of a message an audience gets. It goes by categories alone, and runs before
// any stand-in is given out, so a clause that disappears leaves no hole in the numbering.

part of audiences

import ./src/signs

// A message for one audience, flattened into reading order. Every value is kept or removed, and
// a gap marks each place where text is missing. The mending doesn't touch wording that's
// `verbatim`. Each item that stays in a list has an edge on either side. The other cases are
// those of a Span.
type Step =
  | wording(Text)
  | verbatim(Text)
  | kept(Value)
  | removed(Value)
  | gap(Gap)
  | edge(Edge)
  | lost_item(Gap)
  | spacing(Text)
  | shield

fn select_all(pieces: [Piece], audience: Audience) -> List<Step> {
  claim keeps_nothing_omitted(result, audience)
  claim result.flat_map(step_value) == pieces.flat_map(written_values)
  claim result.filter(is_value) == pieces.flat_map(piece => choices(piece, audience))
  claim result.flat_map(outline_of) == pieces.flat_map(piece => outline(piece, audience))

  var steps = List<Step>()
  for piece in pieces { steps.append(select(piece, audience)) }

  steps
}

fn select(piece: Piece, audience: Audience) -> List<Step> {
  claim keeps_nothing_omitted(result, audience)

  // No value is forgotten, repeated or moved.
  claim result.flat_map(step_value) == written_values(piece)

  // Just the values in what's lost are removed.
  claim result.filter(is_value) == choices(piece, audience)

  // No other wording is lost, and a list has separators only between the items that are left.
  claim result.flat_map(outline_of) == outline(piece, audience)

  // A clause that depends on an omitted value, or on a list with no item left, disappears whole.
  claim if piece is :clause(inner) and inner.depends_on_omitted(audience) {
    result.all(is_invisible)
  }

  claim if not left_of(piece, audience).has_text { result.all(is_invisible) }

  // A proof sees only this function's claims, and proofs/selection.stet needs to know its calls.
  claim match piece {
    _ if is_lost(piece, audience) =>
      leftovers_of(piece) returns _ and result == all_removed(piece) + leftovers_of(piece)
    :wording(text) => result == [:wording(text)]
    :value(value) => result == [:kept(value)]
    :clause(inner) =>
      select_all(inner.pieces, audience) returns _ and result == select_all(inner.pieces, audience)
    :series(series) =>
      select_items(series, audience) returns _ and result == select_items(series, audience)
  }

  if is_lost(piece, audience) { return removal(piece) + leftovers_of(piece) }

  match piece {
    :wording(text) => [:wording(text)]
    :value(value) => [:kept(value)]
    :clause(inner) => select_all(inner.pieces, audience)
    :series(series) => select_items(series, audience)
  }
}

// The separators are only put between the items that are left.
fn select_items(series: Series, audience: Audience) -> List<Step> {
  claim keeps_nothing_omitted(result, audience)
  claim result.flat_map(step_value) == series.items.flat_map(written_values)
  claim result.filter(is_value) == series.items.flat_map(item => item_choices(item, audience))
  claim result.flat_map(outline_of) == series.outline(series.items.size, audience)

  all_left = series.items.map(item => remains(item, audience))
  var steps = List<Step>(), to_come = all_left.count(left => left.is_enough_for_item())
  var is_first = true, follows_separator = false
  for at, item in series.items {
    invariant steps.flat_map(step_value) == series.items[..at].flat_map(written_values)
    invariant steps.filter(is_value)
      == series.items[..at].flat_map(each => item_choices(each, audience))
    invariant steps.flat_map(outline_of) == series.outline(at, audience)
    invariant to_come == series.items[at..].count(each => stays_in_list(left_of(each, audience)))

    left = all_left[at]
    prove left.is_enough_for_item() == stays_in_list(left_of(item, audience))
    if not left.is_enough_for_item() {
      // Only the first item that says anything can have the sentence's capital.
      initial: Initial? = if is_first { initial_of(item) } else { :other }
      if initial is not none { is_first = false }
      steps.append(removal(item))
      steps.append(leftovers_of_item(item, initial, follows_separator))
      continue
    }

    is_first = false
    steps.append(as_item(select(item, audience), left))
    to_come -= 1
    prove to_come == series.items[at + 1..].count(each => stays_in_list(left_of(each, audience)))
    prove steps.flat_map(outline_of) == series.outline(at, audience) + outline(item, audience)
    separator = if to_come == 1 { series.last_separator[..] } else { series.separator[..] }
    if to_come > 0 { steps.push(:wording(separator)) }
    follows_separator = to_come > 0 and not separator.is_empty()
  }

  steps
}

// The steps for an item that stays, which nothing beside it may take from its separator.
fn as_item(take selected: List<Step>, left: Remains) -> List<Step> {
  claim result.flat_map(step_value) == selected.flat_map(step_value)
  claim result.filter(is_value) == selected.filter(is_value)
  claim result.flat_map(outline_of) == selected.flat_map(outline_of)

  if left.has_content { return between_edges(shielded(selected)) }

  var steps = List<Step>()
  for step in selected { steps.append(as_written(step)) }

  between_edges(steps)
}

fn between_edges(take item: List<Step>) -> List<Step> {
  item.insert(0, :edge(:start))
  item.push(:edge(:end))
  item
}

// In "$ and €{price}", an omitted price would take the whole last item as its sign, and strand the
// "and". So an item like that is kept from touching its neighbors.
fn shielded(take item: List<Step>) -> List<Step> {
  if item.any(is_more_than_signs) { return item }
  shield: List<Step> = [:shield]
  shield + item + shield
}

fn is_more_than_signs(step: Step) -> Bool {
  match step {
    :wording(text) | :verbatim(text) =>
      text.chars.any(c => not (signs.could_remove(c) or characters.is_filler(c)))
    :kept(_) => true
    :spacing(_) | :removed(_) | :gap(_) | :edge(_) | :lost_item(_) | :shield => false
  }
}

// For an item that was written as punctuation, such as "?", which the mending would otherwise take
// for stray if it met a gap. The whitespace around it is mended as usual.
fn as_written(step: Step) -> List<Step> {
  claim result.flat_map(step_value) == step_value(step)
  claim result.filter(is_value) == [step].filter(is_value)
  claim result.flat_map(outline_of) == outline_of(step)

  :wording(text) = step else return [step]
  (before, rest) = unicode.split_prefix_where(text, c => c.is_space())
  (marks, after) = unicode.split_suffix_where(rest, c => c.is_space())
  prove before + marks + after == text
  prove without_spaces(before) + without_spaces(marks) + without_spaces(after)
    == without_spaces(text)
  if marks.is_empty() { [step] } else { [:wording(before), :verbatim(marks), :wording(after)] }
}

// Whether nothing of a piece is left for the audience.
fn is_lost(piece: Piece, audience: Audience) -> Bool { not remains(piece, audience).has_text }

// What's left of a piece for an audience. Its content is its words, values and symbols. Omissions
// matter only where there's no content, so a list stops looking for them once it has some.
type Remains { has_text: Bool = false, has_content: Bool = false, has_omission: Bool = false }

const only_omission = Remains { has_omission: true }

// Punctuation alone is enough only if the item was written that way.
fn Remains.is_enough_for_item(self) -> Bool { @has_text and (@has_content or not @has_omission) }

fn Remains.add(edit self, more: Remains) {
  if more.has_text { @has_text = true }
  if more.has_content { @has_content = true }
  if more.has_omission { @has_omission = true }
}

// This asks each inner piece once, or nested lists would take exponential time.
fn remains(piece: Piece, audience: Audience) -> Remains {
  claim result.agrees_with(left_of(piece, audience))

  match piece {
    :wording(text) => remains_of_wording(text)
    :value(value) if audience.omits(value.category) => only_omission
    :value(_) => Remains { has_text: true, has_content: true }
    :clause(inner) => inner.remains(audience)
    :series(series) => series.remains(audience)
  }
}

fn remains_of_wording(text: Str) -> Remains {
  Remains { has_text: true, has_content: not text.chars.all(characters.is_filler) }
}

// A clause needs its dependencies and all of its values and lists, but not its inner clauses.
fn Clause.remains(self, audience: Audience) -> Remains {
  claim result.agrees_with(left_of(:clause(self), audience))

  if @depends_on.any(value => audience.omits(value.category)) { return only_omission }

  var total = Remains {}
  for at, piece in @pieces {
    spec done = @pieces[..at]

    invariant not done.any(
      earlier => earlier is not :clause(_) and not left_of(earlier, audience).has_text
    )
    invariant total.has_text == done.any(earlier => left_of(earlier, audience).has_text)
    invariant total.has_content == done.any(earlier => left_of(earlier, audience).has_content)
    invariant total.has_content
      or total.has_omission == done.any(earlier => left_of(earlier, audience).has_omission)

    left = remains(piece, audience)
    if not left.has_text and piece is not :clause(_) { return only_omission }
    total.add(left)
  }

  total
}

fn Series.remains(self, audience: Audience) -> Remains {
  claim result.agrees_with(left_of(:series(self), audience))

  var total = Remains {}, kept = 0
  for at, item in @items {
    spec done = @items[..at]

    invariant kept == done.count(earlier => stays_in_list(left_of(earlier, audience)))
    invariant total.has_text == (kept > 0) and not total.has_content
    invariant not done.any(earlier => left_of(earlier, audience).has_content)
    invariant total.has_omission == done.any(earlier => left_of(earlier, audience).has_omission)

    left = remains(item, audience)
    if left.is_enough_for_item() {
      total.add(left)
      if total.has_content { return total }
      kept += 1
    } else if left.has_omission {
      total.add(only_omission)
    }
  }

  if kept > 1 { total.add(remains_of_wording(@last_separator)) }
  if kept > 2 { total.add(remains_of_wording(@separator)) }
  total
}

// The steps for a piece that's lost.
fn removal(piece: Piece) -> List<Step> {
  claim every step in result { step is :removed(_) }
  claim result == all_removed(piece)
  claim result.filter(is_value) == result and result.flat_map(outline_of).is_empty()
  claim result.flat_map(step_value) == written_values(piece)

  match piece {
    :wording(_) => []
    :value(value) => [:removed(value)]
    :clause(inner) => inner.pieces.flat_map(removal)
    :series(series) => series.items.flat_map(removal)
  }
}
