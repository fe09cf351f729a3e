// Works out what a lost piece leaves behind: a gap, and some of its whitespace.

part of audiences

// A line break at the start of a piece, and any whitespace at its end, also separate the text on
// its two sides. So they stay, for the mending to keep or drop. A list also leaves that of its
// items `between` them.
type Leftover { gap: Gap, before: Text = "", between: List<Text> = [], after: Text = "" }
  claim is_whitespace(@before) and is_whitespace(@after)
  claim every space in @between { is_whitespace(space) }

fn leftovers_of(piece: Piece) -> List<Step> {
  written = flattened(piece)
  Leftover {
    gap: gap_of(written, if piece is :clause(_) { :clause } else { :value }, initial_of(piece)),
    before: space_before(written),
    between: if piece is :series(series) {
      spaces_between(series.items.map(flattened))
    } else {
      []
    },
    after: space_after(written),
  }.steps()
}

// An item leaves the same whitespace as a clause, unless a separator already stands there.
fn leftovers_of_item(item: Piece, initial: Initial?, follows_separator: Bool) -> List<Step> {
  written = flattened(item)
  gap = gap_of(written, :item, initial)
  if follows_separator { return Leftover { gap }.steps() }
  Leftover { gap, before: space_before(written), after: space_after(written) }.steps()
}

fn Leftover.steps(take self) -> List<Step> {
  claim result.all(is_invisible) and result.flat_map(step_value).is_empty()
  claim result.filter(is_value).is_empty() and result.flat_map(outline_of).is_empty()

  Leftover { gap, before, between, after } = take self
  if gap.of is :item {
    if before.is_empty() and after.is_empty() { return [:lost_item(gap)] }
    return [:spacing(before), :lost_item(gap), :spacing(after)]
  }

  if between.is_empty() { return [:wording(before), :gap(gap), :wording(after)] }

  // A list's gap is repeated after each space, as it has to touch the signs on both of its sides.
  var steps: List<Step> = [:wording(before), :gap(gap)]
  for space in take between {
    steps.push(:spacing(space))
    steps.push(:gap(Gap { ..gap, of: :rest_of_list, initial: :other }))
  }

  steps.push(:wording(after))
  steps
}

fn flattened(piece: Piece) -> List<Written> {
  claim result == parts_in(piece)

  var written = List<Written>()
  flatten(piece, edit written)
  written
}

fn flatten(piece: Piece, edit written: List<Written>) {
  from piece

  claim written == old written + parts_in(piece)

  match piece {
    :wording(text) => written.push(:wording(text))
    :clause(inner) => for part in inner.pieces { flatten(part, edit written) }
    :series(series) if not series.items.is_empty() => for item in series.items {
      flatten(item, edit written)
    }
    :value(_) | :series(_) => written.push(:value)
  }
}

fn space_before(written: [Written]) -> Text {
  claim is_whitespace(result)

  var space = ""
  for part in written {
    :wording(text) = part else break
    (more, rest) = unicode.split_prefix_where(text, c => c.is_space())
    add_space(edit space, more)
    if not rest.is_empty() { break }
  }

  if space.has('\n') { space } else { "" }
}

fn space_after(written: [Written]) -> Text {
  claim is_whitespace(result)

  last_visible = written.find_last_where(
    part => not (part is :wording(text) and text.chars.all(c => c.is_space()))
  )
  var space = ""
  for part in written[(last_visible else 0)..] {
    :wording(text) = part else continue
    (_, more) = unicode.split_suffix_where(text, c => c.is_space())
    add_space(edit space, more)
  }

  space
}

fn spaces_between(items: [List<Written>]) -> List<Text> {
  claim every space in result { is_whitespace(space) }

  var spaces = List<Text>()
  for at in 1..items.size {
    space = space_after(items[at - 1]) + space_before(items[at])
    if not space.is_empty() { spaces.push(space) }
  }

  spaces
}

// Unusual whitespace, such as a no-break space, becomes a space.
fn add_space(edit space: Text, more: Str) {
  claim if is_whitespace(old space) { is_whitespace(space) }

  for c in more.chars {
    space.push_char(if c is '\t' | '\r' | '\n' { c } else { ' ' })
  }
}

fn gap_of(written: [Written], of: Loss, initial: Initial?) -> Gap {
  Gap {
    of,
    initial,
    start: dashes.start_of_lost(written, of),
    end: dashes.end_of_lost(written, of),
  }
}

// What a piece begins with, as it was written. It's none if the piece has nothing but whitespace
// and opening marks, so that what follows it decides.
fn initial_of(piece: Piece) -> Initial? {
  match piece {
    :wording(text) => case_of(try text.chars.first_where(c => not characters.can_lead_sentence(c)))
    :value(_) => :other
    :clause(inner) => first_initial(inner.pieces)
    :series(series) => first_initial(series.items)
  }
}

fn case_of(c: Char) -> Initial {
  if unicode.is_upper(c) { :capital } else if unicode.is_lower(c) { :lower_case } else { :other }
}

fn first_initial(pieces: [Piece]) -> Initial? {
  for piece in pieces {
    if initial_of(piece) is some(initial) { return initial }
  }

  none
}
