// Decides which parts of a message an audience gets. It goes by categories alone, and runs before
// any stand-in is given out, so a clause that disappears leaves no hole in the numbering.

part of audiences

// A message for one audience, flattened into reading order. Every value is kept or removed, and
// a gap marks each place where text is missing.
type Step = wording(Text) | kept(Value) | removed(Value) | gap(Gap)

fn select(pieces: [Piece], audience: Audience) -> List<Step> {
  var steps = List<Step>()
  for piece in pieces {
    match piece {
      _ if is_lost(piece, audience) => steps.append(removal(piece) + gap_for(piece))
      :wording(text) => steps.push(:wording(text))
      :value(value) => steps.push(:kept(value))
      :clause(inner) => steps.append(select(inner.pieces, audience))
      :series(series) => steps.append(select_items(series, audience))
    }
  }

  steps
}

// A lost item leaves no gap, since the separators are only put between the others.
fn select_items(series: Series, audience: Audience) -> List<Step> {
  var steps = List<Step>(), to_come = series.items.count(item => not is_lost(item, audience))
  for at, item in series.items {
    if is_lost(item, audience) {
      steps.append(removal(item))
      continue
    }

    steps.append(select(series.items[at..at + 1], audience))
    to_come -= 1
    if to_come > 0 {
      steps.push(:wording(if to_come == 1 { series.last_separator } else { series.separator }))
    }
  }

  steps
}

// Whether nothing of a piece is left for the audience.
fn is_lost(piece: Piece, audience: Audience) -> Bool {
  match piece {
    :wording(_) => false
    :value(value) => audience.omits(value.category)
    :clause(inner) => not inner.survives(audience)
    :series(series) => series.items.all(item => is_lost(item, audience))
  }
}

// A clause needs its dependencies and all of its values and lists, but not its inner clauses, as
// long as something is left. Each piece is asked once, or nested lists would take exponential time.
fn Clause.survives(self, audience: Audience) -> Bool {
  if @depends_on.any(category => audience.omits(category)) { return false }

  var has_text = false
  for piece in @pieces {
    if not is_lost(piece, audience) {
      has_text = true
    } else if piece is not :clause(_) {
      return false
    }
  }

  has_text
}

// The steps for a piece that's lost.
fn removal(piece: Piece) -> List<Step> {
  match piece {
    :wording(_) => []
    :value(value) => [:removed(value)]
    :clause(inner) => inner.pieces.flat_map(removal)
    :series(series) => series.items.flat_map(removal)
  }
}

// A line break at the start of a clause, and any whitespace at its end, also separate the text on
// its two sides. So they stay, for the mending to keep or drop.
fn gap_for(piece: Piece) -> List<Step> {
  (before, opening) = unicode.split_prefix_where(first_wording(piece) else "", c => c.is_space())
  (_, after) = unicode.split_suffix_where(last_wording(piece) else "", c => c.is_space())
  gap: Gap = if starts_with_capital(opening) { :capitalized } else { :plain }
  [:wording(if before.has('\n') { before } else { "" }), :gap(gap), :wording(after)]
}

fn starts_with_capital(text: Str) -> Bool {
  text.decode_char(0) is some((first, _)) and unicode.is_upper(first)
}

// The wording that a piece starts with, unless it starts with something else.
fn first_wording(piece: Piece) -> Str? {
  match piece {
    :wording(text) => text
    :value(_) | :series(_) => none
    :clause(inner) => first_wording(try inner.pieces.first())
  }
}

fn last_wording(piece: Piece) -> Str? {
  match piece {
    :wording(text) => text
    :value(_) | :series(_) => none
    :clause(inner) => last_wording(try inner.pieces.last())
  }
}
