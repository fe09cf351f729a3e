// The claim on stray marks says nothing about a passage if any of its lines had one as written.
// These tests cover the other lines of such a passage.

const lost_value = Span.gap(tokens.Gap { of: :value, initial: :other })
const lost_clause = Span.gap(tokens.Gap { of: :clause, initial: :lower_case })

const wordings: List<Text> = [
  " a", ",", ";", ".", "?", " (", ")", " \"", "\"", " p.m.", " e.g.", " ",
]

const parts: List<Span> =
  wordings.map(text => Span.wording(text)) + [lost_value, lost_clause, :value("Full.")]

type Pick = Int where 0 <= it < parts.size

// As README.md has it, but for a pause at the end, which wrapped lines often have.
fn has_stray_at(line: [Token], at: Int) -> Bool {
  mark = line.get(at) else return false
  before = line.get(at - 1) else return mark.kind is :pause | :stop
  match (before.kind, mark.kind) {
    (:opening | :pause, :pause | :stop) | (:stop, :stop) | (:pause, :closing) => true
    (:stop, :pause) => not mark.edges.follows_item
    (:dot, :stop) => mark.text is "." | "。"
    (:opening, :closing) => pairs.family(before) == pairs.family(mark)
    else => false
  }
}

fn mended(lines: [Line]) -> List<Token> { mend_passage(lines)?.tokens else [] }

// Adds one line at a time, so that each answers for its own stray marks.
fn expect_sound_lines_stay_sound(picks: [List<Pick>]) {
  var spans: List<Span> = [:wording("It")]
  for at, line in picks {
    if at > 0 { spans.extend([:wording("\n"), lost_clause]) }
    spans.append(line.map(pick => parts[pick]))
  }

  lines = lines_of(spans)
  for at in 1..lines.size {
    (above, line, joined) = (mended(lines[..at]), lines[at].tokens, mended(lines[..at + 1]))
    expect continues(lines[at], lines[at - 1])

    // A sound line brings no stray mark, and any other leaves those above it as sound as they were.
    // Its own marks can take the place of the pauses and openings that those ended with.
    is_sound = not List.filled_by(line.size, i => has_stray_at(line, i)).has(true)
    last_settled = above.find_last_where(token => token.kind is not :pause | :opening)
      else panic("the first word stays")

    // If it starts with ".," its full stop can also become the dot of an abbreviation above.
    shares_stop = above[last_settled].kind is :dot and joined[last_settled].kind is :stop
    joint = if shares_stop { last_settled } else { last_settled + 1 }
    for i in 0..=if is_sound { joined.size } else { joint } {
      expect has_stray_at(above, i) or not has_stray_at(joined, i)
    }

    if is_sound and ends_with_pause(joined) and not ends_with_pause(line) {
      expect ends_with_pause(above) and joined.size <= above.size
    }
  }
}

test "a sound line gets no stray mark, though a line that's joined to it has one" (
  picks: List<List<Pick>>,
) {
  expect_sound_lines_stay_sound(picks)
}

test "a sound line gets no stray mark, with any two parts before its line break and three after" {
  above: List<Pick> = [each(0..parts.size), each(0..parts.size)]
  for first in 0..parts.size {
    for second in 0..parts.size {
      for third in 0..parts.size {
        expect_sound_lines_stay_sound([above, [first, second, third]])
      }
    }
  }
}
