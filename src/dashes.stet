// Picks out the en dashes that are minus signs. That goes by the message as it was written, so this
// runs before any sign is removed.

import unicode
import ./tokens { Border, Span, fixed_in_span }

pub fn mark(take spans: List<Span>) -> List<Span> {
  claim result.flat_map(fixed_in_span) == spans.flat_map(fixed_in_span)

  if not spans.any(span => span is :wording(text) and text.contains("–")) { return spans }

  var marked = List<Span>(), before = Border.opening
  for at, span in spans {
    if span is :wording(text) {
      marked.append(mark_wording(text, before, spans[at + 1..]))
    } else {
      marked.push(span)
    }

    before = end_of(span) else before
  }

  marked
}

fn mark_wording(text: Str, first_border: Border, rest: [Span]) -> List<Span> {
  claim result.flat_map(fixed_in_span).is_empty()

  if not text.contains("–") { return [:wording(text)] }

  extended = text + beginning(rest)
  var parts = List<Span>(), before = first_border, done = 0
  for (at, c) in unicode.char_indices(text) {
    end = at + c.utf8_size()
    if c == '–' and before is :opening and starts_with_number(extended[end..]) {
      parts.extend([:wording(text[done..at]), :minus])
      done = end
    }

    before = border_of(c)
  }

  parts.push(:wording(text[done..]))
  parts
}

// It's none if nothing was written there.
fn end_of(span: Span) -> Border? {
  match span {
    :wording(text) | :spacing(text) => border_of(try text.last_bytes(4).chars.last())
    :value(_) | :stand_in(_) | :minus => :other
    :gap(gap) => gap.end
    :edge(:start) => :opening
    :edge(:end) => none
  }
}

// Any quote may be an opening one. `tokens.split` takes the minus back if it isn't.
fn border_of(c: Char) -> Border {
  if tokens.may_open(c) or c.is_space() { :opening } else { :other }
}

// Enough of what was written to tell a number, with a 0 for each printed value.
fn beginning(spans: [Span]) -> Text {
  var text = ""
  for span in spans {
    match span {
      :wording(more) | :spacing(more) => text.add(more.first_bytes(longest_beginning))
      :value(_) | :stand_in(_) => return text + "0"
      :gap(gap) if gap.start is none => {}
      :edge(_) => {}
      :gap(_) | :minus => break
    }

    if text.size >= longest_beginning { break }
  }

  text
}

// The bytes of a currency symbol, a decimal point and a digit.
const longest_beginning = 4 + 1 + 4

fn starts_with_number(text: Str) -> Bool {
  (first, size) = text.decode_char(0) else return false
  figures = if unicode.category(first) is :currency_symbol { text[size..] } else { text }
  (digit, _) = figures.trim_prefix(".").decode_char(0) else return false
  unicode.category(digit) is :decimal_number | :letter_number | :other_number
}
