// Picks out the en dashes that are minus signs, and the dashes and colons that link lost values.
// Both go by the message as it was written, so this runs before any sign is removed.

import unicode
import ./characters
import ./tokens { Border, Gap, Span, fixed_in_span }

pub fn mark(take spans: List<Span>) -> List<Span> {
  claim result.flat_map(fixed_in_span) == spans.flat_map(fixed_in_span)

  if not spans.any(span => span is :wording(text) and (text == ":" or text.contains("–"))) {
    return spans
  }

  var marked = List<Span>(), before = Border.opening
  for at, span in spans {
    rest = spans[at + 1..]
    match span {
      :wording(text) if is_broken_link(before, text, rest) and not is_between_items(spans, at) =>
        marked.push(:link(text))
      :wording(text) if text.contains("–") => marked.append(mark_minuses(before, text, rest))
      else => marked.push(span)
    }

    before = end_of(span) else before
  }

  marked
}

fn is_broken_link(before: Border, text: Str, rest: [Span]) -> Bool {
  if text is not "–" | ":" { return false }

  next = rest.first_where(span => start_of(span) is not none) else return false
  match (before, start_of(next)) {
    (:lost_value, some(:lost_value)) => true
    (:lost_value, some(:value)) | (:value, some(:lost_value)) => text == "–"
    else => false
  }
}

// A mark between an item that's left and another item belongs to them, and not to the values at
// their edges. It may be their list's separator, or wording that joins two lists.
fn is_between_items(spans: [Span], at: Size) -> Bool {
  spans.get(at - 1) is some(:edge(:end))
    and spans.get(at + 1) is some(:edge(:start) | :lost_item(_))
}

fn mark_minuses(first_border: Border, text: Str, rest: [Span]) -> List<Span> {
  claim result.flat_map(fixed_in_span).is_empty()

  extended = text + beginning(rest)
  var parts = List<Span>(), before = first_border, done = 0
  for (at, c) in unicode.char_indices(text) {
    end = at + c.utf8_size()
    if c == '–' and before is :opening and starts_with_number(extended[end..]) {
      parts.extend([:wording(text[done..at]), :minus])
      done = end
    }

    before = border_of(c)
  }

  parts.push(:wording(text[done..]))
  parts
}

// These two return none if nothing was written there.
fn start_of(span: Span) -> Border? {
  match span {
    :wording("") | :spacing("") | :edge(:start) | :shield => none
    :wording(_) | :spacing(_) | :edge(:end) | :minus | :link(_) => :other
    :value(_) | :stand_in(_) => :value
    :gap(gap) | :lost_item(gap) => gap.start
  }
}

fn end_of(span: Span) -> Border? {
  match span {
    :wording(text) | :spacing(text) => border_of(try characters.last_of(text))
    :minus | :link(_) => :other
    :value(_) | :stand_in(_) => :value
    :gap(gap) | :lost_item(gap) => gap.end
    :edge(:start) => :opening
    :edge(:end) | :shield => none
  }
}

// Any quote may be an opening one. `tokens.split` takes the minus back if it isn't.
fn border_of(c: Char) -> Border {
  if characters.may_open(c) or c.is_space() { :opening } else { :other }
}

// Enough of what was written to tell a number, with a 0 for each printed value.
fn beginning(spans: [Span]) -> Text {
  var text = ""
  for span in spans {
    match span {
      :wording(more) | :spacing(more) => text.add(more.first_bytes(longest_beginning))
      :value(_) | :stand_in(_) => return text + "0"
      :gap(gap) | :lost_item(gap) => if gap.start is not none { break }
      :edge(_) | :shield => {}
      :minus | :link(_) => break
    }

    if text.size >= longest_beginning { break }
  }

  text
}

// The bytes of a currency symbol, a decimal point and a digit.
const longest_beginning = 4 + 1 + 4

fn starts_with_number(text: Str) -> Bool {
  (first, size) = text.decode_char(0) else return false
  figures = if unicode.category(first) is :currency_symbol { text[size..] } else { text }
  (digit, _) = figures.trim_prefix(".").decode_char(0) else return false
  unicode.category(digit) is :decimal_number | :letter_number | :other_number
}
