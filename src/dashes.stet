// The rules for an en dash or a colon that isn't an ordinary pause.
//
// An en dash is a minus if a number follows it, and it follows an opening: whitespace, an opening
// bracket or quote, or the start of a message or an item. It's mended as a word is, so it stays.
//
// A link is an en dash or a colon that's directly between two values. It's broken if both are lost,
// or for a dash, either. It's then mended as a pause that any other beats, and stays only where the
// text on its two sides would run together. Only the broken ones are marked.

import unicode
import ./characters
import ./context
import ./tokens { Kind, Loss, Span, Token, Written, fixed_in_span }

// What was written on one side of a dash or a colon.
pub type Border = opening | value | lost_value | other

// Both rules go by the message as it was written, so this runs before any sign is removed.
pub fn mark(take spans: List<Span>) -> List<Span> {
  claim result.flat_map(fixed_in_span) == spans.flat_map(fixed_in_span)

  if not spans.any(span => span is :wording(text) and (text == ":" or text.contains("–"))) {
    return spans
  }

  var marked = List<Span>(), before = Border.opening
  for at, span in spans {
    rest = spans[at + 1..]
    match span {
      :wording(text) if is_broken_link(before, text, rest) and not is_between_items(spans, at) =>
        marked.push(:link(text))
      :wording(text) if text.contains("–") => marked.append(mark_minuses(before, text, rest))
      else => marked.push(span)
    }

    before = end_of(span) else before
  }

  marked
}

fn mark_minuses(first_border: Border, text: Str, rest: [Span]) -> List<Span> {
  claim result.flat_map(fixed_in_span).is_empty()

  extended = text + beginning(rest)
  var parts = List<Span>(), before = first_border, done = 0
  for (at, c) in unicode.char_indices(text) {
    end = at + c.utf8_size()
    if c == '–' and before is :opening and starts_with_number(extended[end..]) {
      parts.extend([:wording(text[done..at]), :minus])
      done = end
    }

    before = border_after(c)
  }

  parts.push(:wording(text[done..]))
  parts
}

// Which way a quote faces isn't known until its line has been read, so `mark` takes a dash after
// any quote for a minus. It's a pause after all if that quote turns out to close.
pub fn kind_of_minus(minus: Token, previous: read Token?) -> Kind {
  touches_previous = minus.space.is_empty() and not minus.edges.starts_item
  if touches_previous and previous?.kind is some(:closing) { :pause } else { :word }
}

// Enough of what was written to tell a number, with a 0 for each printed value.
fn beginning(spans: [Span]) -> Text {
  var text = ""
  for span in spans {
    match span {
      :wording(more) | :spacing(more) => text.add(more.first_bytes(longest_beginning))
      :value(_) | :stand_in(_) => return text + "0"
      :gap(gap) | :lost_item(gap) => if gap.start is not none { break }
      :edge(_) | :shield => {}
      :minus | :link(_) => break
    }

    if text.size >= longest_beginning { break }
  }

  text
}

// The bytes of a currency symbol, a decimal point and a digit.
const longest_beginning = 4 + 1 + 4

fn starts_with_number(text: Str) -> Bool {
  (first, size) = text.decode_char(0) else return false
  figures = if unicode.category(first) is :currency_symbol { text[size..] } else { text }
  (digit, _) = figures.trim_prefix(".").decode_char(0) else return false
  unicode.category(digit) is :decimal_number | :letter_number | :other_number
}

fn is_broken_link(before: Border, text: Str, rest: [Span]) -> Bool {
  if text is not "–" | ":" { return false }

  next = rest.first_where(span => start_of(span) is not none) else return false
  match (before, start_of(next)) {
    (:lost_value, some(:lost_value)) => true
    (:lost_value, some(:value)) | (:value, some(:lost_value)) => text == "–"
    else => false
  }
}

// A mark between an item that's left and another item belongs to them, and not to the values at
// their edges. It may be their list's separator, or wording that joins two lists.
fn is_between_items(spans: [Span], at: Size) -> Bool {
  spans.get(at - 1) is some(:edge(:end))
    and spans.get(at + 1) is some(:edge(:start) | :lost_item(_))
}

pub fn is_link(token: Token) -> Bool { token.kind is :pause and token.role is :link }

// Whether a link and its neighbor, in either order, have whitespace between them. Then the link
// isn't needed, even if that whitespace is a value's own.
pub fn are_apart(first: Token, space: Str, second: Token) -> Bool {
  not space.is_empty()
    or is_space(characters.last_of(first.text))
    or is_space(second.text.chars.first())
}

fn is_space(c: Char?) -> Bool { c?.is_space() else false }

// These four return none if nothing was written there.
fn start_of(span: Span) -> Border? {
  match span {
    :wording("") | :spacing("") | :edge(:start) | :shield => none
    :wording(_) | :spacing(_) | :edge(:end) | :minus | :link(_) => :other
    :value(_) | :stand_in(_) => :value
    :gap(gap) | :lost_item(gap) => gap.start
  }
}

fn end_of(span: Span) -> Border? {
  match span {
    :wording(text) | :spacing(text) => border_after(try characters.last_of(text))
    :minus | :link(_) => :other
    :value(_) | :stand_in(_) => :value
    :gap(gap) | :lost_item(gap) => gap.end
    :edge(:start) => :opening
    :edge(:end) | :shield => none
  }
}

pub fn start_of_lost(written: [Written], of: Loss) -> Border? {
  :wording(text) = try written.first() else return :lost_value
  border_of_lost_wording(text.chars.first(), of)
}

pub fn end_of_lost(written: [Written], of: Loss) -> Border? {
  :wording(text) = try written.last() else return :lost_value
  last = characters.last_of(text)

  // A lost quote leaves no token for `kind_of_minus` to see, so it has to be read now.
  if last is some(c) and characters.may_open(c) and context.ends_with_opening(written) {
    return :opening
  }

  border_of_lost_wording(last, of)
}

// A list with no item left counts as a value, even if it has wording at its ends.
fn border_of_lost_wording(outermost: Char?, of: Loss) -> Border {
  if is_space(outermost) { :opening } else if of is :value { :lost_value } else { :other }
}

fn border_after(c: Char) -> Border {
  if characters.may_open(c) or c.is_space() { :opening } else { :other }
}
