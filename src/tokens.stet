// Splits a rendered message into lines of words and punctuation, and joins those up again.

import unicode
import ./characters
import ./dashes { Border }

// A stretch of a rendered message. Only wording is split, since a value's punctuation is its own.
pub type Span =
  | wording(Text)
  | value(Text)
  | stand_in(Text)
  | gap(Gap)
  | edge(Edge)
  // A list's lost item, and the whitespace that it leaves. See lost_items.stet.
  | lost_item(Gap)
  | spacing(Text)
  // Keeps an omitted value from taking the signs on the other side.
  | shield
  // These two are picked out of the wording by dashes.stet.
  | minus
  | link(Text)

// Where one of a list's items starts or ends.
pub type Edge = start | end

// Where something was removed. It has no `initial` if that was only whitespace and opening marks.
// `start` and `end` are what was written at its two ends, and are none if it was empty.
pub data Gap { of: Loss, initial: Initial? = none, start: Border? = none, end: Border? = none }

// What some text begins with, past whitespace and opening marks. Only the wording's letters have a
// case, so a value is always `other`.
pub type Initial = capital | lower_case | other

// What a gap stands for. A list with no item left counts as a value. If its items leave whitespace
// between them, the `rest_of_list` has another gap after that.
pub type Loss = value | clause | item | rest_of_list

// A part of what was lost, as it was written. An empty list counts as a value.
pub type Written = wording(Str) | value

// A pause is a comma, a colon, a semicolon or a dash, and a stop ends a sentence. Brackets and
// quotes are opening or closing. A dot is an abbreviation's, in a sentence that goes on.
pub type Kind = word | value | stand_in | gap | pause | stop | dot | opening | closing

// What a token was written as, where its kind and its text don't tell.
pub type Role = ordinary | minus | link | lost(Loss)

// `space` is the whitespace that comes before the token. It `inherits_capital` if it stands where
// an omission took one. `first_loss` is the first gap with an initial since the token before. That
// may be this token itself, or a list's item that left no token. A mark `has_moved` if the
// mending took it up to an earlier line.
pub data Token {
  space: Text,
  kind: Kind,
  text: Text,
  role: Role = :ordinary,
  inherits_capital: Bool = false,
  first_loss: Gap? = none,
  has_moved: Bool = false,
  edges: Edges = Edges {},
}

// The edges of a list's items that come right before a token.
pub data Edges { follows_item: Bool = false, starts_item: Bool = false }

// `line_break` is the one before this line, and is empty for the first. The line
// `starts_in_spacing` if a lost item left that break. `trailing_capital` is one that was lost after
// the last token. Like all that's trailing, it goes to the next that's added.
pub data Line {
  line_break: Text = "",
  starts_in_spacing: Bool = false,
  tokens: List<Token> = [],
  trailing_space: Text = "",
  trailing_capital: Bool = false,
  trailing_loss: Gap? = none,
  trailing_edges: Edges = Edges {},
}

// Each token gets the kind that its characters usually have, which `context.settle` may change.
pub fn split(take spans: List<Span>) -> List<Line> {
  claim result.flat_map(fixed_in_line) == spans.flat_map(fixed_in_span)

  var lines = List<Line>(), line = Line {}
  for at, span in take spans {
    is_spacing = span is :spacing(_)
    match take span {
      :wording(text) | :spacing(text) => for c in text.chars {
        invariant lines.flat_map(fixed_in_line) + fixed_in_line(line)
          == (old spans)[..at].flat_map(fixed_in_span)

        if c == '\n' {
          lines.push(end_line(edit line, starts_in_spacing: is_spacing))
        } else {
          line.add_char(c)
        }
      }
      :value(text) => line.add_token(:value, text)
      :stand_in(text) => line.add_token(:stand_in, text)
      :minus => line.add_token(:word, "–", :minus)
      :link(mark) => line.add_token(:pause, mark, :link)
      :gap(gap) => {
        line.note_loss(gap)
        line.add_token(:gap, "", :lost(gap.of))
      }
      :lost_item(gap) => line.note_loss(gap)
      :shield => {}
      :edge(:start) => line.trailing_edges.starts_item = true
      :edge(:end) => line.trailing_edges = Edges { follows_item: true }
    }
  }

  lines.push(line)
  lines
}

// Splits some lost text as if it were one line. Its values aren't read, so each is just a symbol.
pub fn split_lost(written: [Written]) -> List<Token> {
  var line = Line {}
  for part in written {
    match part {
      :wording(text) => for c in text.chars { line.add_char(c) }
      :value => line.add_char('*')
    }
  }

  line.tokens
}

// The kind of the first of these tokens, if no space comes before it. `beyond` is what touches the
// end of their text, which for a whole line is nothing.
pub fn touching_kind(rest: [Token], beyond: Kind?) -> Kind? {
  next = rest.first() else return beyond
  if next.space.is_empty() { next.kind } else { none }
}

pub fn join(lines: [Line]) -> Text {
  claim has_in_order(result, lines.flat_map(fixed_in_line))

  var text = "", stand_in_end: Int? = none
  for at, line in lines {
    spec earlier = lines[..at].flat_map(fixed_in_line)

    invariant has_in_order(text, earlier)

    if at > 0 { text.add(line.line_break) }
    for done, token in line.tokens {
      spec parts = earlier + line.tokens[..done].flat_map(fixed_in_token)

      invariant has_in_order(text, parts)

      proof more_text(text, parts, token.space)
      text.add(token.space)

      // Otherwise "account 1" and a "2" would read as another value's stand-in.
      if stand_in_end == text.size and starts_with_digit(token.text) { text.push(' ') }
      text.add(token.text)
      if token.kind is :stand_in { stand_in_end = text.size }
    }

    text.add(line.trailing_space)
  }

  text
}

fn starts_with_digit(text: Str) -> Bool {
  text.decode_char(0) is some((c, _)) and unicode.is_digit(c)
}

// Returns the line, and starts the next in its place.
fn end_line(edit line: Line, starts_in_spacing: Bool) -> Line {
  is_crlf = line.trailing_space.ends_with("\r")
  if is_crlf { _ = line.trailing_space.pop() }
  replace(edit line, Line { line_break: if is_crlf { "\r\n" } else { "\n" }, starts_in_spacing })
}

fn Line.note_loss(edit self, gap: Gap) {
  if gap.initial is some(:capital) { @trailing_capital = true }
  if gap.initial is not none and @trailing_loss is none { @trailing_loss = gap }
}

fn Line.add_token(edit self, kind: Kind, take text: Text, role: Role = :ordinary) {
  space = replace(edit @trailing_space, "")
  inherits_capital = replace(edit @trailing_capital, false)
  first_loss = @trailing_loss.take()
  edges = replace(edit @trailing_edges, Edges {})
  @tokens.push(Token { space, kind, text, role, inherits_capital, first_loss, edges })
}

fn Line.add_char(edit self, c: Char) {
  claim fixed_in_line(self) == fixed_in_line(old self)

  if c.is_space() { return @trailing_space.push_char(c) }

  // Each bracket or quote is a token, but a run such as "?!" or "::" is just one. Stops with a lost
  // item between them stay apart, as the first may be an abbreviation's.
  kind = characters.usual_kind(c)
  can_run_on = kind is :word | :pause or (kind is :stop and @trailing_loss is none)
  if can_run_on and @trailing_space.is_empty() {
    if edit @tokens.last() is some(last) and last.kind == kind and last.role is :ordinary {
      last.text.push_char(c)
      @trailing_loss = none
      @trailing_edges = Edges {}
      return
    }
  }

  @add_token(kind, "{c}")
}

// The claims above are written in terms of these definitions. Text is fixed if it's a value's or a
// stand-in's, which the mending mustn't change.

pub spec fn fixed_in_span(span: Span) -> List<[u8]> {
  if span is :value(text) | :stand_in(text) { [text.bytes] } else { [] }
}

pub spec fn fixed_in_token(token: Token) -> List<[u8]> {
  if token.kind is :value | :stand_in { [token.text.bytes] } else { [] }
}

pub spec fn fixed_in_line(line: Line) -> List<[u8]> { line.tokens.flat_map(fixed_in_token) }

// Whether each of the parts is in the text, whole, and after the one before it.
pub spec fn has_in_order(text: [u8], parts: List<[u8]>) -> Bool {
  decreases text.size + parts.size

  last = parts.last() else return true
  (text.ends_with(last) and has_in_order(text[..text.size - last.size], parts[..parts.size - 1]))
    or (text.size > 0 and has_in_order(text[..text.size - 1], parts))
}

proof fn more_text(text: [u8], parts: List<[u8]>, more: [u8]) {
  require has_in_order(text, parts)
  decreases more.size
  claim has_in_order(text + more, parts)

  if more.size > 0 { more_text(text, parts, more[..more.size - 1]) }
}
