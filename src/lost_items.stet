// Says how a list's lost item is mended differently from a lost clause. A list puts its separators
// only between the items that are left, so a lost one has no marks to take, only whitespace.

import ./dashes { is_link }
import ./tokens { Gap, Line, Span, Token, fixed_in_line, fixed_in_span, fixed_in_token }

// The mending only works beside a gap, and a lost item needs one only if it comes after something
// to close up: a lost item's whitespace, or a link. A shield in such a place is a gap too.
pub fn place_gaps(take spans: List<Span>) -> List<Span> {
  claim result.flat_map(fixed_in_span) == (old spans).flat_map(fixed_in_span)

  var needs_gap = false
  for edit span in spans {
    if needs_gap {
      if span is :lost_item(gap) { span = :gap(gap) }
      if span is :shield { span = :gap(Gap { of: :item }) }
    }

    if span is not :edge(_) { needs_gap = span is :spacing(_) | :link(_) }
  }

  spans
}

// Keeps lost items from costing the text around them a capital or a mark.
pub fn settle(take lines: List<Line>) -> List<Line> {
  claim result.flat_map(fixed_in_line) == (old lines).flat_map(fixed_in_line)

  for at in 0..lines.size {
    if at > 0 and lines[at].starts_in_spacing and owes_capital(lines[at - 1]) {
      inherit_capital(edit lines[at])
    }

    if lines[at].tokens.any(is_lost_item) { spare_marks(edit lines[at]) }
  }

  lines
}

// Whether a line ends in a sentence that has lost its capital, and has no word left so far.
fn owes_capital(line: Line) -> Bool {
  var has_lost_capital = line.trailing_capital
  for token in reverse line.tokens {
    if token.kind is not :gap { return has_lost_capital and token.kind is :stop | :dot }
    if token.inherits_capital { has_lost_capital = true }
  }

  has_lost_capital
}

fn inherit_capital(edit line: Line) {
  claim fixed_in_line(line) == fixed_in_line(old line)

  if edit line.tokens.first() is some(first) {
    first.inherits_capital = true
  } else {
    line.trailing_capital = true
  }
}

// Takes out the lost items whose gaps would cost a mark: one that starts the next item, or a pause
// that's left at the end of the line. This has to wait until marks have been told from words.
fn spare_marks(edit line: Line) {
  claim fixed_in_line(line) == fixed_in_line(old line)

  var kept = List<Token>()
  for token in line.tokens {
    is_at_risk = token.edges.starts_item
      and token.kind is :pause | :stop
      and before_lost_items(kept)?.role is not some(:link)
    space = if is_at_risk { pop_lost_items(edit kept, token.space) } else { token.space }
    kept.push(Token { ..token, space })
  }

  follows_pause =
    before_lost_items(kept) is some(mark) and mark.kind is :pause and not is_link(mark)
  if follows_pause and kept.last()?.kind is some(:gap) {
    _ = pop_lost_items(edit kept, "")
    line.trailing_space = ""
  }

  line.tokens = kept
}

// Returns the first of the spaces around them.
fn pop_lost_items(edit kept: List<Token>, take space: Text) -> Text {
  claim kept.flat_map(fixed_in_token) == (old kept).flat_map(fixed_in_token)

  while kept.last() is some(last) and is_lost_item(last) {
    decreases kept.size

    if not last.space.is_empty() or kept.size == 1 { space = last.space }
    _ = kept.pop()
  }

  space
}

fn before_lost_items(kept: [Token]) -> read Token? {
  kept.last_where(token => not is_lost_item(token))
}

// A line that opens with lost items continues the one above unless another item follows them there,
// since the marks after a list belong with the last item that's left. It's none for any other line.
pub fn continues(line: Line) -> Bool? {
  if line.tokens.first()?.role is not some(:lost(:item | :rest_of_list)) { return none }
  next = line.tokens.first_where(token => token.kind is not :gap or token.edges.starts_item)
  not (next?.edges.starts_item else false)
}

fn is_lost_item(token: Token) -> Bool { token.kind is :gap and token.role is :lost(:item) }
