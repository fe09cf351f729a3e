// Closes the gaps that omissions leave. It only touches the spaces and marks next to a gap, so a
// message that lost nothing comes out as it was written.

import unicode
import ./abbreviations
import ./characters
import ./context
import ./dashes { is_link }
import ./lost_items
import ./pairs
import ./signs
import ./tokens { Kind, Line, Span, Token, fixed_in_line, fixed_in_span, fixed_in_token }

pub fn mend(take spans: List<Span>) -> Text {
  // Every value and stand-in comes through whole, and in its order.
  claim tokens.has_in_order(result, spans.flat_map(fixed_in_span))

  written = lines_of(spans)
  var lines = List<Line>(), follows_emptied_line = false, start = 0
  for at, line in written {
    invariant 0 <= start <= at and (start == at or at < written.size)
    invariant lines.flat_map(fixed_in_line) == written[..start].flat_map(fixed_in_line)

    next = written.get(at + 1)
    if next is some(below) and continues(below, line) { continue }

    if mend_passage(written[start..at + 1]) is some(mended) {
      // A paragraph that disappears takes the blank line after it along.
      starts_paragraph = lines.last()?.tokens.is_empty() else true
      if not (follows_emptied_line and starts_paragraph and mended.tokens.is_empty()) {
        lines.push(mended)
      }

      follows_emptied_line = false
    } else {
      follows_emptied_line = true
    }

    // A pause that moved up has nothing to separate if the rest of its paragraph was lost.
    ends_paragraph = next?.tokens.is_empty() else true
    if ends_paragraph and not ends_with_pause(line.tokens) { drop_moved_pause(edit lines) }
    start = at + 1
  }

  // If it was the last paragraph, it takes the blank line before it instead.
  if follows_emptied_line and lines.last() is some(last) and last.tokens.is_empty() {
    _ = lines.pop()
  }

  tokens.join(lines)
}

// Reads a message as lines of words, marks and gaps.
fn lines_of(take spans: List<Span>) -> List<Line> {
  claim result.flat_map(fixed_in_line) == spans.flat_map(fixed_in_span)

  prepared = lost_items.place_gaps(signs.remove(dashes.mark(spans)))
  lost_items.settle(context.settle(tokens.split(prepared)))
}

// A line continues the one above if it opens with a lost clause that began in lower case.
fn continues(line: Line, above: Line) -> Bool {
  if above.tokens.is_empty() or (above.tokens is [only] and is_bullet(only)) { return false }

  // A list's item can start with its line break.
  if above.trailing_edges.starts_item { return false }

  if lost_items.continues(line) is some(answer) { return answer }

  for token in line.tokens {
    if token.kind is not :gap or token.edges.starts_item { return false }
    if token.first_loss is some(loss) {
      return loss.of is :clause and loss.initial is some(:lower_case)
    }
  }

  false
}

fn drop_moved_pause(edit lines: List<Line>) {
  claim lines.flat_map(fixed_in_line) == (old lines).flat_map(fixed_in_line)

  edit line = lines.last() else return
  if line.tokens.last() is some(last) and last.kind is :pause and last.has_moved {
    _ = line.tokens.pop()
  }
}

// A passage is a line and those that continue it. They're mended into one, in which the first token
// that's left of each has its line break and margin. Returns none if no token is left.
fn mend_passage(lines: [Line]) -> Line? {
  claim lines.flat_map(fixed_in_line)
    == if result is some(mended) { fixed_in_line(mended) } else { [] }

  // If a passage had no stray mark as it was written, it has none when its gaps have been closed.
  claim if result is some(mended) and (every line in lines { is_clean(past_bullet(line)) }) {
    ([mended] == lines or is_clean(mended.tokens))
      and mended.tokens.all(token => token.kind is not :gap)
  }

  // Wrapped lines often end with a pause. Then the passage may too, but has no other stray mark.
  claim if result is some(mended)
      and (every line in lines { is_clean_up_to_end(past_bullet(line)) }) {
    [mended] == lines or is_clean_so_far(mended.tokens)
  }

  // No line break is put before a pause or a stop.
  claim if result is some(mended) and (every line in lines { is_one_line(line) }) {
    mended.tokens.all(is_on_its_line)
  }

  if lines is [line] and not line.tokens.any(may_need_mending) { return line }

  var mender = Mender {}, line_break = "", trailing_space = ""
  for at, line in lines {
    invariant mender.fixed() == lines[..at].flat_map(fixed_in_line)
    invariant at > 0 or mender.kept.is_empty()
    invariant if (every each in lines { is_clean_up_to_end(past_bullet(each)) }) {
      is_clean_so_far(mender.kept)
    }

    invariant if (every each in lines { is_clean(past_bullet(each)) }) {
      not ends_with_pause(mender.kept)
    }

    // The line break counts as a space in the gap.
    if at > 0 { mender.seam = " " }
    mender.add_line(copy past_bullet(line))

    start = mender.line_start else continue
    edit first = mender.kept.get(start) else continue
    if start == 0 {
      line_break = line.line_break
      first.space = margin(line)
    } else {
      first.space = trailing_space + line.line_break + margin(line)
    }

    trailing_space = if mender.seam is none { line.trailing_space } else { "" }
  }

  if mender.kept.is_empty() { return none }
  Line { line_break, tokens: mender.kept, trailing_space }
}

fn may_need_mending(token: Token) -> Bool {
  token.kind is :gap | :dot or token.inherits_capital or is_link(token)
}

fn ends_with_pause(line: [Token]) -> Bool { line.last()?.kind is some(:pause) }

// A line's indentation, with its bullet if it has one.
fn margin(line: Line) -> Text {
  claim if is_one_line(line) { not result.has('\n') }

  first = line.tokens[0]
  if has_bullet(line) { first.space + first.text + line.tokens[1].space } else { first.space }
}

fn past_bullet(line: Line) -> [Token] {
  line.tokens[if has_bullet(line) { 1 } else { 0 }..]
}

fn has_bullet(line: Line) -> Bool {
  [bullet, next, ..] = line.tokens else return false
  is_bullet(bullet) and not next.space.is_empty()
}

fn is_bullet(token: Token) -> Bool { token.kind is :word and token.text is "-" | "*" | "•" }

// A passage that's being mended. `seam` is set from a gap until the next token that's kept, and
// holds the space to put before that token if it's a word. `lost_capital` says that an omission
// took a capital, which passes to the next token that's kept if that word now starts the sentence.
// `item_start` is how many tokens were kept before the latest item that may start with a gap.
// `line_start` is how many were kept before the first that stays on the latest line, if any does.
type Mender {
  kept: List<Token> = [],
  seam: Text? = none,
  lost_capital: Bool = false,
  item_start: Size? = none,
  line_start: Size? = none,
}

fn Mender.add_line(edit self, take line: List<Token>) {
  claim @fixed() == (old self).fixed() + line.flat_map(fixed_in_token)
  spec starts_clean = is_clean_so_far(old @kept)
    and ((old @kept).is_empty() or old @seam is not none)
    and is_clean_up_to_end(old line)
  claim if starts_clean { is_clean_so_far(@kept) }
  claim if ends_with_pause(@kept) {
    ends_with_pause(old @kept) or ends_with_pause(old line) or not starts_clean
  }

  claim if (old @kept).all(is_on_its_line) and (old line).all(is_on_its_line) {
    @kept.all(is_on_its_line)
  }

  claim @starts_line_with_text()

  follows_pause = ends_with_pause(@kept)
  @line_start = none
  for at in 0..line.size {
    invariant if starts_clean {
      is_clean_so_far(@kept)
        and (@seam is not none or at == line.size or not is_stray(@kept.last(), line.get(at)))
    }

    invariant if starts_clean {
      every i in at..line.size - 1 { not is_stray(line[i], line[i + 1]) }
    }

    invariant if starts_clean { ends_with_pause(line) == ends_with_pause(old line) }
    invariant if @seam is none and ends_with_pause(@kept) {
      if at == 0 { follows_pause } else { line[at - 1].kind is :pause }
    }

    invariant if (old @kept).all(is_on_its_line) and (old line).all(is_on_its_line) {
      @kept.all(is_on_its_line) and line.all(is_on_its_line)
    }

    invariant @starts_line_with_text()

    invariant @fixed() + line[at..].flat_map(fixed_in_token)
      == (old self).fixed() + (old line).flat_map(fixed_in_token)

    // In `Can't find "{name}."` the stop has to outlive the quotes, so it moves out of them.
    if @is_in_emptied_quote() and ends_quote(line[at..]) { line.swap(at, at + 1) }
    @add(line[at])
  }

  // An emptied line leaves a pause that ended it or the line above, for the line that comes next.
  leaves_pause = @line_start is none and (follows_pause or ends_with_pause(line))
  if @seam is none or leaves_pause { return }

  awaits_item = @is_at_item_start()
  @drop_pauses()
  if awaits_item { @item_start = @kept.size }
}

fn Mender.is_in_emptied_quote(self) -> Bool {
  @seam is not none
    and @kept.last() is some(last)
    and last.kind is :opening
    and pairs.is_quote(last)
}

// Whether these tokens start with a mark and then a closing quote, which has no mark of its own.
fn ends_quote(rest: [Token]) -> Bool {
  [mark, quote, ..] = rest else return false
  if rest.get(2)?.kind is some(:stop | :pause) { return false }
  mark.kind is :stop | :pause and quote.kind is :closing and pairs.is_quote(quote)
}

fn Mender.add(edit self, token: Token) {
  claim @fixed() == (old self).fixed() + fixed_in_token(token)
  claim if is_clean_so_far(old @kept)
      and (old @seam is not none or not is_stray((old @kept).last(), token)) {
    is_clean_so_far(@kept)
  }

  claim @seam is not none
    or (@kept.last() is some(last)
      and last.kind == token.kind
      and (last.kind is :word or last.text == token.text))
    or (token.kind is :stop and @last_kind() is some(:stop | :closing))
  claim if (old @kept).all(is_on_its_line) and is_on_its_line(token) { @kept.all(is_on_its_line) }
  claim if (old self).starts_line_with_text() { @starts_line_with_text() }

  if token.inherits_capital { @lost_capital = true }

  // A list's item is mended at its edges as a line is at its ends. Otherwise the colon of
  // "{name}: overdue" would beat the comma before it, and join the item to its neighbor.
  if token.edges.follows_item and @seam is not none { @drop_pauses() }
  if token.edges.starts_item and token.kind is :gap | :opening { @item_start = @kept.size }

  // A lost item needs no other mending, but can bring a full stop up to an abbreviation.
  if token.first_loss is not none and @would_double_dot(token) { return @add_stop(token) }
  if @seam is none and token.kind is not :gap and not is_link(token) { return @keep(token) }

  match token.kind {
    :gap => @drop(token)
    :pause => @add_pause(token)
    :stop => @add_stop(token)
    :dot => panic("no gap comes between an abbreviation and its dot")
    :closing => @add_closing(token)
    :word | :value | :stand_in | :opening => @add_word(token)
  }
}

// Of two pauses that meet, the stronger stays.
fn Mender.add_pause(edit self, pause: Token) {
  claim if pause.kind is :pause { @fixed() == (old self).fixed() }
  claim if pause.kind is :pause and is_clean_so_far(old @kept) { is_clean_so_far(@kept) }
  claim @seam is not none
    or (@kept.last() is some(last)
      and last.kind == pause.kind
      and (last.kind is :word or last.text == pause.text))

  // In "{name}, your card expired." the name stood where the capital belongs.
  if pause.text == "," and starts_sentence_after(@kept, past_brackets: false) {
    @lost_capital = true
  }

  if @is_at_item_start() { return @drop(pause) }

  // A list's separator is needed even after a stop, as in "Acme Inc., banks and shops".
  follows_stop = last_unquoted(@kept)?.kind is some(:stop) and not pause.edges.follows_item
  last = @kept.last() else return @drop(pause)
  if last.kind is :opening or follows_stop { return @drop(pause) }
  if is_link(pause) and dashes.are_apart(last, @space_before(pause), pause) { return @drop(pause) }
  if last.kind is :pause and strength(last) >= strength(pause) { return @drop(pause) }

  // The stronger pause takes the weaker one's place, which may be right after an item.
  edges = if last.kind is :pause { last.edges } else { pause.edges }
  @drop_pauses()
  @keep(Token { ..pause, edges })
}

// These go from the weakest to the strongest.
type Pause = comma | dash | colon | semicolon

// Any ordinary pause is stronger than a link.
fn strength(token: Token) -> (Bool, Int) {
  pause: Pause = match token.text {
    ";" | "；" => :semicolon
    ":" | "：" => :colon
    "," | "，" | "、" => :comma
    else => :dash
  }

  (not is_link(token), Int(pause))
}

// A stop stays only if it has a sentence to end.
fn Mender.add_stop(edit self, stop: Token) {
  claim if stop.kind is :stop { @fixed() == (old self).fixed() }

  if @is_at_item_start() { return @drop(stop) }
  @drop_pauses()
  if @last_kind() is none | some(:opening) or @has_ended_sentence() or @is_redundant(stop) {
    @drop(stop)
  } else if @would_double_dot(stop) {
    @end_sentence_at_dot()
  } else {
    @keep(stop)
  }
}

fn Mender.would_double_dot(self, token: Token) -> Bool {
  is_full_stop(token) and last_unquoted(@kept)?.kind is some(:dot)
}

// The abbreviation's dot does for the full stop, which counts as kept.
fn Mender.end_sentence_at_dot(edit self) {
  if edit last_unquoted(edit @kept) is some(dot) { dot.kind = :stop }
  @seam = none
  @lost_capital = false
}

fn is_full_stop(token: Token) -> Bool { token.kind is :stop and token.text is "." | "。" }

// A value's own stop does for a full stop, but "Did you pay Acme Inc.?" still needs its mark.
fn Mender.is_redundant(self, stop: Token) -> Bool {
  final_stop(@kept, past_brackets: false) is some(own)
    and (is_full_stop(stop) or stop.text == "{own}")
}

// Brackets or quotes with nothing left in them go too, which widens the gap.
fn Mender.add_closing(edit self, closing: Token) {
  claim if closing.kind is :closing { @fixed() == (old self).fixed() }

  @drop_pauses()
  if not (@kept.last() is some(last) and is_pair(last, closing)) { return @keep(closing) }
  opening = @kept.remove(@kept.size - 1)
  if opening.inherits_capital { @lost_capital = true }
  if @line_start == @kept.size { @line_start = none }
  @seam = opening.space
}

// A bracket and a quote aren't a pair, or the inch mark of `({x}")` would take the bracket along.
fn is_pair(first: Token, closing: Token) -> Bool {
  first.kind is :opening and pairs.family(first) == pairs.family(closing)
}

fn Mender.add_word(edit self, word: Token) {
  claim @fixed() == (old self).fixed() + fixed_in_token(word)
  claim if word.kind is :word | :value | :stand_in | :opening and is_clean_so_far(old @kept) {
    is_clean_so_far(@kept)
  }

  if @kept.last() is some(last)
      and is_link(last)
      and dashes.are_apart(last, @space_before(word), word) {
    @drop_pauses()
  }

  space = if @last_kind() is none | some(:opening) { "" } else { @space_before(word) }
  @keep(Token { ..word, space })
}

// Leaves alone what may be a name whose spelling matters, such as "iPhone" or "config.yaml".
fn capitalized(word: Str) -> Text {
  var chars = word.char_list()
  if not chars.all(is_in_ordinary_word) { return word }
  chars[0] = unicode.title_char(chars[0])
  Text.from_chars(chars)
}

fn is_in_ordinary_word(c: Char) -> Bool {
  unicode.is_lower(c)
    or c is '\'' | '’'
    or unicode.category(c) is :dash_punctuation | :nonspacing_mark
}

fn starts_sentence_after(kept: [Token], past_brackets: Bool) -> Bool {
  if kept is [.., word, _] and abbreviations.is_lead_in(word.text) { return false }
  kept.is_empty() or final_stop(kept, past_brackets) is not none
}

// Whether the next word would be its sentence's first, even if brackets or quotes open before it.
fn Mender.awaits_first_word(self) -> Bool {
  last = @kept.find_last_where(token => token.kind is not :opening) else return true
  starts_sentence_after(@kept[..last + 1], past_brackets: true)
}

fn Mender.keep(edit self, take token: Token) {
  if @lost_capital and token.kind is :word and @awaits_first_word() {
    token.text = capitalized(token.text)
  }

  // If this is a bracket or a quote that turns out to be empty, it gives the capital back.
  token.inherits_capital = @lost_capital

  // A mark that would start its line goes before the line break, if anything is left above.
  if @line_start is none {
    token.has_moved = token.kind is :pause | :stop | :dot and not @kept.is_empty()
    if not token.has_moved { @line_start = @kept.size }
  }

  @kept.push(token)
  @seam = none
  @lost_capital = false
}

fn Mender.drop(edit self, token: Token) { @seam = @space_before(token) }

// Of all the spaces around a gap, only the first is kept.
fn Mender.space_before(self, token: Token) -> Text {
  if @seam is some(space) and not space.is_empty() { space } else { token.space }
}

fn Mender.drop_pauses(edit self) {
  claim @fixed() == (old self).fixed()
  claim @kept.is_prefix_of(old @kept) and @last_kind() is not some(:pause)
  claim every token in (old @kept)[@kept.size..] { token.kind is :pause }
  claim @seam == old @seam

  while @last_kind() is some(:pause) {
    decreases @kept.size

    _ = @kept.pop()
  }
}

fn Mender.is_at_item_start(self) -> Bool { @item_start == @kept.size }

fn Mender.last_kind(self) -> Kind? { @kept.last()?.kind }

// Whether a sentence ended before the gap. A stop in brackets or in a shown value is often just an
// abbreviation's, so it counts only if a space and a lost capital come after it.
fn Mender.has_ended_sentence(self) -> Bool {
  if last_unquoted(@kept)?.kind is some(:stop) { return true }
  @lost_capital and @seam != "" and final_stop(@kept, past_brackets: true) is not none
}

// The stop that the text so far ends with, even one inside quotes or at the end of a shown value.
fn final_stop(kept: [Token], past_brackets: Bool) -> Char? {
  last = try kept.last_where(
    token => not (pairs.is_quote(token) or (past_brackets and token.kind is :closing))
  )
  if last.kind is :stop | :value { characters.final_stop(last.text, past_brackets) } else { none }
}

fn last_unquoted(kept: [Token]) -> edit Token? {
  kept.last_where(token => not pairs.is_quote(token))
}

// The claims above are written in terms of these definitions.

// Whether two neighbors leave a mark with nothing to separate, end or enclose. Either is none at
// its end of the line. A gap counts as the word that was there.
spec fn is_stray(first: Token?, second: Token?) -> Bool {
  // This is the separator after an item that ends with a stop.
  if first?.kind is some(:stop) and second is some(next) {
    if next.kind is :pause and next.edges.follows_item { return false }
  }

  // A sentence goes on after an abbreviation's dot, so the only stray mark there is a full stop.
  if first?.kind is some(:dot) and second is some(next) {
    if next.kind is :stop and next.text is "." | "。" { return true }
  }

  match second?.kind {
    some(:dot) => first?.kind is not some(:word)
    some(:pause | :stop) => first?.kind is none | some(:opening | :pause | :stop)
    some(:closing) => first?.kind is some(:pause)
      or (first is some(a)
        and second is some(b)
        and a.kind is :opening
        and pairs.family(a) == pairs.family(b))
    none => first?.kind is some(:pause)
    else => false
  }
}

spec fn is_clean(line: [Token]) -> Bool {
  every i in 0..=line.size { not is_stray(line.get(i - 1), line.get(i)) }
}

spec fn is_clean_up_to_end(line: [Token]) -> Bool {
  every i, token in line { not is_stray(line.get(i - 1), token) }
}

spec fn is_clean_so_far(kept: [Token]) -> Bool {
  every i, token in kept {
    token.kind is not :gap and not is_stray(kept.get(i - 1), token)
  }
}

spec fn is_one_line(line: Line) -> Bool { line.tokens.all(token => not token.space.has('\n')) }

// A mark belongs on the line of the token before it.
spec fn is_on_its_line(token: Token) -> Bool {
  token.kind is not :pause | :stop | :dot or not token.space.has('\n')
}

// Whether what's left of a line that continues another starts with something other than a mark.
spec fn Mender.starts_line_with_text(self) -> Bool {
  start = @line_start else return true
  start == 0 or (@kept.get(start) is some(first) and first.kind is not :pause | :stop | :dot)
}

spec fn Mender.fixed(self) -> List<[u8]> { @kept.flat_map(fixed_in_token) }
