// Tells which brackets and quotes open, which close, and which belong together.

import unicode
import ./tokens { Kind, Token, fixed_in_token, touching_kind }

// A bracket or a quote pairs only with one of its own family. "[0, 1)" and "`a'" are pairs.
pub type Family = bracket | angle_bracket | single_quote | double_quote | guillemet

pub fn family(mark: Token) -> Family {
  match mark.text {
    "<" | ">" => :angle_bracket
    "'" | "`" | "‘" | "’" | "‚" => :single_quote
    "\"" | "“" | "”" | "„" => :double_quote
    "«" | "»" | "‹" | "›" => :guillemet
    else => :bracket
  }
}

pub fn is_quote(token: Token) -> Bool {
  token.kind is :opening | :closing and family(token) is :single_quote | :double_quote
}

// Whether a quote opens. `touching` is the kind of what follows it with no space between, `rest` is
// the rest of its line, and `open_quote` began the quotation that it's in, if there is one.
pub fn opens_quotation(
  previous: read Token?,
  quote: Token,
  touching: Kind?,
  rest: [Token],
  open_quote: Str,
) -> Bool {
  is_spaced = not quote.space.is_empty()
  if touching is some(kind) {
    before = previous else return true
    if is_spaced or leads_in(before, is_in_quotation: not open_quote.is_empty()) { return true }
    if opens_without_space(before, quote.text, kind, rest, open_quote) { return true }
  }

  // These show by their shape that they open, even if a space follows. But in German they close,
  // and may do so right after a comma.
  has_opening_shape = quote.text is "“" | "‘" | "„" | "‚" and open_quote is not "„" | "‚"
  has_opening_shape and (is_spaced or previous?.kind is none | some(:opening))
}

// Whether a quotation can start right after this token, as it does in `key="value"` and `a,"b"`.
fn leads_in(token: Token, is_in_quotation: Bool) -> Bool {
  is_separator = token.kind is :pause or (token.kind is :word and token.text.ends_with("="))
  token.kind is :opening or (is_separator and not is_in_quotation)
}

// A quote can open with no space before it, as it does in Chinese or after a gap. This goes by what
// it's `touching` on its other side, and by whether there's one to close it.
fn opens_without_space(
  before: Token,
  quote: Str,
  touching: Kind,
  rest: [Token],
  open_quote: Str,
) -> Bool {
  runs_into_word = touching is :word | :value | :stand_in
  if not (runs_into_word or touching is :gap | :opening) { return false }

  match quote {
    "„" | "‚" => true
    "“" => open_quote != "„"
    "‘" => open_quote != "‚"
    "'" if runs_into_word and before.kind is not :word => false
    "'" | "\"" | "`" => quote != open_quote
      and not could_belong_to(before, quote)
      and rest.any(later => later.text == quote)
    else => false
  }
}

// Whether a quote could be the inch mark or the apostrophe of what comes before it.
fn could_belong_to(before: Token, quote: Str) -> Bool {
  if before.kind is :value | :stand_in { return true }
  last = before.text.chars.last() else return false
  if quote == "'" { takes_apostrophe(last) } else { last.is_digit() }
}

// Whether a quote that doesn't open belongs to the word or value that it runs into.
pub fn is_apostrophe(quote: Token, next: Token) -> Bool {
  quote.text is "'" | "’"
    and (next.kind is not :word
      or (next.text.decode_char(0) is some((c, _)) and takes_apostrophe(c)))
}

// Beside a Chinese character or a symbol, the same mark is a quote.
fn takes_apostrophe(c: Char) -> Bool { c.is_digit() or unicode.is_lower(c) or unicode.is_upper(c) }

// Keeps track of the quotations that are open, once a quote's kind has been settled.
pub fn track_quote(edit open_quotes: List<Text>, quote: Str, kind: Kind) {
  // The apostrophe of "the Smiths' dog" doesn't close a double quote.
  is_possessive = quote is "'" | "’" and open_quotes.last() is not some("'" | "‘")
  if kind is :opening { open_quotes.push(quote) }
  if kind is :closing and not is_possessive { _ = open_quotes.pop() }
}

// French writes « a », and German writes »a«. `depth` counts the quotations that are open, and is
// negative if they're German. A » that a space follows opens nothing, as in "Home » Help".
pub fn turn_guillemets(
  take tokens: List<Token>,
  edit depth: Int,
  beyond: Kind? = none,
) -> List<Token> {
  claim result.flat_map(fixed_in_token) == (old tokens).flat_map(fixed_in_token)

  for at in 0..tokens.size {
    if tokens[at].kind is not :opening | :closing or family(tokens[at]) is not :guillemet {
      continue
    }

    if tokens[at].kind is :opening {
      if depth < 0 { tokens[at].kind = :closing }
      depth += 1
    } else if depth > 0 {
      depth -= 1
    } else if touching_kind(tokens[at + 1..], beyond) is not none {
      tokens[at].kind = :opening
      depth -= 1
    }
  }

  tokens
}

// An opening that nothing closes is just a symbol, as in "<5" or ":(". This works backward, and
// `closings` counts the later ones that have no partner yet.
pub fn settle_openings(take tokens: List<Token>, edit closings: Map<Family, Int>) -> List<Token> {
  claim result.flat_map(fixed_in_token) == (old tokens).flat_map(fixed_in_token)

  for edit token in reverse tokens {
    if token.kind is :closing { closings.increment(family(token)) }
    if token.kind is :opening {
      edit unpaired = closings.get_or_insert(family(token), 0)
      if unpaired > 0 { unpaired -= 1 } else { token.kind = :word }
    }
  }

  tokens
}
