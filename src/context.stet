// Settles what each token is by those around it. A dot, for one, can end a sentence, end an
// abbreviation, or be part of a word.

import ./abbreviations
import ./dashes
import ./pairs
import ./tokens { Kind, Line, Token, Written, fixed_in_line, fixed_in_token, touching_kind }

pub fn settle(take lines: List<Line>) -> List<Line> {
  claim result.flat_map(fixed_in_line) == (old lines).flat_map(fixed_in_line)

  var depth = 0
  for edit line in lines {
    line.tokens = read_in_context(pairs.turn_guillemets(line.tokens, edit depth))
  }

  var closings = Map<pairs.Family, Int>()
  for edit line in reverse lines {
    line.tokens = abbreviations.mark_dots(pairs.settle_openings(line.tokens, edit closings))
  }

  lines
}

// Whether some lost text ends with a bracket or a quote that opens, given that a word touches it.
pub fn ends_with_opening(written: [Written]) -> Bool {
  var depth = 0
  turned = pairs.turn_guillemets(tokens.split_lost(written), edit depth, beyond: :word)
  read_in_context(turned, beyond: :word).last()?.kind is some(:opening)
}

// Settles each token's kind, and makes one word of something like "config.yaml".
fn read_in_context(tokens: [Token], beyond: Kind? = none) -> List<Token> {
  claim result.flat_map(fixed_in_token) == tokens.flat_map(fixed_in_token)

  var settled = List<Token>(), open_quotes = List<Text>()
  for at, token in tokens {
    open_quote = open_quotes.last() else ""
    kind = kind_in_context(settled.last(), token, tokens[at + 1..], beyond, open_quote)
    if pairs.is_quote(token) { pairs.track_quote(edit open_quotes, token.text, kind) }

    if kind is :word and token.space.is_empty() {
      if edit settled.last() is some(last) and last.kind is :word {
        last.text.add(token.text)
        continue
      }
    }

    settled.push(Token { ..token, kind })
  }

  settled
}

fn kind_in_context(
  previous: read Token?,
  token: Token,
  rest: [Token],
  beyond: Kind?,
  open_quote: Str,
) -> Kind {
  claim (result is :value | :stand_in) == (token.kind is :value | :stand_in)

  touching = touching_kind(rest, beyond)
  runs_into_word = touching is some(:word | :value | :stand_in)
  is_spaced = not token.space.is_empty()

  if pairs.is_quote(token) {
    if pairs.opens_quotation(previous, token, touching, rest, open_quote) { return :opening }
    is_apostrophe = runs_into_word and rest is [next, ..] and pairs.is_apostrophe(token, next)
    return if is_apostrophe { :word } else { :closing }
  }

  match token.kind {
    // The marks in ".env", "3.5" and "https://" aren't punctuation.
    :stop | :pause
      if runs_into_word
        and rest is [next, ..]
        and starts_visibly(next.text)
        and token.text.bytes.all(byte => byte is '.' | ':' | '!' | '?') => :word
    :word if token.text is "-" | "--" and is_spaced and previous is not none and touching is none =>
      :pause
    :word if token.role is :minus => dashes.kind_of_minus(token, previous)
    :opening if token.text == "<" and touching is none => :word
    :closing if token.text == ">" and (is_spaced or starts_arrow(previous)) => :word
    else => token.kind
  }
}

// A value can be empty, or have whitespace of its own.
fn starts_visibly(text: Str) -> Bool { text.decode_char(0) is some((c, _)) and not c.is_space() }

fn starts_arrow(token: read Token?) -> Bool {
  token is some(shaft) and shaft.kind is :word and shaft.text.last_bytes(1) is "-" | "="
}
