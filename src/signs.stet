// Removes the signs and possessives that belong to omitted values, as in "#{order}" and "{name}'s".
// It runs before the mending, which then sees each one as part of its value's gap.

import unicode
import ./tokens { Span, fixed_in_span }

pub fn remove(take spans: List<Span>) -> List<Span> {
  claim result.flat_map(fixed_in_span) == spans.flat_map(fixed_in_span)

  if not spans.any(is_omitted_value) { return spans }

  var joined = join_wording(spans)
  for at in 0..joined.size {
    :wording(text) = joined[at] else continue
    previous = joined[..at].last_where(span => span is not :edge(_))
    next = joined[at + 1..].first_where(span => span is not :edge(_))

    var rest = text[..]
    if previous is some(span) and is_omitted_value(span) { rest = without_ending(rest, next) }
    if next is some(span) and is_omitted_value(span) { rest = without_sign(rest) }
    if rest.size < text.size { joined[at] = :wording(rest) }
  }

  joined
}

// Whether a character could go with an omitted value, if there were one in the right place.
pub fn could_remove(c: Char) -> Bool { is_currency(c) or c is '#' | '@' | '%' | '\'' | '’' | 's' }

fn is_omitted_value(span: Span) -> Bool { span is :gap(gap) and gap.of is :value | :rest_of_list }

// Wording comes in pieces, which may be empty or end halfway through a word.
fn join_wording(take spans: List<Span>) -> List<Span> {
  claim result.flat_map(fixed_in_span) == spans.flat_map(fixed_in_span)

  var joined = List<Span>()
  for span in take spans {
    if span is :wording(more) {
      if more.is_empty() { continue }
      if edit joined.last() is some(:wording(text)) {
        text.add(more)
        continue
      }
    }

    joined.push(span)
  }

  joined
}

// Takes one sign from the end of the wording that comes before an omitted value.
fn without_sign(text: Str) -> Str {
  (_, signs) = unicode.split_suffix_where(text, c => is_currency(c) or c is '#' | '@')
  sign = signs.chars.last() else return text
  text[..text.size - sign.utf8_size()]
}

// Takes one sign or possessive from the start of the wording that comes after an omitted value.
fn without_ending(text: Str, next: read Span?) -> Str {
  from text

  if text.decode_char(0) is some((c, size)) and (is_currency(c) or c == '%') { return text[size..] }

  rest = text.strip_prefix("'s") else text.strip_prefix("’s") else return text
  following = if rest.is_empty() and next is some(:wording(more) | :value(more) | :stand_in(more)) {
    more[..]
  } else {
    rest
  }

  if following.decode_char(0) is some((c, _)) and continues_word(c) { text } else { rest }
}

fn continues_word(c: Char) -> Bool {
  unicode.is_letter(c)
    or unicode.category(c) is :decimal_number | :nonspacing_mark | :connector_punctuation
}

fn is_currency(c: Char) -> Bool { unicode.category(c) is :currency_symbol }
