// Tells an abbreviation's dot from a full stop.

import unicode
import ./characters
import ./tokens { Token, fixed_in_token }

// The stop of an abbreviation is just a dot, unless what's lost after it began with a capital.
pub fn mark_dots(take tokens: List<Token>) -> List<Token> {
  claim result.flat_map(fixed_in_token) == (old tokens).flat_map(fixed_in_token)

  for at in 0..tokens.size {
    if tokens[at].kind is not :stop or not ends_with_abbreviation(tokens[..at + 1]) { continue }
    if not starts_with_lost_capital(tokens[at + 1..]) { tokens[at].kind = :dot }
  }

  tokens
}

fn ends_with_abbreviation(tokens: [Token]) -> Bool {
  [.., word, stop] = tokens else return false
  if word.kind is not :word or stop.text != "." or not stop.space.is_empty() { return false }

  // In "{name}Co." it's only the end of a word.
  if word.space.is_empty() and tokens.get(tokens.size - 3) is some(before) {
    if characters.last_of(before.text) is some(c) and not characters.is_filler(c) { return false }
  }

  is_abbreviation(word.text)
}

// The word comes without its last dot.
fn is_abbreviation(word: Str) -> Bool {
  word is "etc" | "Inc" | "Ltd" | "Corp" | "Co" | "Dr" | "Mr" | "Mrs" | "Ms"
    or (word.has('.') and not is_lead_in(word) and word.split('.').all(is_single_letter))
}

// These lead in to what follows them. Their last dot stays a stop, so that "e.g. {a}, b" loses its
// comma, but it calls for no capital.
pub fn is_lead_in(word: Str) -> Bool { word is "e.g" | "i.e" }

fn is_single_letter(text: Str) -> Bool {
  (letter, size) = text.decode_char(0) else return false
  unicode.is_letter(letter) and text[size..].chars.all(c => unicode.category(c) is :nonspacing_mark)
}

// Pauses, brackets and quotes may come before the loss.
fn starts_with_lost_capital(tokens: [Token]) -> Bool {
  next = tokens.first_where(
    token => token.first_loss is not none or token.kind is not :gap | :pause | :opening | :closing
  ) else return false
  next.first_loss is some(loss) and loss.initial is some(:capital)
}
