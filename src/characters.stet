// Says what a character is by itself, before anything around it has been read.

import unicode
import ./tokens { Kind }

// Every quote counts as opening until its context has been read.
pub fn usual_kind(c: Char) -> Kind {
  match c {
    ',' | ';' | ':' | '—' | '–' | '、' | '，' | '；' | '：' => :pause
    '.' | '!' | '?' | '…' | '。' | '！' | '？' => :stop
    '"' | '\'' | '`' | '“' | '”' | '‘' | '’' => :opening
    '<' | '«' | '‹' => :opening
    '>' | '»' | '›' => :closing
    else => match unicode.category(c) {
      :open_punctuation => :opening
      :close_punctuation => :closing
      else => :word
    }
  }
}

// Whether a character says nothing by itself: it's whitespace, one of the marks above, or any other
// dash or quote.
pub fn is_filler(c: Char) -> Bool {
  c.is_space()
    or usual_kind(c) is not :word
    or unicode.category(c) is :dash_punctuation | :initial_punctuation | :final_punctuation
}

// Whether a character can come before a sentence's first letter.
pub fn can_lead_sentence(c: Char) -> Bool { c.is_space() or usual_kind(c) is :opening }

// Whether a character is an opening bracket, or a quote that opens in some language.
pub fn may_open(c: Char) -> Bool { usual_kind(c) is :opening or c is '»' | '›' }

// The stop that a text ends with, apart from whitespace and quotes.
pub fn final_stop(text: Str, past_brackets: Bool) -> Char? {
  (rest, _) = unicode.split_suffix_where(
    text,
    c => c.is_space() or usual_kind(c) is :opening or (past_brackets and usual_kind(c) is :closing),
  )
  last = try last_of(rest)
  if usual_kind(last) is :stop { last } else { none }
}

// `text.chars.last()` would read the whole text, which may be a long value.
pub fn last_of(text: Str) -> Char? { text.chars.next_back() }
