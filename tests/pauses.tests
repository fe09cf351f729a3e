// A comma, a colon, a semicolon or a dash stays only if it has something to separate.

import audiences { Message, untagged }
import ./helpers { rendered, shown, x }

test "of two pauses that meet, the stronger stays" {
  expect rendered("a, {x}, b") == "a, b"
  expect rendered("Tried: {x}, {x}, b") == "Tried: b"
  expect rendered("a, {x}; b") == "a; b"
  expect rendered("a: {x}; b") == "a; b"
  expect rendered("a, {x} — b") == "a — b"
  expect rendered("a - {x} - b") == "a - b"
  expect rendered("a {x}, b") == "a, b"
}

test "a pause goes if there's nothing on one side of it" {
  expect rendered("{x}: connection refused") == "connection refused"
  expect rendered("Declined: {x}.") == "Declined."
  expect rendered("Declined, {x}") == "Declined"
  expect rendered("Why, {x}?!") == "Why?!"
  expect rendered("See ({x}, b) and (a, {x}).") == "See (b) and (a)."
}

const separators = [" ", ", ", ": ", "; ", " — ", ". "]
const wrappers = [("", ""), ("(", ")"), ("\"", "\"")]

const blemishes = [
  "  ", " ,", " .", " :", " ;", "()", "( ", " )", "\"\"", ",,", ",.", "..", ":.", ";.", "— —",
]

test "no three-part sentence is left with stray punctuation" {
  (open, close) = each(wrappers)
  (first, second) = (untagged(each(separators)), untagged(each(separators)))
  for lost in 0..8 {
    parts = [1, 2, 4].map(bit => if (lost & bit) == 0 { shown.tag("kept") } else { x })
    wrapped: List<Message> = parts.map(part => "{untagged(open)}{part}{untagged(close)}")
    apart = rendered("{wrapped[0]}{first}{wrapped[1]}{second}{wrapped[2]}.")
    together =
      rendered("{parts[0]}{first}{untagged(open)}{parts[1]}{second}{parts[2]}{untagged(close)}.")
    for text in [apart, together] {
      expect blemishes.filter(blemish => text.contains(blemish)) == []
      expect text.count("kept") == parts.count(part => part.category == shown)
      expect text.is_empty() or (text.trim_prefix(open).starts_with("kept") and text.ends_with("."))
    }
  }
}
