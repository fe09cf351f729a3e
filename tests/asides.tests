// A sentence that loses an aside has to read as if that had never been written. This needs no
// model, so it can try wording that isn't tidy prose.

import audiences { Message, clause, untagged }
import ./helpers { rendered, x }

const tidy: List<Text> = [
  "word", "(word)", "\"word\"", "'word'", "“word”", "<word>", "[0, 1)", "a->b", "a=>b", "«a\nb»",
  "»a\nb«", "« a »", "«Inc.»",
]

// Each has a mark that looks like an opening, and that nothing closes.
const unclosed: List<Text> = [
  "'('",
  "\"[\"",
  "`\{`",
  "\"word \"",
  "\"$ \"",
  ":(",
  "'90s",
  "<5",
  "(<)",
  "f(",
]

// A mark in one of these would pair with one that's unclosed, so they only come before those.
const unopened: List<Text> = ["')'", "Smiths'", "5\"", "1)"]

const terms = tidy + unclosed + unopened
const links = [" ", ", ", "; ", ". ", "? "]

type Term = Int where 0 <= it < terms.size
type Link = Int where 0 <= it < links.size

fn expect_no_trace(phrases: [(Term, Link)]) {
  var message = untagged(""), plain = ""
  for (term, link) in phrases.sorted_by(((term, _)) => not unopened.has(terms[term])) {
    message.add("{untagged(terms[term])}{clause(" on {x}")}{untagged(links[link])}")
    plain.add(terms[term] + links[link])
  }

  expect rendered("Got {message}done.") == "Got {plain}done."
}

test "a lost aside leaves no trace, whatever comes before it" (phrases: List<(Term, Link)>) {
  expect_no_trace(phrases)
}

test "a lost aside leaves no trace after any two terms" {
  (first, link) = (each(0..terms.size), each(0..links.size))
  for second in 0..terms.size { expect_no_trace([(first, link), (second, link)]) }
}
