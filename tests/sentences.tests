// Tries the ways that a sentence can end beside a gap, in the wording and in a shown value.

import audiences { Message, clause, untagged }
import ./helpers { rendered, shown, x }

const stops: List<Text> = [".", "!", "?", "?!", "…", "。", "！", "？"]
const wrappers = [("", ""), ("\"", "\""), ("“", "”"), ("(", ")"), ("(\"", "\")")]

// The same finished sentence as wording, as a value, and as a value inside the wording's marks.
fn finished(open: Str, stop: Str, close: Str) -> List<Message> {
  [
    untagged("{open}Disk full{stop}{close}"),
    "{shown.tag("{open}Disk full{stop}{close}")}",
    "{untagged(open)}{shown.tag("Disk full{stop}")}{untagged(close)}",
    "{shown.tag("{open}Disk full{stop}{close}\n")}",
  ]
}

test "after a finished sentence, a lost one leaves nothing, and a lost opening only its capital" {
  (open, close) = each(wrappers)
  for first in finished(open, each(stops), close) {
    for stop in stops {
      expect rendered("{first} {clause("Call {x}")}{untagged(stop)} Retry.")
        == rendered("{first} Retry.")
    }

    expect rendered("{first} {clause("On {x}, ")}it's down.") == rendered("{first} It's down.")
  }
}

test "a sentence that goes on after a shown name keeps its own mark" {
  name = shown.tag(each("Acme", "Acme Inc.", "Acme (U.S.)", "\"Acme Inc.\"", "Acme Hold…"))
  asides: List<Message> = [clause(" on {x}"), clause(" (ID {x})"), " {x}", " ({x})", ", {x}"]
  for aside in asides {
    for mark in ["?", "!", "?!", ",", ";"].map(untagged) {
      expect rendered("Pay {name}{aside}{mark} b") == rendered("Pay {name}{mark} b")
    }
  }
}

test "a sentence doesn't end twice because its last value ends it too" {
  stop = each(".", "!", "?", "…", "。")
  for mark in [".", stop].map(untagged) {
    expect rendered("It said {shown.tag("no{stop}")}{clause(" on {x}")}{mark}")
      == "It said no{stop}"
  }
}

test "whitespace after a mark counts the same in a shown value as in the wording" {
  (mark, rest) = (untagged(each(".", "!", "?", ":", ";")), each(" b", "\nb", "\u{a0}b"))
  expect rendered("Failed, {x}{mark}{shown.tag(rest)}") == rendered("Failed{mark}{untagged(rest)}")
}
