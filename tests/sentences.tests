// Tries the ways that a sentence can end beside a gap, in the wording and in a shown value.

import audiences { Message, clause, untagged }
import ./helpers { rendered, shown, x }

test "a stop goes with its sentence" {
  expect rendered("Failed. {clause("Is {x} up")}? Retry.") == "Failed. Retry."
  expect rendered("{clause("Call {x}")}. Retry.") == "Retry."
  expect rendered("It said \"no.\" {clause("Call {x}")}.") == "It said \"no.\""
  expect rendered("{shown.tag("Disk full.")} {clause("Call {x}")}.") == "Disk full."
}

test "a shown value that ends with a dot doesn't cost a question its mark" {
  company = shown.tag("Acme Inc.")
  expect rendered("Did you pay {company}{clause(" on {x}")}? Call us.")
    == "Did you pay Acme Inc.? Call us."
  expect rendered("Thanks, {company} ({x})!") == "Thanks, Acme Inc.!"
}

test "a lost sentence leaves no stop, however the one before it ended" {
  call = clause("Call {x}")
  expect rendered("{shown.tag("Disk full.\n")}{call}.") == "Disk full.\n"
  expect rendered("{shown.tag("It said \"no.\"")} {call}.") == "It said \"no.\""
  expect rendered("{shown.tag("磁盘已满。")}{clause("请联系{x}")}。") == "磁盘已满。"
  expect rendered("(See b.) {call}. Retry.") == "(See b.) Retry."
}

test "a sentence keeps its stop after an abbreviation in brackets" {
  expect rendered("Pay it (by card, etc.){clause(" to {x}")}.") == "Pay it (by card, etc.)."
}

test "a stop is still one before a shown value that starts with whitespace" {
  expect rendered("Declined: {x}.{shown.tag("\n  at pay()")}") == "Declined.\n  at pay()"
}

const stops: List<Text> = [".", "!", "?", "?!", "…", "。", "！", "？"]
const wrappers = [("", ""), ("\"", "\""), ("“", "”"), ("(", ")"), ("(\"", "\")")]

// The same finished sentence as wording, as a value, and as a value inside the wording's marks.
fn finished(open: Str, stop: Str, close: Str) -> List<Message> {
  [
    untagged("{open}Disk full{stop}{close}"),
    "{shown.tag("{open}Disk full{stop}{close}")}",
    "{untagged(open)}{shown.tag("Disk full{stop}")}{untagged(close)}",
    "{shown.tag("{open}Disk full{stop}{close}\n")}",
  ]
}

test "after a finished sentence, a lost one leaves nothing, and a lost opening only its capital" {
  (open, close) = each(wrappers)
  for first in finished(open, each(stops), close) {
    for stop in stops {
      expect rendered("{first} {clause("Call {x}")}{untagged(stop)} Retry.")
        == rendered("{first} Retry.")
    }

    expect rendered("{first} {clause("On {x}, ")}it's down.") == rendered("{first} It's down.")
  }
}

test "a sentence that goes on after a shown name keeps its own mark" {
  name = shown.tag(each("Acme", "Acme Inc.", "Acme (U.S.)", "\"Acme Inc.\"", "Acme Hold…"))
  asides: List<Message> = [clause(" on {x}"), clause(" (ID {x})"), " {x}", " ({x})", ", {x}"]
  for aside in asides {
    for mark in ["?", "!", "?!", ",", ";"].map(untagged) {
      expect rendered("Pay {name}{aside}{mark} b") == rendered("Pay {name}{mark} b")
    }
  }
}

test "a sentence doesn't end twice because its last value ends it too" {
  stop = each(".", "!", "?", "…", "。")
  for mark in [".", stop].map(untagged) {
    expect rendered("It said {shown.tag("no{stop}")}{clause(" on {x}")}{mark}")
      == "It said no{stop}"
  }
}

test "whitespace after a mark counts the same in a shown value as in the wording" {
  (mark, rest) = (untagged(each(".", "!", "?", ":", ";")), each(" b", "\nb", "\u{a0}b"))
  expect rendered("Failed, {x}{mark}{shown.tag(rest)}") == rendered("Failed{mark}{untagged(rest)}")
}
