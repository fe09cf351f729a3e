import audiences { Message, clause, list, untagged }
import unicode
import ./helpers { account, rendered, shown, x }

test "a sentence that loses its beginning passes its capital on" {
  expect rendered("{clause("On {x}, ")}the job failed.") == "The job failed."
  expect rendered("Sorry. {clause("On {x}")}, it's down.") == "Sorry. It's down."
  expect rendered("It said \"no.\" {x}, try again.") == "It said \"no.\" Try again."
  expect rendered("{x}, your card expired.") == "Your card expired."
  expect rendered("- {clause("À {x} ")}échec") == "- Échec"
}

test "no capital is made up, or put on a value or a name" {
  expect rendered("{clause("on {x}, ")}the job failed") == "the job failed"
  expect rendered("Ask {clause("Dr. {x} or ")}the desk") == "Ask the desk"
  expect rendered("Banks, e.g. {x}, yours") == "Banks, e.g. yours"
  expect rendered("{clause("On {x}, ")}{shown.tag("root")} failed") == "root failed"
  expect rendered("{clause("On {x}, ")}config.yaml is gone") == "config.yaml is gone"
  expect rendered("{clause("On {x}, ")}iPhone sync failed") == "iPhone sync failed"
}

test "a list's lost first item passes its capital on" {
  expect rendered("Sorry. {list(["Call {x}", "retry", "wait"])}.") == "Sorry. Retry and wait."
  expect rendered("- {list(["", "Call {x}", "ask {x}", "wait"])}") == "- Wait"
  expect rendered(list(["({clause("Call {x}")})", "retry", "wait"])) == "Retry and wait"
}

test "a lost list passes its capital on, as does a lost clause that begins with one" {
  expect rendered("{list(["Call {x}", "ask {x}"])} then wait.") == "Then wait."
  expect rendered("{clause("{list(["Call {x}"])}, then ")}wait.") == "Wait."
  expect rendered("Sorry.{clause(" {list(["Call {x}"])}, then")} wait.") == "Sorry. Wait."
}

test "a sentence can start inside quotes or brackets" {
  expect rendered("\"{list(["Call {x}", "retry"])}.\"") == "\"Retry.\""
  expect rendered("Sorry. ({clause("On {x}, ")}it's down.)") == "Sorry. (It's down.)"
}

test "a capital passes over emptied brackets and quotes, but doesn't go into others" {
  expect rendered(list(["Call {x}", "({clause("{x}")}) retry"])) == "Retry"
  expect rendered(list(["Call {x}", "`retry`"])) == "`retry`"
}

test "a list makes up no capital, and puts none in mid-sentence or on a value or a name" {
  expect rendered(list(["call {x}", "Dr. {x}", "wait"])) == "wait"
  expect rendered(list(["{x}", "Dr. {x}", "wait"])) == "wait"
  expect rendered("Ask {list(["Dr. {x}", "the desk"])}.") == "Ask the desk."
  expect rendered("{list(["Call {x}", "{account.tag("A")} is free"])}.") == "account 1 is free."
  expect rendered(list(["Call {x}", "{shown.tag("root")}", "wait"])) == "root and wait"
  expect rendered(list(["Call {x}", "iPhone", "wait"])) == "iPhone and wait"
}

test "passing a capital on doesn't disturb the next item" {
  expect rendered("Type: {list(["Ctrl-{x}", "?", "c"])}") == "Type: ? and c"
}

// The ways to build a longer opening around a sentence's first words.
type Layer =
  | clause
  | lost_clause
  | only_item
  | first_item
  | lost_first_item
  | after_empty_item
  | more_words
  | space
  | brackets
  | quotes

fn wrapped(take inner: Message, layer: Layer) -> Message {
  match layer {
    :clause => clause(inner)
    :lost_clause => clause("{inner} on {x}")
    :only_item => list([inner])
    :first_item => list([inner, "retry", "wait"])
    :lost_first_item => list(["{inner} on {x}", "ask {x}", "retry"])
    :after_empty_item => list(["", inner])
    :more_words => "{inner} now"
    :space => " {inner}"
    :brackets => "({inner})"
    :quotes => "“{inner}”"
  }
}

// Returns what's left of a sentence whose first word is always lost.
fn sentence(before: Str, first_word: Str, layers: [Layer]) -> Text {
  var opening = clause("{untagged(first_word)} {x}")
  for layer in layers { opening = wrapped(opening, layer) }
  rendered("{untagged(before)}{opening} then stop.").trim_prefix(before.trim_end())
}

fn expect_capital_to_pass(layers: [Layer]) {
  for before in ["", "Sorry. ", "Sorry.\n- "] {
    lower = sentence(before, "call", layers)
    expect lower == lower.lower_ascii()

    at = lower.bytes.find_where(byte => byte.is_letter()) else panic("\"then\" is left")
    expect sentence(before, "Call", layers)
      == "{lower[..at]}{lower[at..at + 1].upper_ascii()}{lower[at + 1..]}"
  }

  expect sentence("Please ", "Call", layers) == sentence("Please ", "call", layers)
}

test "a lost capital goes to the sentence's first word that's left, and changes nothing else" (
  layers: List<Layer>,
) {
  expect_capital_to_pass(layers)
}

test "a lost capital is passed on from every opening of three layers" {
  expect_capital_to_pass([each(Layer.all), each(Layer.all), each(Layer.all)])
}

test "a word with a hyphen or a separate accent gets its capital" {
  expect rendered("{x}, re-enter your card.") == "Re-enter your card."
  expect rendered("{clause("On {x}, ")}sign-in failed.") == "Sign-in failed."
  expect rendered("{clause("Sur {x}, ")}e\u{301}chec.") == "E\u{301}chec."
}

// What can come between the letters of an ordinary word, and what only a name has there.
const in_words: List<Text> = ["", "-", "\u{2010}", "\u{2011}", "'", "’", "\u{301}", "\u{308}"]
const in_names: List<Text> = [".", "_", "/", "::", "@", "2", "P"]

test "every ordinary word in lower case gets the capital, and no name does" {
  letter = each("a", "é", "ж", "α")
  for first in in_words + in_names {
    for second in in_words + in_names {
      rest = "{first}b{second}c"
      start = if in_words.has(first) and in_words.has(second) {
        unicode.upper(letter)
      } else {
        letter
      }

      expect rendered("{x}, {untagged(letter + rest)} failed.") == "{start}{rest} failed."
    }
  }
}
