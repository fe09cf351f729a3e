// A line continues the one before it if it opens with a lost clause that began in lower case.

import audiences { Message, clause, list, untagged }
import ./helpers { rendered, shown, x }

// A clause that's lost, and that begins with these words.
fn lost(words: Str) -> Message { clause("{untagged(words)} {x}") }

test "a mark moves to the end of the line that it continues" {
  expect rendered("The request failed\n{lost("on")}. Please retry.")
    == "The request failed.\nPlease retry."
  expect rendered("The request failed{lost("\non")}. Please retry.")
    == "The request failed.\nPlease retry."
  expect rendered("The request failed\n  {lost("on")}, and was dropped.")
    == "The request failed,\n  and was dropped."
  expect rendered("We wrote to {shown.tag("Ann")}\n{lost("at")}\n{lost("about")}.\nThanks.")
    == "We wrote to Ann.\nThanks."
}

test "a mark that moves up meets one that's already there by the usual rules" {
  expect rendered("It failed on a,\n{lost("and on")}.") == "It failed on a."
  expect rendered("Can you retry at 5 p.m.\n{lost("on")}? Thanks.")
    == "Can you retry at 5 p.m.?\nThanks."
  expect rendered("We tried a,\n{lost("then")},\nand then c.") == "We tried a,\nand then c."
  expect rendered("It failed.\n{lost("on")}, we retried.") == "It failed.\nWe retried."
}

test "a line that continues no other is mended on its own" {
  expect rendered("Payment failed\n{x}, please retry.") == "Payment failed\nPlease retry."
  expect rendered("Payment failed\n{lost("See")}\n{lost("or")}.\nRetry.")
    == "Payment failed\nRetry."
  expect rendered("Steps\n- retry\n- {lost("call")}.") == "Steps\n- retry"
  expect rendered("Payment failed\n\n{lost("see")}. Retry.") == "Payment failed\n\nRetry."
}

test "an emptied line that opened with a value leaves the pause above it" {
  expect rendered("Failed on a,\n{x}.") == "Failed on a,"
}

test "a capital passes over the line break" {
  expect rendered("Sorry. {lost("On")}\n{lost("at")} it's down.") == "Sorry.\nIt's down."
  expect rendered("- {lost("On")}\n  {lost("at")} it's down.") == "  It's down."
}

test "a moved mark goes before the whitespace that ends a line, and after its last word" {
  expect rendered("Failed  \r\n{lost("on")}. Retry ") == "Failed.  \r\nRetry "
  expect rendered("a\n{lost("on")}, b\n {lost("on")}; c\n{lost("on")}.") == "a,\nb;\n c."
}

test "a pause doesn't move up to where it has nothing to separate" {
  rests: List<Message> = [" {x}", " ({x})", "\n{lost("at")}", "\n{x}."]
  for rest in rests {
    expect rendered("Failed\n{lost("on")},{rest}") == "Failed"
    expect rendered("Failed\n{lost("on")},{rest}\n\nRetry.") == "Failed\n\nRetry."
  }

  expect rendered("Failed\n{lost("on")}, {lost("at")}\nRetry.") == "Failed\nRetry."
  expect rendered("Failed\n{lost("on")}, {lost("at")},\nand ended.") == "Failed,\nand ended."
}

test "a line that has no mark to move leaves the end of the one above as it is" {
  expect rendered("Tried a,\n{lost("then")}\nand c.") == "Tried a,\nand c."
  expect rendered("Tried a,\n{lost("then")}") == "Tried a,"
  expect rendered("Tried a, {x}\n{lost("on")} and c.") == "Tried a\nand c."
}

test "a pause before a gap at a line's end is gone before a mark moves up" {
  expect rendered("Tried a, {x},\nand c.") == "Tried a\nand c."
  expect rendered("Tried: {x}\n{lost("or")}, b") == "Tried,\nb"
}

test "the clause's first letter can be in a list, or come after an empty clause" {
  expect rendered("Failed\n{clause(list(["on {x}"]))}. Retry.") == "Failed.\nRetry."
  expect rendered("Failed\n{clause("")}{lost("on")}. Retry.") == "Failed.\nRetry."
}

test "a bullet is too little to take a mark" {
  expect rendered("Steps\n- {x}\n  {lost("on")}. Retry") == "Steps\n  Retry"
  expect rendered("Steps\n-\n  {lost("on")}. Retry") == "Steps\n-\n  Retry"
}

test "brackets are mended across the line break" {
  expect rendered("Failed (\n{lost("on")}). Retry.") == "Failed.\nRetry."
  expect rendered("Failed (\n{lost("on")}, twice).") == "Failed (\ntwice)."
  expect rendered("Failed (twice\n{lost("on")}, {x}).") == "Failed (twice\n)."
}

test "a list's separator moves up, but a mark at an item's start doesn't" {
  expect rendered(list(["a\n{lost("on")}", "b", "c"])) == "a,\nb and c"
  expect rendered("Steps{list(["{lost("\ncall")}: wait"])}") == "Steps\nwait"
  expect rendered(list(["a", "{lost("on")}\n{lost("at")}: b", "c"])) == "a\nb and c"
}

test "a stray mark that's written on one line doesn't keep the others from being mended" {
  expect rendered("It said \"no,\" and failed\n{lost("on")}, {x}, twice ({x}).")
    == "It said \"no,\" and failed,\ntwice."
  expect rendered("It failed, {x}, twice ({x})\n{lost("on")}, e.g., today.")
    == "It failed, twice,\ne.g., today."
}

const marks: List<Text> = ["", ",", ";", ":", " —", " -", ".", "?", "?!", "…", "。"]
const line_breaks: List<Text> = ["\n", "\r\n", "\n  ", "\r\n\t"]
const lower_case: List<Text> = ["on", "à", "(on)", "“ on”"]

type Mark = Int where 0 <= it < marks.size
type LineBreak = Int where 0 <= it < line_breaks.size
type LowerCase = Int where 0 <= it < lower_case.size
type Ending = Int where 0 <= it < endings.size
type Loss = Int where 0 <= it < losses.size

const endings: List<Message> = [
  "It failed",
  "It failed,",
  "It failed;",
  "It failed.",
  "It said \"no.\"",
  "It failed (twice)",
  "(It failed.)",
  "At 5 p.m.",
  "Hosts, e.g.",
  "Ask {shown.tag("Ann,")}",
  "{shown.tag("Disk full.")}",
  "  - It failed",
  "It failed {x}",
  "It failed. {clause("On {x}")}",
]

const losses: List<Message> = [" {x}", " ({x})", " \"{x}.\"", clause(" at {x}"), clause(" See {x}")]

// A line that continues another, up to its first word.
data Opening {
  line_break: LineBreak = 0,
  is_break_in_clause: Bool = false,
  words: LowerCase = 0,
  mark: Mark,
  more: List<(Loss, Mark)> = [],
}

// Wrapping changes nothing but the whitespace before the first word that's left after it.
fn expect_as_on_one_line(ending: Message, emptied_lines: Int, opening: Opening) {
  (line_break, words) = (line_breaks[opening.line_break], lower_case[opening.words])
  var wrapped = copy ending, straight = copy ending
  for _ in 0..=emptied_lines {
    straight.add(" {lost(words)}")
    wrapped.add(
      if opening.is_break_in_clause {
        lost(line_break + words)
      } else {
        "{untagged(line_break)}{lost(words)}"
      }
    )
  }

  var rest = untagged(marks[opening.mark]), previous = opening.mark
  for (loss, mark) in opening.more {
    // A hyphen that touches a gap is read as a word, and not as a pause.
    if marks[previous] == " -" { rest.add(" ") }
    rest.add("{losses[loss]}{untagged(marks[mark])}")
    previous = mark
  }

  (before, word) = rendered("{straight}{rest} more").cut_last(' ')
  expect rendered("{wrapped}{rest} more")
    == before.trim_end() + line_break + (word else panic("it's left"))
}

test "wrapped prose has the marks and capitals that it would have on one line" (
  ending: Ending,
  has_emptied_line: Bool,
  opening: Opening,
) {
  expect_as_on_one_line(endings[ending], if has_emptied_line { 1 } else { 0 }, opening)
}

test "wrapping changes no mark after any ending, for any two marks with a loss between them" {
  (ending, mark) = (each(endings), each(0..marks.size))
  for emptied_lines in 0..3 {
    expect_as_on_one_line(ending, emptied_lines, Opening { mark })
  }

  for loss in 0..losses.size {
    for second in 0..marks.size {
      expect_as_on_one_line(ending, 0, Opening { mark, more: [(loss, second)] })
    }
  }
}

test "an emptied line goes, and leaves its mark" {
  (mark, line_break) = (each(marks), each(line_breaks))
  for after in ["", "\n", "\nmore", "\n\nMore"] {
    expect rendered("Failed{lost("{line_break}on")}{untagged(mark + after)}")
      == "Failed{mark}{after}"
  }
}

test "a line that opens any other way reads as it would in a message of its own" {
  (ending, mark) = (each(endings), untagged(each(marks)))
  openings: List<Message> = [
    "{x}",
    "${x}",
    clause("{x} too"),
    clause("{shown.tag("ann")} at {x}"),
    lost("On"),
    lost("(On)"),
    lost("2"),
    lost("- on"),
    "- {lost("on")}",
    "({lost("on")})",
    "{x} {lost("on")}",
    "\n{lost("on")}",
    list(["on {x}"]),
    list(["{lost("on")}{mark} a"]),
    list(["at {x}", "{lost("on")}{mark} a"]),
  ]

  for opening in openings {
    expect rendered("{ending}\n{opening}{mark} more")
      == "{rendered(ending)}\n{rendered("{opening}{mark} more")}"
  }
}
