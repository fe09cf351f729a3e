// The spaces, line breaks and lines around a gap.

import audiences { Message, clause, list, untagged }
import ./helpers { rendered, shown, x }

test "spaces close up" {
  expect rendered("Card {x} was declined.") == "Card was declined."
  expect rendered("Card {x} {x}{x} was declined {x}.") == "Card was declined."
  expect rendered("{x} a {x} ") == "a"
  expect rendered("a{x} b {x}c") == "a b c"
}

test "a line that's emptied goes, with its bullet" {
  expect rendered("a\n{x}\nb") == "a\nb"
  expect rendered("a\r\n  ({x}).\r\nb\r\n") == "a\r\nb\r\n"
  expect rendered("Hosts:\n- {x}\n- b\n* {x}") == "Hosts:\n- b"
  expect rendered("{x}\na\n{x}\n") == "a\n"
  expect rendered("{x}, ") == ""
}

test "a line that has something left keeps its indentation and its bullet" {
  expect rendered("a {x}\n  {x} b\n  - {x}: c, {x}\nd") == "a\n  b\n  - c\nd"
}

test "a paragraph that's emptied leaves no extra blank line" {
  expect rendered("a\n\n{x}\n{x}\n\nb") == "a\n\nb"
  expect rendered("{x}\n\na\n\n{x}") == "a"
  expect rendered("a\n\n{x}\n") == "a\n"
  expect rendered("a\n{x}\n\nb") == "a\n\nb"
}

test "a clause's own spaces and line breaks still separate what's around it" {
  expect rendered("The payment{clause(", from {x}, ")}failed.") == "The payment failed."
  expect rendered("Ann{clause(" ({x})")}'s card") == "Ann's card"
  expect rendered("Errors:{clause("\n- on {x}")}\n- late") == "Errors:\n- late"
  expect rendered("Failed{clause(" on {x}\n")}Retry.") == "Failed\nRetry."
  expect rendered("a\n{clause("On {x}\n")}\nb") == "a\n\nb"
}

test "a lost clause's whitespace counts whatever piece of it that's in, and whatever kind it is" {
  indent = untagged("  ")
  expect rendered("Failed{clause(" on {x}\n{indent}")}Retry.") == "Failed\n  Retry."
  expect rendered("Failed{clause(" on:\n{list(["- {x}\n"])}")}Retry.") == "Failed\nRetry."
  expect rendered("The payment{clause(", from {x},\u{a0}")}failed.") == "The payment failed."
}

// A list's lost item leaves the whitespace that a lost clause would, and changes nothing else.

table Space | written: Str {
  nothing   | ""
  space     | " "
  no_break  | "\u{a0}"
  line      | "\n"
  indented  | "\r\n  "
  paragraph | "\n\n"
}

data Item { before: Space, is_lost: Bool, after: Space }

fn Item.message(self) -> Message {
  body: Message = if @is_lost { "{x}" } else { "7" }
  "{untagged(@before.written)}{body}{untagged(@after.written)}"
}

// Writes each item as a clause, but leaves out the lost ones where a separator stands alone, and
// those with no whitespace to leave or to close up.
fn as_clauses(items: [Item], last_separator: Str, separator: Str) -> Message {
  if items.is_empty() { return "{x}" }

  var message = untagged(""), is_in_gap = items.all(item => item.is_lost)
  for at, item in items {
    earlier = items[..at].count(other => not other.is_lost)
    to_come = items[at..].count(other => not other.is_lost)
    between = if earlier == 0 or to_come == 0 {
      ""
    } else if to_come == 1 {
      last_separator
    } else {
      separator
    }

    has_whitespace = item.before.written.has('\n') or item.after is not :nothing
    is_in_gap = item.is_lost and between.is_empty() and (has_whitespace or is_in_gap)
    if is_in_gap or not item.is_lost { message.add("{untagged(between)}{clause(item.message())}") }
  }

  message
}

fn expect_as_clauses(start: Str, items: [Item], end: Str) {
  for (last_separator, separator) in [("", ""), (" and ", ", "), ("", "/"), ("/", "")] {
    listed = list(items.map(item => item.message()), last_separator, separator)
    expect rendered("{untagged(start)}{listed}{untagged(end)}")
      == rendered("{untagged(start)}{as_clauses(items, last_separator, separator)}{untagged(end)}")
  }
}

test "a list's lost items leave the whitespace that lost clauses do" (
  before: Space?,
  items: List<Item>,
  after: Space?,
) {
  expect_as_clauses(
    before.map(space => "1{space.written}") else "",
    items,
    after.map(space => "{space.written}2") else "",
  )
}

test "any two items leave the whitespace that they would as clauses" {
  first = Item { before: each(Space.all), is_lost: each(true, false), after: each(Space.all) }
  for before in Space.all {
    for after in Space.all {
      for is_lost in [true, false] {
        items = [first, Item { before, is_lost, after }]
        for (start, end) in [("", ""), ("1", "2"), ("1 ", " 2"), ("1\n", "\n2")] {
          expect_as_clauses(start, items, end)
        }
      }
    }
  }
}

test "a lost item's whitespace costs the text around it no mark" {
  expect rendered("Errors: {list(["{x}\n", "b"])}") == "Errors:\nb"
  expect rendered(list(["a, ", "{x}, ", "{x}, ", "b"], "", "")) == "a, b"
  expect rendered("Rule: {list(["{x} ", "!(paid)"])}") == "Rule: !(paid)"
  expect rendered(list(["{x} ", "…4417"])) == "…4417"
  expect rendered(list(["– {x}\n", "– b\n", "– {x}\n"], "", "")) == "– b\n"
  expect rendered("See ({list(["{x} ", "b"])}).") == "See (b)."
}

test "lost items take their lines along, and the line after them keeps its minus" {
  items = list(["\n- {x}", "\n- {shown.tag("b")}", "\n- {x}"])
  expect rendered("Items:{items}\nTotal: –{shown.tag("5")}") == "Items:\n- b\nTotal: –5"
}

test "a mark after the list moves up past the lines that its lost items leave" {
  expect rendered("Hosts:{list(["\n- a", "\n- {x}"], "")}.") == "Hosts:\n- a."
  expect rendered("Tried {list(["a", "{x}\n", "{x}"])}, and left.") == "Tried a,\nand left."
  expect rendered("Tried {list([list(["a", "{x}\n"]), "{x}"])}.") == "Tried a."
  expect rendered("Failed ({list(["{x}\n", "{x}"])}).") == "Failed."
}

test "a lost item passes its capital on past its own line break, if it began the sentence" {
  calls = list(["Call {x}\n", "{x}\n", "wait"])
  expect rendered(calls) == "Wait"
  expect rendered("Sorry. {calls}") == "Sorry.\nWait"
  expect rendered("Options: {calls}") == "Options:\nwait"
}

test "a list with no item left still takes its signs" {
  expect rendered("We charged @{list(["{x} ", "{x}"])}'s card.") == "We charged card."
}
