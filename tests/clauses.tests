import audiences { Message, clause, list, render, untagged }
import ./helpers { account, general, omitted, person, reader, rendered, shown }

const host = omitted.tag("db7")
const code = shown.tag("E42")

test "a clause disappears whole if it has an omitted value" {
  expect rendered("Failed{clause(" with {code} on {host}")}.") == "Failed."
}

test "a clause stays if its values are shown, masked or generalized" {
  expect rendered("Failed{clause(" with {code} for {account.tag("A")} at {general.tag("B")}")}.")
    == "Failed with E42 for account 1 at something."
  expect rendered("Failed{clause(" badly")}.") == "Failed badly."
}

test "an inner clause goes alone, and an outer one takes its inner ones along" {
  expect rendered("Failed{clause(" with {code}{clause(" on {host}")}")}.") == "Failed with E42."
  expect rendered("Failed{clause(" on {host}{clause(" with {code}")}")}.") == "Failed."
}

test "a value in an interpolated message counts for the clause around it" {
  place: Message = "on {host}"
  expect rendered("Failed{clause(" while running {place}")}.") == "Failed."
}

test "a clause can depend on a value that it doesn't print" {
  expect rendered("Failed.{clause(" Restart that host.", depends_on: [code, host])}") == "Failed."
  expect rendered("Failed.{clause(" Look it up.", depends_on: [code])}") == "Failed. Look it up."
}

test "a value that's only depended on isn't listed as withheld" {
  version = render(["Failed.{clause(" Call her.", depends_on: [person.tag("Ann")])}"], reader())
  expect version.text() == "Failed."
  expect version.withheld.is_empty()
}

test "any one of the values that a clause depends on takes it along" {
  var needed = [code, account.tag("A"), general.tag("B")]
  expect rendered("Failed{clause(" badly", depends_on: needed)}.") == "Failed badly."
  needed[each(0..3)] = host
  expect rendered("Failed{clause(" badly", depends_on: needed)}.") == "Failed."
}

test "a clause that disappears uses up no stand-in" {
  lost = clause(" for {account.tag("A")} on {host}")
  expect rendered("Failed{lost}. Try {account.tag("B")}.") == "Failed. Try account 1."
}

test "the values that go with a clause are listed as withheld" {
  version = render([clause("{code} on {host}{clause(" for {account.tag("A")}")}")], reader())
  expect version.withheld.map(entry => "{entry}")
    == ["shown: removed with its clause", "omitted: omitted", "account: removed with its clause"]
}

type Blank = Int where 0 <= it < blanks.size
type Holder = wording | clause | list | after_empty_clause

const blanks: List<Text> = [" ", "\t", "\n", "\r\n", "\u{a0}", "\u{3000}"]

// Returns some whitespace in pieces, and the same as plain wording with ordinary spaces.
fn whitespace(parts: [(Blank, Holder)]) -> (Message, Message) {
  var pieces = untagged(""), plain = ""
  for (blank, holder) in parts {
    text = untagged(blanks[blank])
    plain.add(if blanks[blank].is_ascii() { blanks[blank] } else { " " })
    pieces.add(match holder {
      :wording => text
      :clause => clause(text)
      :list => list([text])
      :after_empty_clause => "{clause("")}{text}"
    })
  }

  (pieces, untagged(plain))
}

test "the whitespace at a lost clause's edges counts the same however it was put together" (
  leading: List<(Blank, Holder)>,
  trailing: List<(Blank, Holder)>,
) {
  (before, plain_before) = whitespace(leading)
  (after, plain_after) = whitespace(trailing)
  text = rendered("a{clause("{before}on {host}{after}")}b")
  expect text == rendered("a{clause("{plain_before}on {host}{plain_after}")}b")
  if not trailing.is_empty() { expect text != "ab" }
}
