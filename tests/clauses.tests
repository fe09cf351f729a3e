import audiences { Message, clause, render }
import ./helpers { account, general, omitted, reader, rendered, shown }

const host = omitted.tag("db7")
const code = shown.tag("E42")

test "a clause disappears whole if it has an omitted value" {
  expect rendered("Failed{clause(" with {code} on {host}")}.") == "Failed."
}

test "a clause stays if its values are shown, masked or generalized" {
  expect rendered("Failed{clause(" with {code} for {account.tag("A")} at {general.tag("B")}")}.")
    == "Failed with E42 for account 1 at something."
  expect rendered("Failed{clause(" badly")}.") == "Failed badly."
}

test "an inner clause goes alone, and an outer one takes its inner ones along" {
  expect rendered("Failed{clause(" with {code}{clause(" on {host}")}")}.") == "Failed with E42."
  expect rendered("Failed{clause(" on {host}{clause(" with {code}")}")}.") == "Failed."
}

test "a value in an interpolated message counts for the clause around it" {
  place: Message = "on {host}"
  expect rendered("Failed{clause(" while running {place}")}.") == "Failed."
}

test "a clause can depend on a value that it doesn't print" {
  expect rendered("Failed.{clause(" Restart that host.", depends_on: [code, host])}") == "Failed."
  expect rendered("Failed.{clause(" Look it up.", depends_on: [code])}") == "Failed. Look it up."
}

test "any one of the values that a clause depends on takes it along" {
  var needed = [code, account.tag("A"), general.tag("B")]
  expect rendered("Failed{clause(" badly", depends_on: needed)}.") == "Failed badly."
  needed[each(0..3)] = host
  expect rendered("Failed{clause(" badly", depends_on: needed)}.") == "Failed."
}

test "a clause that disappears uses up no stand-in" {
  lost = clause(" for {account.tag("A")} on {host}")
  expect rendered("Failed{lost}. Try {account.tag("B")}.") == "Failed. Try account 1."
}

test "the values that go with a clause are listed as withheld" {
  version = render([clause("{code} on {host}{clause(" for {account.tag("A")}")}")], reader())
  expect version.withheld.map(entry => "{entry}")
    == ["shown: removed with its clause", "omitted: omitted", "account: removed with its clause"]
}
