import audiences { Message, clause, list, untagged }
import ./helpers { account, omitted, rendered, shown }

const x = omitted.tag("secret")

test "a list's lost first item passes its capital on" {
  expect rendered("Sorry. {list(["Call {x}", "retry", "wait"])}.") == "Sorry. Retry and wait."
  expect rendered("- {list(["", "Call {x}", "ask {x}", "wait"])}") == "- Wait"
  expect rendered(list(["({clause("Call {x}")})", "retry", "wait"])) == "Retry and wait"
}

test "so does a whole list, and a clause that begins with one" {
  expect rendered("{list(["Call {x}", "ask {x}"])} then wait.") == "Then wait."
  expect rendered("{clause("{list(["Call {x}"])}, then ")}wait.") == "Wait."
  expect rendered("Sorry.{clause(" {list(["Call {x}"])}, then")} wait.") == "Sorry. Wait."
}

test "a sentence can start inside quotes or brackets" {
  expect rendered("\"{list(["Call {x}", "retry"])}.\"") == "\"Retry.\""
  expect rendered("Sorry. ({clause("On {x}, ")}it's down.)") == "Sorry. (It's down.)"
}

test "a list makes up no capital, and puts none in mid-sentence or on a value or a name" {
  expect rendered(list(["call {x}", "Dr. {x}", "wait"])) == "wait"
  expect rendered(list(["{x}", "Dr. {x}", "wait"])) == "wait"
  expect rendered("Ask {list(["Dr. {x}", "the desk"])}.") == "Ask the desk."
  expect rendered("{list(["Call {x}", "{account.tag("A")} is free"])}.") == "account 1 is free."
  expect rendered(list(["Call {x}", "{shown.tag("root")}", "wait"])) == "root and wait"
  expect rendered(list(["Call {x}", "iPhone", "wait"])) == "iPhone and wait"
}

test "passing a capital on doesn't disturb the next item" {
  expect rendered("Type: {list(["Ctrl-{x}", "?", "c"])}") == "Type: ? and c"
}
