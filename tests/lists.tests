import audiences { Fate, Message, Value, clause, list, render, untagged }
import ./helpers { account, reader, rendered, shown, x }

test "a list joins the items that are left" {
  expect rendered(list(["a", "b", "c"])) == "a, b and c"
  expect rendered(list(["a", "b", "c on {x}"])) == "a and b"
  expect rendered(list(["{x}", "b", "{x}"])) == "b"
  expect rendered(list(["a", "{x}", "b", "c"], " or ", "; ")) == "a; b or c"
}

test "a list can be made from values" {
  ids = ["A", "B", "A"]
  expect rendered("Tried {list(ids.map(id => "{account.tag(id)}"))}.")
    == "Tried account 1, account 2 and account 1."
}

test "a list with nothing left is like an omitted value" {
  expect rendered("Failed{clause(" on {list(["{x}", "{x}"])}")}.") == "Failed."
  expect rendered("Failed{clause(" on {list([])}")}.") == "Failed."
  expect rendered("Failed ({list(["{x}"])}).") == "Failed."
}

test "an item that's only a lost clause gets no separator" {
  expect rendered(list(["a", "b", clause("its backup", depends_on: [x])])) == "a and b"
  expect rendered(list(["a", "b{clause(" on {x}")}", "c"])) == "a, b and c"
}

test "an item that's a shown value with no text gets its separator" {
  expect rendered(list(["a", "{shown.tag("")}", "b"])) == "a,  and b"
}

test "the values of lost items are listed as withheld" {
  version = render([list(["{shown.tag("E1")} on {x}", "{account.tag("A")}"])], reader())
  expect version.withheld.map(entry => "{entry}")
    == ["shown: removed with its clause", "omitted: omitted", "account: masked as account 1"]
}

test "lists can nest deeply" {
  var message: Message = "a"
  for _ in 0..200 { message = list([message, "{x}"]) }
  expect rendered(message) == "a"
}

fn recipient(name: Value, address: Value) -> Message {
  "{clause("{name}")} {clause("<{address}>")}"
}

fn sent(names: [Value]) -> Message {
  "Sent{clause(" to {list(names.map(name => recipient(name, x)))}")}."
}

test "an item that omissions leave only punctuation gets no separator" {
  (ann, bo) = (shown.tag("Ann"), shown.tag("Bo"))
  expect rendered(sent([ann, bo, x])) == "Sent to Ann and Bo."
  expect rendered(sent([x, bo])) == "Sent to Bo."
  expect rendered("Tried {list(["a", "({clause("b on {x}")})", "c"])}.") == "Tried a and c."
}

test "a list whose items are left only punctuation is like an omitted value" {
  version = render([sent([x, x, x])], reader())
  expect version.text() == "Sent."
  expect version.withheld.map(entry => entry.fate) == List.filled(6, Fate.omitted)
  expect rendered(list(["a", "all of {list([recipient(x, x)])}", "c"])) == "a and c"
}

test "an item stays if nothing was omitted from it, or if a word, a value or a symbol is left" {
  expect rendered("Type {list(["a", "?", "c"])} here.") == "Type a, ? and c here."
  expect rendered(list(["a", "?{clause("")}", "c"])) == "a, ? and c"
  expect rendered(list(["a", recipient(shown.tag("?"), x), "c"])) == "a, ? and c"
  expect rendered(list(["a", "*{clause(" on {x}")}", "c"])) == "a, * and c"
  expect rendered(list(["a", "({list(["?", "!", "{x}"])})"])) == "a and (? and !)"
}

test "a word in an inner list's separator keeps its item, if that separator is printed" {
  expect rendered(list(["a", list(["?", "!", ":", "{x}"], " ", " or ")])) == "a and ? or ! :"
  expect rendered(list(["a", list(["?", "!", "{x}"], " ", " or ")])) == "a"
  expect rendered(list(["a", list(["?", "{x}"], " or ", " or ")])) == "a"
}

test "a clause that's no list's item keeps the punctuation that's left in it" {
  expect rendered("Failed{clause("{clause(" on {x}")};")} retry") == "Failed; retry"
}

test "an item that was written as punctuation isn't mended away from its separator" {
  expect rendered("Type {list(["a", ","])}{clause(" on {x}")}.") == "Type a and ,."
  expect rendered("{x} {list(["?", "c"])}") == "? and c"
}

test "no omission beside a list takes an item that lost nothing" {
  mark = each(",", ";", ":", "—", "-", ".", "?!", "(", ")", "()", "\"", "'", "$", "#", "%", "'s")
  gaps: List<Message> = [
    "{x}",
    " {x} ",
    clause("{x}"),
    "({x})",
    "{x}.",
    ", {x},",
    "\"{x}",
    "{x})",
    list(["{x}"]),
  ]

  for gap in gaps {
    items = list([untagged(mark), "b", untagged(mark)], " or ", " or ")
    expect rendered("{gap}{items}{gap}").contains("{mark} or b or {mark}")
  }
}

test "a gap at an item's edge doesn't join the item to its neighbor" {
  name = clause("{x}")
  expect rendered(list(["Ann: paid", "{name}: overdue", "Cy: paid"]))
    == "Ann: paid, overdue and Cy: paid"
  expect rendered(list(["owner: {name}", "Bo", "Cy"])) == "owner, Bo and Cy"
  expect rendered("Ask {list(["Acme Inc.{clause(" ({x})")}", "banks", "shops"])}.")
    == "Ask Acme Inc., banks and shops."
}

test "a gap at an item's edge leaves no mark beside the word \"and\"" {
  name = clause("{x}")
  expect rendered(list(["a: {name}", "b"])) == "a and b"
  expect rendered(list(["a", "({name}): b"])) == "a and b"
  expect rendered(list(["a", "{clause("Call {x}")}. Retry"])) == "a and Retry"
}

test "an item keeps a pause that it starts with, if the gap before that is outside it" {
  expect rendered("Failed{clause(" on {x}")}{list([": a"])}") == "Failed: a"
}

test "a stronger pause still replaces the one after a list that ends with a stop" {
  expect rendered("Ask {list(["Acme Inc."])}, {x}; then wait.") == "Ask Acme Inc.; then wait."
}

test "pauses that meet across a lost item are mended as one" {
  expect rendered("a: {x};{list(["{x}", ", b"])}") == "a: b"
}

test "in a row of fields, a label goes with its value only if they share an item" {
  (ann, bo) = (shown.tag("Ann"), shown.tag("Bo"))
  expect rendered("Sender: {x}, recipient: {bo}") == "Sender: recipient: Bo"
  expect rendered(list(["Sender: {x}", "recipient: {bo}"], ", ")) == "Recipient: Bo"
  expect rendered(list(["Sender: {ann}", "recipient: {x}"], ", ")) == "Sender: Ann"
  expect rendered(list(["Sender: {ann}", "recipient: {bo}"], ", ")) == "Sender: Ann, recipient: Bo"
}

test "a lost item's whitespace still separates the text around it" {
  (paid, left) = (shown.tag("250"), shown.tag("12"))
  expect rendered("{list(["Paid {paid}", "fee {x}\n"])}{left} items left")
    == "Paid 250\n12 items left"
  expect rendered("{list(["a", "b on {x} "])}failed") == "a failed"
  expect rendered("Errors:{list(["\n{x}", "b"])}") == "Errors:\nb"
}

test "between two items that are left, a separator stands alone unless it's empty" {
  items: List<Message> = ["{shown.tag("250")}", "fee {x}\n", "{shown.tag("12")}"]
  expect rendered(list(items)) == "250 and 12"
  expect rendered(list(items, "", "")) == "250\n12"
}
