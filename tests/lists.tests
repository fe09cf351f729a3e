import audiences { Message, clause, list, render }
import ./helpers { account, omitted, reader, rendered, shown }

const x = omitted.tag("secret")

test "a list joins the items that are left" {
  expect rendered(list(["a", "b", "c"])) == "a, b and c"
  expect rendered(list(["a", "b", "c on {x}"])) == "a and b"
  expect rendered(list(["{x}", "b", "{x}"])) == "b"
  expect rendered(list(["a", "{x}", "b", "c"], " or ", "; ")) == "a; b or c"
}

test "a list can be made from values" {
  ids = ["A", "B", "A"]
  expect rendered("Tried {list(ids.map(id => "{account.tag(id)}"))}.")
    == "Tried account 1, account 2 and account 1."
}

test "a list with nothing left is like an omitted value" {
  expect rendered("Failed{clause(" on {list(["{x}", "{x}"])}")}.") == "Failed."
  expect rendered("Failed{clause(" on {list([])}")}.") == "Failed."
  expect rendered("Failed ({list(["{x}"])}).") == "Failed."
}

test "an item that's only a lost clause gets no separator" {
  expect rendered(list(["a", "b", clause("its backup", depends_on: [x])])) == "a and b"
  expect rendered(list(["a", "b{clause(" on {x}")}", "c"])) == "a, b and c"
}

test "the values of lost items are listed as withheld" {
  version = render([list(["{shown.tag("E1")} on {x}", "{account.tag("A")}"])], reader())
  expect version.withheld.map(entry => "{entry}")
    == ["shown: removed with its clause", "omitted: omitted", "account: masked as account 1"]
}

test "lists can nest deeply" {
  var message: Message = "a"
  for _ in 0..200 { message = list([message, "{x}"]) }
  expect rendered(message) == "a"
}
