import audiences { Audience, Category, Message, Part, Treatment, clause, render, untagged }

const account = Category("account")
const email = Category("email")

fn treating_accounts(treatment: Treatment) -> Audience {
  Audience("reader", [(account, treatment), (email, :show)])
}

test "a value is shown, masked, generalized or omitted" {
  message: Message = "id={account.tag("DE-77")}"
  expect render([message], treating_accounts(:show)).text() == "id=DE-77"
  expect render([message], treating_accounts(:mask)).text() == "id=account 1"
  expect render([message], treating_accounts(:generalize("yours"))).text() == "id=yours"
  expect render([message], treating_accounts(:omit)).text() == "id="
}

test "stand-ins hold across a document, and start again in the next" {
  a = account.tag("A-1")
  b = account.tag("B-2")
  support = treating_accounts(:mask)
  version = render(["From {a} to {b}.", "Refunded {account.tag("B-2")} and {a}."], support)
  expect version.text() == "From account 1 to account 2.\nRefunded account 2 and account 1."
  expect render(["Closed {b}."], support).text() == "Closed account 1."
}

test "a decimal point isn't kept off a stand-in" {
  expect render(["Paid {account.tag("A-1")}.00"], treating_accounts(:mask)).text()
    == "Paid account 1.00"
}

test "a version lists each place where it withheld a value, without printing the value" {
  a = account.tag("A-1")
  document: List<Message> = ["{email.tag("ann@example.com")} owns {a}.", "Fine.", "Closed {a}."]
  withheld = render(document, treating_accounts(:mask)).withheld
  expect withheld.map(entry => entry.message) == [0, 2]
  expect withheld.all(entry => entry.value.expose() == "A-1")
  expect "{withheld[0]}" == "account: masked as account 1"

  general = render(document, treating_accounts(:generalize("an account")))
  expect "{general.withheld[0]}" == "account: generalized to an account"
  expect "{render(document, treating_accounts(:omit)).withheld[0]}" == "account: omitted"
  expect render(document, treating_accounts(:show)).withheld.is_empty()
}

test "an entry has its own message's index, whatever became of the value" {
  a = account.tag("A-1")
  lost = clause("{a}", depends_on: [Category("host").tag("db7")])
  treatment: Treatment = each(:mask, :generalize("an account"), :omit)
  version = render(["Fine.", "{a}", lost, "", "{a}{lost}"], treating_accounts(treatment))
  expect version.withheld.map(entry => entry.message) == [1, 2, 4, 4]
}

test "a message with nothing left keeps its place, but takes no line" {
  version = render(["One.", "{account.tag("A-1")}", "Three."], treating_accounts(:omit))
  expect version.messages == ["One.", "", "Three."]
  expect version.text() == "One.\nThree."
  expect render([], treating_accounts(:omit)).text() == ""
}

data Customer { address: Text, account_id: Text }

Customer is Part {
  fn to_message(self) -> Message { "{email.tag(@address)} ({account.tag(@account_id)})" }
}

test "messages are built from other messages, untagged text and the caller's own types" {
  customer = Customer { address: "ann@example.com", account_id: "A-1" }
  cause: Message = "{customer} is locked"
  var message: Message = "{untagged("Error {40 + 3}")}: {cause}"
  message.add(".")
  expect render([message], treating_accounts(:mask)).text()
    == "Error 43: ann@example.com (account 1) is locked."
}

test "a value's own description is used only where it's generalized" {
  id = account.tag("DE-77")
  message: Message = "{id.described_as("a German account")}/{id}"
  general = render([message], treating_accounts(:generalize("an account")))
  expect general.text() == "a German account/an account"
  expect general.withheld[0].fate == :generalized("a German account")
  expect render([message], treating_accounts(:show)).text() == "DE-77/DE-77"
  expect render([message], treating_accounts(:mask)).text() == "account 1/account 1"
  expect render([message], treating_accounts(:omit)).text() == "/"
}
