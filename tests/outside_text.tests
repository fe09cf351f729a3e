// Outside text is shown without the document's withheld values.

import audiences { Audience, Category, Message, Treatment, clause, list, render }
import unicode
import ./helpers { account, entries, error, outside, person, texts }

const order = Category("order")
const street = Category("street")
const host = Category("host")

fn support(errors: Treatment = :show) -> Audience {
  Audience("support", [
    (error, errors),
    (order, :show),
    (account, :mask),
    (street, :mask),
    (host, :generalize("a server")),
  ])
}

test "a bank's answer is shown without the values that the line above withholds" {
  (name, source, server) = (person.tag("Ann Lee"), account.tag("DE89 3704"), host.tag("ledger-3"))
  document: List<Message> = [
    "{name}, the transfer from {source} failed{clause(" on {server}")}.",
    clause("The bank said: {outside("ledger-3: no funds in DE89 3704 (Ann Lee's)")}"),
  ]

  expect texts(document, support()) == [
    "The transfer from account 1 failed on a server.",
    "The bank said: [a server]: no funds in [account 1] ([omitted]'s)",
  ]
  expect entries(document, support())[3..] == [
    "1 host: generalized to a server, found in error",
    "1 account: masked as account 1, found in error",
    "1 person: omitted, found in error",
  ]

  found = render(document, support()).withheld.filter(entry => entry.found_in == error)
  expect found.map(entry => entry.value.expose()) == ["ledger-3", "DE89 3704", "Ann Lee"]

  full = render(
    document,
    Audience("all", [error, account, host, person].map(kind => (kind, Treatment.show))),
  )
  expect full.withheld.is_empty()
  expect full.messages == [
    "Ann Lee, the transfer from DE89 3704 failed on ledger-3.",
    "The bank said: ledger-3: no funds in DE89 3704 (Ann Lee's)",
  ]

  expect texts(document, support(:mask))[1] == "The bank said: error 1"
  expect entries(document, support(:mask))[3..] == ["1 error: masked as error 1"]
}

test "numbers count in reading order, and a named value gets one only if it's found" {
  document: List<Message> = [
    "{outside("GB29 refused XX11", [account.tag("ZZ99"), account.tag("XX11")])}",
    "Sent from {account.tag("DE89")} to {account.tag("GB29")}.",
  ]

  expect texts(document, support())
    == ["[account 1] refused [account 2]", "Sent from account 3 to account 1."]
  withheld = render(document, support()).withheld
  expect withheld.map(entry => entry.value.expose()) == ["GB29", "XX11", "DE89", "GB29"]
  expect texts(document, support(:omit)) == ["", "Sent from account 1 to account 2."]
}

test "values in lost clauses and those that are only depended on are sought" {
  document: List<Message> = [
    clause("Call {person.tag("Ann")} about {account.tag("4417")} and {order.tag("77")}."),
    clause("Check the replica.", depends_on: [host.tag("ledger-3")]),
    "{outside("Annual fee, acct4417, 44170, ledger-30, ledger-3.internal,\nANN, user_Ann, order 77")}",
  ]

  expect texts(document, support()) == [
    "",
    "Check the replica.",
    "Annual fee, acct[account 1], 44170, ledger-30, [a server].internal,\n"
      + "ANN, user_[omitted], order 77",
  ]
}

test "finds that overlap are each replaced, and those inside others aren't" {
  naming = ["Ann", "Ann Lee", " "].map(name => person.tag(name)) + [street.tag("Lee Road")]
  message: Message = "{outside("Ann Lee Road; Ann Lee; Ann Leeds", naming)}"
  expect texts([message], support()) == ["[omitted][street 1]; [omitted]; [omitted] Leeds"]
  expect entries([message], support()).size == 4
}

test "of values with the same text, omitting beats generalizing, which beats masking" {
  first: Message = "{order.tag("4417")}, {street.tag("4417")} and {account.tag("4417")}"
  replica = host.tag("4417").described_as("a replica")
  expect texts([first, "{outside("no 4417")}"], support())
    == ["4417, street 1 and account 1", "no [street 1]"]
  expect texts([first, "{outside("no 4417", [replica])}"], support())[1] == "no [a replica]"
  expect texts([first, "{outside("no 4417", [replica, person.tag("4417")])}"], support())[1]
    == "no [omitted]"
}

test "of tied values with one treatment, a written one wins, and then the first of the rest" {
  (a, b) = (account.tag("7"), street.tag("7"))
  expect texts(["{outside("7", [a])}", "{b}"], support()) == ["[street 1]", "street 1"]
  expect texts([clause("{outside("7")}", [a]), "{b}"], support()) == ["[street 1]", "street 1"]
  expect texts(["{outside("7", [b, a])}"], support()) == ["[street 1]"]
  expect texts([clause("{outside("7", [b])}", [a])], support()) == ["[street 1]"]
  expect texts([clause("See", [b]), "{outside("7", [a])}"], support()) == ["See", "[street 1]"]
}

test "the wording is mended as it is around a shown value with the replaced text" {
  name = each("Acme Inc.", "Acme")
  expect texts(
    ["It said {outside("paid to {name}")}{clause(" for {person.tag(name)}")}."],
    support(),
  ) == ["It said paid to [omitted]."]
}

test "an omitted find takes no list item or sign along" {
  items =
    list(["{outside("Ann")}", "{person.tag("Ann")}", "{outside("$4417", [account.tag("4417")])}"])
  expect texts(["Tried {items}."], support()) == ["Tried [omitted] and $[account 1]."]
}

test "outside text keeps the minus before it" {
  document: List<Message> = ["{person.tag("Ann")}: –{outside("4417", [account.tag("4417")])}"]
  expect texts(document, support()) == ["–[account 1]"]
  expect entries(document, support())
    == ["0 person: omitted", "0 account: masked as account 1, found in error"]
}

test "a range from outside text to an omitted value loses its dash" {
  document: List<Message> = [
    "Rows {order.tag("3")}, {outside("4417")}–{person.tag("4417")} failed.",
  ]
  expect texts(document, support()) == ["Rows 3, [omitted] failed."]
  expect entries(document, support()) == ["0 person: omitted, found in error", "0 person: omitted"]
}

test "outside text that already reads like a replacement is left as it is" {
  document: List<Message> = ["{account.tag("DE89")}: {outside("[account 2] paid DE89")}"]
  version = render(document, support())
  expect version.text() == "account 1: [account 2] paid [account 1]"
  expect version.withheld.map(entry => entry.value.expose()) == ["DE89", "DE89"]
}

test "neither replacements nor unmarked values are searched, and the mark doesn't affect equality" {
  (one, word) = (account.tag("1"), account.tag("account"))
  message: Message = "{one} and {word}: {error.tag("1 account")}, {outside("1 account")}"
  expect texts([message], support())
    == ["account 1 and account 2: 1 account, [account 1] [account 2]"]
  expect texts([message], support(:mask)) == ["account 1 and account 2: error 1, error 1"]
}

test "a value that's named in a lost clause is still sought" {
  document: List<Message> = [
    clause("{person.tag("Bo")} saw {outside("XX11 is closed", [account.tag("XX11")])}."),
    "{outside("retry XX11")}",
  ]

  expect texts(document, support()) == ["", "retry [account 1]"]
  expect entries(document, support()) == [
    "0 person: omitted",
    "0 error: removed with its clause",
    "1 account: masked as account 1, found in error",
  ]
}

test "outside text that isn't printed is sought, and so are the values that it names" {
  inner = street.tag("Lee Road").as_outside_text([account.tag("4417")])
  expected = "[street 1], [account 1]"
  expect texts(["{outside("Lee Road, 4417", [inner])}"], support()) == [expected]
  expect texts([clause("{outside("Lee Road, 4417")}", [inner])], support()) == [expected]
}

test "outside text keeps its names and its description, in whatever order it gets them" {
  said = outside("A to B", [account.tag("A")])
    .described_as("a refusal")
    .as_outside_text([account.tag("B")])
  expect texts(["{said}"], support()) == ["[account 1] to [account 2]"]
  expect texts(["{said}"], support(:generalize("an error"))) == ["a refusal"]
}

test "a blank value isn't sought" {
  blank = each("", " ", "\r\n", "\u{a0}", "\u{200b}")
  expect texts(["{outside("a{blank}b", [person.tag(blank)])}"], support()) == ["a{blank}b"]
}

// Like any value, outside text can be a constant.
const ann = outside("Ann", [person.tag("Ann")])

test "each outside text is searched alone" {
  expect texts(["Jo{ann}e, {outside("A")}{outside("nn")}, Ann"], support())
    == ["Jo[omitted]e, Ann, Ann"]
}

test "a version doesn't change when the found values do" (a: Text, b: Text, c: Text) {
  (id, server, name) = (account.tag("A{a}"), host.tag("B{b}"), person.tag("C{c}"))
  for (value, replacement) in [(id, "[account 1]"), (server, "[a server]"), (name, "[omitted]")] {
    said = outside(value.expose(), [id, server])
    (_, blanks) = unicode.split_suffix_where(value.expose(), last => "{last}".is_blank())
    expect texts(["{name}'s{said}{clause(" for {name}")}."], support())
      == ["{replacement}{blanks}."]
  }
}

test "a value is found right after an escape, which is kept" {
  naming = [person.tag("Ann Lee"), account.tag("2044"), account.tag("4417")]
  json: Message = "{outside(`refused\nAnn Lee, \u003cAnn Lee, user%3DAnn Lee`, naming)}"
  expect texts([json], support()) == [`refused\n[omitted], \u003c[omitted], user%3D[omitted]`]
  expect entries([json], support()).size == 3

  version = render(["{outside("card%204417", naming)}"], support())
  expect version.text() == "card%20[account 1]"
  expect version.withheld.map(entry => entry.value.expose()) == ["4417"]

  others = `card%2044170, 004417, \xAnn Lee, \nAnn Leeds`
  expect texts(["{outside(others, naming)}"], support()) == [others]
  expect entries(["{outside(others, naming)}"], support()).is_empty()
}

test "a value is sought without the spaces at its ends, but is listed with them" {
  said = outside("to Ann Lee. Ann Lee paid Ann Leeds", [person.tag(" Ann Lee ")])
  version = render(["{said}"], support())
  expect version.text() == "to [omitted]. [omitted] paid Ann Leeds"
  expect version.withheld.map(entry => entry.value.expose()) == [" Ann Lee ", " Ann Lee "]
}

test "values that differ only in the spaces at their ends tie, though they aren't equal" {
  both: Message = "{account.tag("DE89 ")} and {account.tag("DE89")}"
  expect texts(["{both}: {outside("DE89 is closed")}"], support())
    == ["account 1 and account 2: [account 1] is closed"]
  expect texts(["{both}: {outside("DE89 is closed", [person.tag("DE89\n")])}"], support())
    == ["account 1 and account 2: [omitted] is closed"]
}

test "at a value's ends, every blank character is left out of the search, and no other" {
  for code in 0..=0xffff {
    c = Char.of(u32(code)) else continue
    said = outside("(A B) ({c}A B{c}{c})", [person.tag("{c}A B{c}{c}")])
    expected = if "{c}".is_blank() {
      "([omitted]) ({c}[omitted]{c}{c})"
    } else {
      "(A B) ([omitted])"
    }

    expect texts(["{said}"], support()) == [expected]
  }
}
