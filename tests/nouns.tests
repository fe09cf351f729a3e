// An audience can have its own nouns for stand-ins.

import audiences { Audience, Category, Message, StandIn, Treatment, clause, render }
import sim
import tasks
import ./helpers { account, entries, error, outside, person, texts }

const fraud_case = Category("fraud_case")
const analyst = Category("analyst")

const fc_77 = fraud_case.tag("FC-77")
const fc_12 = fraud_case.tag("FC-12")
const ann = person.tag("Ann")

fn customer(exceptions: [(Category, Treatment)] = []) -> Audience {
  usual: List<(Category, Treatment)> = [
    (error, :show),
    (fraud_case, :mask_as("reference")),
    (analyst, :mask_as("colleague")),
    (account, :mask),
    (person, :omit),
  ]

  Audience("customer", usual + exceptions)
}

fn linked_cases() -> List<Message> {
  ["{analyst.tag("Bo")} linked {fc_77} to {fc_12}.", "{fc_77} blocks {account.tag("DE89")}."]
}

test "a stand-in has the policy's noun, or else its category's name" {
  expect texts(linked_cases(), customer())
    == ["colleague 1 linked reference 1 to reference 2.", "reference 1 blocks account 1."]
  expect entries(linked_cases(), customer())[3..]
    == ["1 fraud_case: masked as reference 1", "1 account: masked as account 1"]

  withheld = render(linked_cases(), customer()).withheld
  expect withheld[3].fate == :masked(StandIn { category: fraud_case, number: 1, noun: "reference" })
  expect withheld[4].fate == :masked(StandIn { category: account, number: 1 })
}

test "a noun belongs to its audience alone" {
  (document, english) = (linked_cases(), customer())
  german = Audience("german", [
    (fraud_case, :mask_as("Vorgang")),
    (account, :mask_as("Konto")),
    (analyst, :mask),
  ])

  first = render(document, english).messages
  expect render(document, german).messages
    == ["analyst 1 linked Vorgang 1 to Vorgang 2.", "Vorgang 1 blocks Konto 1."]
  expect render(document, english).messages == first
}

test "a replacement in outside text has the noun, and so does outside text that's masked" {
  document: List<Message> = ["{outside("FC-12 reopens FC-77", [fc_12])}", "See {fc_77}."]
  expect texts(document, customer()) == ["[reference 1] reopens [reference 2]", "See reference 2."]
  expect entries(document, customer())[0] == "0 fraud_case: masked as reference 1, found in error"
  expect texts(document, customer([(error, :mask_as("reply"))])) == ["reply 1", "See reference 1."]
}

test "a noun gets no capital and isn't mended, and no digit runs into its number" {
  document: List<Message> = [
    "{ann}, {fc_77} was closed{clause(" by {person.tag("Cy")}")}.",
    "{fc_77}5",
  ]
  expect texts(document, customer([(fraud_case, :mask_as("ref. no."))]))
    == ["ref. no. 1 was closed.", "ref. no. 1 5"]
}

test "a noun isn't searched, and a lost clause takes none of its numbers" {
  document: List<Message> = [
    clause("{ann} opened {fc_12}."),
    "{outside("FC-77 reference", [fc_77, person.tag("reference")])}",
  ]

  expect texts(document, customer()) == ["", "[reference 1] [omitted]"]
  expect entries(document, customer())[1] == "0 fraud_case: removed with its clause"
}

test "a later entry wins whole, with its noun or its lack of one" {
  document: List<Message> = ["See {fc_77}."]
  expect texts(document, customer([(fraud_case, :mask_as("file"))])) == ["See file 1."]
  expect texts(document, customer([(fraud_case, :mask)])) == ["See fraud_case 1."]
  expect texts(document, customer([(fraud_case, :show)])) == ["See FC-77."]
}

test "a blank noun is refused, as a blank name of a category is" {
  blank = each("", "  ", "\t\n", "\u{a0}\u{200b}")
  sim.allow_panics(2)
  expect tasks.isolated(() => Treatment.mask_as(blank)) fails tasks.StopReport {
    reason: :panic,
    ..,
  }

  expect tasks.isolated(() => Category(blank)) fails tasks.StopReport { reason: :panic, .. }
}

test "categories with the same noun share a count, so different values never read alike" {
  expect texts(linked_cases(), customer([(analyst, :mask_as("reference"))]))
    == ["reference 1 linked reference 2 to reference 3.", "reference 2 blocks account 1."]

  document: List<Message> = ["{outside("FC-12", [fc_12])}", "{account.tag("FC-77")} isn't {fc_77}."]
  expect texts(document, customer([(account, :mask_as("reference"))]))
    == ["[reference 1]", "reference 2 isn't reference 3."]
  expect entries(document, customer([(account, :mask_as("reference"))])) == [
    "0 fraud_case: masked as reference 1, found in error",
    "1 account: masked as reference 2",
    "1 fraud_case: masked as reference 3",
  ]
}

test "a noun shares a count with a category's name only if that's printed too" {
  document: List<Message> = ["{fc_77}, {account.tag("DE89")}, {fc_12}"]
  expect texts(document, customer([(fraud_case, :mask_as("account"))]))
    == ["account 1, account 2, account 3"]
  expect texts(document, customer([(fraud_case, :mask_as("Account"))]))
    == ["Account 1, account 1, Account 2"]
  expect texts(document, customer([
    (fraud_case, :mask_as("account")),
    (account, :mask_as("fraud_case")),
  ])) == ["account 1, fraud_case 1, account 2"]
}

test "of two masked values with the same text, the first is found, with a noun or without" {
  (said, twin) = (outside("FC-77"), account.tag("FC-77"))
  expect texts(["{said}", "{fc_77} {twin}"], customer())[0] == "[reference 1]"
  expect texts(["{said}", "{twin} {fc_77}"], customer())[0] == "[account 1]"
}
