import audiences { Message, clause, list, untagged }
import ./helpers { account, general, omitted, rendered, shown }

const x = omitted.tag("secret")

test "a possessive goes with its omitted value" {
  expect rendered("We charged {x}'s card.") == "We charged card."
  expect rendered("We charged {x}’s card.") == "We charged card."
  expect rendered("It's Ann's, not {x}'s.") == "It's Ann's, not."
}

test "a sign goes with its omitted value" {
  expect rendered("Order #{x} was refunded (${x}).") == "Order was refunded."
  expect rendered("The disk is nearly full ({x}%).") == "The disk is nearly full."
  expect rendered("Thanks, @{x}!") == "Thanks!"
  expect rendered("It was refunded ({x}€).") == "It was refunded."
  expect rendered("@{x}, it's done.\n- ₹{x}") == "It's done."
}

test "a mark stays unless it touches an omitted value" {
  expect rendered("#{account.tag("A")}'s fee is ${shown.tag("5")}.") == "#account 1's fee is $5."
  expect rendered("#{general.tag("A")}%") == "#something%"
  expect rendered("Ann{clause(" ({x})")}'s card") == "Ann's card"
  expect rendered("Built with C#{clause(" on {x}")}.") == "Built with C#."
  expect rendered("Ann paid {x} €.") == "Ann paid €."
  expect rendered("Paid {shown.tag("US$")}{x} today.") == "Paid US$ today."
}

test "only one mark goes from each side, and no other symbol" {
  expect rendered("a ##{x}%% b") == "a #% b"
  expect rendered("a %{x}# and +{x}° b") == "a %# and +° b"
}

test "an 's that runs on into a longer word isn't a possessive" {
  expect rendered("a {x}'sé b") == "a 'sé b"
  expect rendered("a {x}'s{untagged("3")} b") == "a 's3 b"
  expect rendered("a {x}'s{shown.tag("ample")} b") == "a 'sample b"
}

test "a list with nothing left takes its marks, but a lost item doesn't" {
  expect rendered("We charged @{list(["{x}", "{x}"])}'s card.") == "We charged card."
  expect rendered("See #{list(["{x}", "5"])}.") == "See #5."
  expect rendered("Use {list(["C#", "{x}"])}{x}.") == "Use C#."
}

test "an item gives up a mark, unless that would strand its separator" {
  expect rendered("See {list(["this", "order #"])}{x}.") == "See this and order."
  expect rendered("Pay in {list(["$", "€"])}{x}.") == "Pay in $ and €."
  expect rendered("Add {x}{list(["'s", "n't"])}.") == "Add 's and n't."
}
