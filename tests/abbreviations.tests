// An abbreviation before a gap ends its sentence only if what was lost began with a capital.

import audiences { Message, clause, list, untagged }
import ./helpers { omitted, rendered, shown }

const x = omitted.tag("secret")

test "a sentence goes on after an abbreviation" {
  on = clause(" on {x}")
  expect rendered("Retry at 5 p.m.{on}, or call us.") == "Retry at 5 p.m., or call us."
  expect rendered("Can you retry at 5 p.m.{on}?") == "Can you retry at 5 p.m.?"
  expect rendered("Retry at 5 p.m.{on}. Then call.") == "Retry at 5 p.m. Then call."
  expect rendered("Check logs, configs, etc.{on}; then retry.")
    == "Check logs, configs, etc.; then retry."
  expect rendered("Contact Acme Inc. ({x}), or wait.") == "Contact Acme Inc., or wait."
  expect rendered("It ships from the U.S.{clause(", via {x}")}, on Monday.")
    == "It ships from the U.S., on Monday."
}

test "an omitted value's own capital ends no sentence" {
  name = omitted.tag(each("Lee", "van Dam"))
  expect rendered("Ask Dr. {name}, or the nurse.") == "Ask Dr., or the nurse."
}

test "an abbreviation ends its sentence before a lost capital" {
  expect rendered("We close at 5 p.m. {clause("On {x}")}, we open late.")
    == "We close at 5 p.m. We open late."
  expect rendered("We close at 5 p.m. {clause("Is {x} yours")}?") == "We close at 5 p.m."
}

test "other dots are full stops" {
  expect rendered("it failed. {clause("on {x}")}, we retried.") == "it failed. We retried."
  expect rendered("It took 5 ms. {x}, please retry.") == "It took 5 ms. Please retry."
  expect rendered("Use a host, e.g. {x}, db7.") == "Use a host, e.g. db7."
}

test "a list's lost last item doesn't double an abbreviation's dot" {
  companies = list(["Acme Inc.", "Bank of {x}"])
  expect rendered("We paid {companies}. Thanks.") == "We paid Acme Inc. Thanks."
  expect rendered("Did we pay {companies}?") == "Did we pay Acme Inc.?"
}
