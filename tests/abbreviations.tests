// An abbreviation before a gap ends its sentence only if what was lost began with a capital.

import audiences { Message, clause, list, untagged }
import ./helpers { omitted, rendered, shown, x }

test "a sentence goes on after an abbreviation" {
  on = clause(" on {x}")
  expect rendered("Retry at 5 p.m.{on}, or call us.") == "Retry at 5 p.m., or call us."
  expect rendered("Can you retry at 5 p.m.{on}?") == "Can you retry at 5 p.m.?"
  expect rendered("Retry at 5 p.m.{on}. Then call.") == "Retry at 5 p.m. Then call."
  expect rendered("Check logs, configs, etc.{on}; then retry.")
    == "Check logs, configs, etc.; then retry."
  expect rendered("Contact Acme Inc. ({x}), or wait.") == "Contact Acme Inc., or wait."
  expect rendered("It ships from the U.S.{clause(", via {x}")}, on Monday.")
    == "It ships from the U.S., on Monday."
}

test "an omitted value's own capital ends no sentence" {
  name = omitted.tag(each("Lee", "van Dam"))
  expect rendered("Ask Dr. {name}, or the nurse.") == "Ask Dr., or the nurse."
}

test "an abbreviation ends its sentence before a lost capital" {
  expect rendered("We close at 5 p.m. {clause("On {x}")}, we open late.")
    == "We close at 5 p.m. We open late."
  expect rendered("We close at 5 p.m. {clause("Is {x} yours")}?") == "We close at 5 p.m."
}

test "a name's capital counts as a sentence's, and an omitted value has none" {
  expect rendered("At 5 p.m.{clause(" UTC on {x}")}, call.") == "At 5 p.m. Call."
  expect rendered("We close at 5 p.m. {x}, call us.") == "We close at 5 p.m., call us."
}

test "a dot that isn't an abbreviation's is a full stop" {
  expect rendered("it failed. {clause("on {x}")}, we retried.") == "it failed. We retried."
  expect rendered("It took 5 ms. {x}, please retry.") == "It took 5 ms. Please retry."
  expect rendered("Use a host, e.g. {x}, db7.") == "Use a host, e.g. db7."
}

test "a list's lost last item doesn't double an abbreviation's dot" {
  companies = list(["Acme Inc.", "Bank of {x}"])
  expect rendered("We paid {companies}. Thanks.") == "We paid Acme Inc. Thanks."
  expect rendered("Did we pay {companies}?") == "Did we pay Acme Inc.?"
}

const abbreviations: List<Text> = [
  "p.m.",
  "U.S.",
  "z.B.",
  "U.S.S.R.",
  "т.д.",
  "E\u{301}.U.",
  "E.g.",
  "etc.",
  "Inc.",
  "Ltd.",
  "Corp.",
  "Co.",
  "Dr.",
  "Mr.",
  "Mrs.",
  "Ms.",
]

const other_words: List<Text> = [
  "ms.", "Etc.", "INC.", "co.", "Prof.", "TelCo.", "/etc.", "B.", "Ph.D.", "a.bc.", "1.2.", "v.2.",
  ".a.b.", "a..b.", "5p.m.", "non-U.S.", "etc...", "p.m.?", "p.m!", "Inc .",
]

const marks: List<Text> = [",", ";", ":", " —", " -", "，", ".", "。", "?", "!", "?!", "？", "…"]

type Abbreviation = Int where 0 <= it < abbreviations.size
type Mark = Int where 0 <= it < marks.size

table Loss            | has_capital: Bool {
  value               | false
  value_after_comma   | false
  emptied_brackets    | false
  emptied_quotes      | false
  lower_case          | false
  number              | false
  first_item          | false
  capital             | true
  capital_in_brackets | true
  after_empty_clause  | true
  capital_item        | true
}

fn Loss.message(self) -> Message {
  match self {
    :value => " {x}"
    :value_after_comma => ", {x}"
    :emptied_brackets => " ({x})"
    :emptied_quotes => " “{x}”"
    :lower_case => clause(" on {x}")
    :number => clause(" 5 May {x}")
    :first_item => " {list(["{x}", "{clause("Call {x}")} wait"])}{clause(" on {x}")}"
    :capital => clause(" On {x}")
    :capital_in_brackets => " ({clause("On {x}")})"
    :after_empty_clause => " {clause("")}{clause("“On {x}”")}"
    :capital_item => " {list(["Call {x}", "wait"])}"
  }
}

// Something that's lost, and what's written after it.
data Stretch { loss: Loss, mark: Mark?, has_word: Bool }

fn Stretch.message(self) -> Message {
  mark = untagged(if @mark is some(at) { marks[at] } else { "" })
  "{@loss.message()}{mark}{untagged(if @has_word { " more" } else { "" })}"
}

// Compares an abbreviation with "noon" if its sentence goes on, and otherwise with "noon.".
fn expect_as_plain_word(abbreviation: Str, close: Str, first: Stretch, more: [Stretch]) {
  var rest = first.message()
  for stretch in more { rest.add(stretch.message()) }

  start = if close.is_empty() { "At" } else { "“At" }
  plain = untagged("{start} noon{if first.loss.has_capital { "." } else { "" }}{close}")
  var expected = rendered("{plain}{rest}").replace("noon.", "noon")
  for stop in [".", "。"] {
    expected = expected.replace("noon{close}{stop}", "noon{close}")
  }

  expect rendered("{untagged("{start} {abbreviation}{close}")}{rest}")
    == expected.replace("noon", abbreviation)
}

test "an abbreviation is mended as a plain word is, with one full stop at most" (
  pick: Abbreviation,
  is_quoted: Bool,
  first: Stretch,
  more: List<Stretch>,
) {
  expect_as_plain_word(abbreviations[pick], if is_quoted { "”" } else { "" }, first, more)
}

test "every abbreviation is mended as a plain word, before every loss and mark and a second loss" {
  (abbreviation, loss) = (each(abbreviations), each(Loss.all))
  for mark in 0..=marks.size {
    first = Stretch { loss, mark: Mark.of(mark), has_word: false }
    for second in Loss.all {
      more = [Stretch { loss: second, mark: 0, has_word: true }]
      expect_as_plain_word(abbreviation, "", first, more)
    }
  }
}

test "only a whole word of the wording is an abbreviation" {
  split_words: List<Message> = [
    "{shown.tag("Tel")}Co.",
    "{shown.tag("U")}.S.",
    "{shown.tag("Dr")}.",
  ]
  for word in other_words.map(word => untagged(word)) + split_words {
    expect rendered("See {word} {x}, or wait.") == rendered("See {word} Or wait.")
  }

  for before in ["(", "a,", "a—", "a\u{a0}", "Acme "] {
    expect rendered("{untagged(before)}Inc. {x}, or wait.") == "{before}Inc., or wait."
    expect rendered("{shown.tag(before)}Inc. {x}, or wait.") == "{before}Inc., or wait."
  }
}
