// An en dash can be a minus, which stays with its number. It or a colon can also link two values,
// and go with them.

import audiences { Message, clause, list, render, untagged }
import ./helpers { account, general, reader, rendered, shown, x }

test "an amount keeps a minus that's written as an en dash" {
  (sum, five) = (shown.tag("250.00"), shown.tag("5"))
  expect rendered("{x}: –{sum} EUR") == "–250.00 EUR"
  expect rendered("Balance: {clause("{x} ")}–{sum} EUR.") == "Balance: –250.00 EUR."
  expect rendered("{x}: –5 °C.") == "–5 °C."
  expect rendered("Balance ({x}, –${five})") == "Balance (–$5)"

  label = clause("{x}: ")
  expect rendered(list(["{label}+{shown.tag("40")}", "{label}–{shown.tag("250")}"]))
    == "+40 and –250"
}

test "a dash that a space sets off from the number is no minus" {
  expect rendered("{x} – {shown.tag("5")} left") == "5 left"
}

fn numbers() -> List<Message> {
  five = shown.tag("5")
  [
    "5",
    "٥",
    "½",
    ".5",
    "€5",
    "{five}",
    "${five}",
    "{account.tag("A")}",
    "{general.tag("A")}",
    clause("{five}"),
    "{clause("$")}{clause("")}5",
    list(["{five}", "{x}"]),
  ]
}

// Each place where a sign is a minus.
fn places(signed: Message) -> List<Message> {
  [
    " {signed}",
    "\n{signed}",
    "\u{a0}{signed}",
    "{clause("{x} ")}{signed}",
    "({signed})",
    " \"{signed}\"",
    " »{signed}«",
    "{clause("{x}=")}„{signed}“",
    "{clause("{x} (")}{signed}{clause("{x})")}",
    "{clause("{x} \"")}{signed}{clause("{x}\"")}",
    " {clause("")}{signed}",
    list([signed]),
    list(["{x}", signed]),
    list(["a{clause("{x}")}", signed], ","),
    list(["a {clause("{x}")}", signed], ""),
  ]
}

const surroundings: List<Message> = [
  "",
  "a",
  " ",
  ",",
  ": ",
  "; ",
  ". ",
  " —",
  "\n",
  "(",
  ")",
  "{x}",
  "{x}:",
  ", {x}",
  "({x})",
  clause("On {x}"),
  clause("on {x}"),
  list(["a", "{x}"]),
]

type Pick = Int where 0 <= it < surroundings.size

fn composed(picks: [Pick]) -> Message {
  var message = untagged("")
  for pick in picks { message.add(surroundings[pick]) }
  message
}

fn expect_minus_to_stay(before: Message, number: Message, after: Message) {
  with_hyphen = places("-{number}")
  for at, place in places("–{number}") {
    text = rendered("{before}{place}{after}")
    expect text.contains("–{rendered(number)}")
    expect text == rendered("{before}{with_hyphen[at]}{after}").replace("-", "–")
  }
}

test "a minus stays on its number as a hyphen does, whatever is lost around it" (
  before: List<Pick>,
  number: u8,
  after: List<Pick>,
) {
  all = numbers()
  expect_minus_to_stay(composed(before), all[Int(number) % all.size], composed(after))
}

test "a minus stays on each kind of number, after each kind of loss" {
  expect_minus_to_stay(each(surroundings), each(numbers()), "")
}

test "an en dash that isn't a minus is a pause, as an em dash is" {
  (five, unit) = (shown.tag("5"), clause("{x} km"))
  others: List<(Message, Message)> = [
    ("({x})", "5"),
    ("\"{x}\"", "{five}"),
    (clause("\"{x}\""), "5"),
    (unit, "5"),
    ("{x}", "5"),
    ("{x}: ", "$$5"),
    ("{x}: ", "a"),
    ("{x}: ", "{x}{five}"),
    ("{x}: ", list(["{x}", "{five}"])),
  ]

  for (before, after) in others {
    expect rendered("{before}–{after}") == rendered("{before}—{after}").replace("—", "–")
  }
}

const three = shown.tag("3")
const nine = shown.tag("9")

test "a range's dash goes if either value is omitted" {
  expect rendered("Rows {three}, {x}–{nine} failed.") == "Rows 3, 9 failed."
  expect rendered("Rows {three}–{x}, {nine} failed.") == "Rows 3, 9 failed."
  expect rendered("Range {x}–{nine}") == "Range 9"
  expect rendered("Rows {x}–{x} failed.") == "Rows failed."
}

test "a colon between two values goes if both are omitted" {
  expect rendered("Host {x}:{x} is down.") == "Host is down."
  expect rendered("Connect to {x}:{shown.tag("5432")} failed.") == "Connect to :5432 failed."
  expect rendered("Host {three}:{x} is down.") == "Host 3: is down."
}

test "a range's dash goes with a value that's lost with its clause" {
  message: Message = "Rows {three}, {clause("{x} at {shown.tag("4")}")}–{nine}"
  version = render([message], reader())
  expect version.text() == "Rows 3, 9"
  expect version.withheld.map(entry => "{entry.value.expose()} {entry.fate}")
    == ["secret omitted", "4 removed_with_clause"]
}

test "a range of times loses its dash and its colons together" {
  expect rendered("Open {nine}:{shown.tag("00")}–{x}:{x} daily.") == "Open 9:00 daily."
  expect rendered("Open {x}:{x}–{x}:{x} daily.") == "Open daily."
}

test "a range's dash or colon stays where printed text would run together" {
  expect rendered("{three}–{x}–{nine}") == "3–9"
  expect rendered("a{x}:{x}b") == "a:b"
  expect rendered("{three}–{x}(a) and (b){x}–{nine}") == "3–(a) and (b)–9"
}

// The ways to lose the value before a link, and the one after it.
fn lost_starts() -> List<Message> {
  [
    "{x}",
    "#{x}",
    clause("{x}"),
    clause("row {x}"),
    clause("{x} at {three}"),
    list(["{x}"]),
    list([]),
  ]
}

fn lost_ends() -> List<Message> {
  ["{x}", "{x}%", clause("{x}"), clause("{x} km"), clause("{nine} at {x}"), list(["{x}"]), list([])]
}

fn expect_links_to_go(before: Message, after: Message) {
  printed: List<Message> = ["{nine}", "{account.tag("A")}", clause("{nine}"), list(["{nine}"])]
  var links = List<(Message, Message, Message)>()
  for lost in lost_starts() {
    for other in printed + lost_ends() { links.push((lost, "–", other)) }
    for other in lost_ends() { links.push((lost, ":", other)) }
  }

  for lost in lost_ends() {
    for other in printed { links.push((other, "–", lost)) }
  }

  for (start, link, end) in links {
    expect rendered("{before}{start}{link}{end}{after}") == rendered("{before}{start}{end}{after}")
  }
}

// Each of these sets a range off from the text on that side.
const lead_ins: List<Message> = [" ", "\n", ", ", "; ", ": ", " — ", " (", "\n- "]
const lead_outs: List<Message> = [" ", "\n", ", ", "; ", ": ", " — ", ")", ". ", ","]

test "a range that's set off reads as if its link had never been written" (
  before: List<Pick>,
  lead_in: u8,
  lead_out: u8,
  after: List<Pick>,
) {
  expect_links_to_go(
    "{composed(before)}{lead_ins[Int(lead_in) % lead_ins.size]}",
    "{lead_outs[Int(lead_out) % lead_outs.size]}b){composed(after)}",
  )
}

test "a broken range loses its link between any two marks" {
  expect_links_to_go("Rows 1{each(lead_ins)}", "{each(lead_outs)}12)")
}

test "a link also goes with a value in a lost item" {
  expect rendered("{list(["1, ", "{x}"], "")}–{nine}") == "1, 9"
  expect rendered("{list(["1", "\n{x}"])}–{nine}") == "1\n9"
  expect rendered("{three}–{list(["{x} ", "9"])}") == "3 9"
  expect rendered("{three}–{list(["{x}", "\n9"])}") == "3\n9"
  expect rendered("{three}–{list(["{x}", ", 9"])}") == "3, 9"
  expect rendered("{list(["1", "{x}"])}–{list(["{x}", "9"])}") == "1–9"
}

test "a comma, a value's own whitespace, or that past emptied brackets, keeps the text apart" {
  expect rendered("Rows {three},{x}–{nine}") == "Rows 3,9"
  expect rendered("{shown.tag("Rows ")}{x}–{nine}") == "Rows 9"
  expect rendered("{three}–{x}{shown.tag(" rows")}") == "3 rows"
  expect rendered("{three}–{x}({x}) rows") == "3 rows"
}

test "a mark that doesn't touch two values is no link, and nor is a list's separator" {
  expect rendered("a, {x}–b") == "a–b"
  expect rendered("a, {x}– {nine}") == "a– 9"
  expect rendered("a, {clause("{x}_")}–{nine}") == "a–9"
  expect rendered("{three}–{clause(" {x}")} b") == "3– b"
  expect rendered("{three}–{nine} {x} b") == "3–9 b"
  expect rendered(list(["a {clause("{x}")}", "{x}", "b"], "–")) == "a–b"
  expect rendered("{list([list(["{three}–", "{x}"])])}{nine}") == "3–9"
}

test "a mark between two lists that have items left is no link" {
  expect rendered("{list(["a {clause("{x}")}"])}–{list(["{nine}"])}") == "a–9"
  expect rendered("{list(["a {clause("{x}")}"])}–{list(["{x}", "{nine}"])}") == "a–9"
}
