// Renders documents that are large in each direction, checks the results and prints the times.
import audiences { Audience, Category, Message, Value, clause, list, render, untagged }

const account = Category("account")
const host = Category("host")
const error = Category("error")
const order = Category("order")
const ticket = Category("ticket")
const size = 200_000
const outside_texts = 50_000
const depth = 1000
const replies = 200

fn check(shape: Str, document: [Message], expected: Str) {
  public = Audience("public", [
    (account, :mask),
    (error, :show),
    (order, :mask_as("reference")),
    (ticket, :mask_as("reference")),
  ])

  start = Clock.monotonic()
  version = render(document, public)
  Console.print("{shape}: {Clock.monotonic() - start}")
  if version.text() != expected { panic("the text is wrong for {shape}") }
}

fn main() {
  hidden = host.tag("db7")
  sentences: List<Message> = List.filled_by(size, n => {
    "Charged {account.tag("id-{n / 2}")}{clause(" on {hidden}")} ({hidden}). "
  })

  expected = List.filled_by(size, n => "Charged account {n / 2 + 1}. ")
  check("many messages", sentences, expected.join("\n"))

  var paragraph = untagged("")
  for sentence in sentences { paragraph.add(sentence) }
  check("one long line", [paragraph], expected.join(""))

  items: List<Message> = List.filled_by(size, n => if n % 2 == 0 { "{hidden}" } else { "a" })
  check("a long list", [list(items, ", ")], List.filled(size / 2, "a").join(", "))

  var gaps = untagged("Start")
  for _ in 0..size { gaps.add(", \"{hidden}\"") }
  check("nothing but gaps", [gaps], "Start")

  var signs = untagged("Start")
  for _ in 0..size { signs.add(" (#{hidden}'s)") }
  check("nothing but signs", [signs], "Start")

  var quotes = untagged("Start")
  for _ in 0..size { quotes.add(" {clause("{hidden}=")}\"{hidden}\"") }
  check("nothing but quotes after gaps", [quotes], "Start")

  var abbreviations = untagged("Start")
  for _ in 0..size { abbreviations.add(" p.m. {hidden},") }
  check("nothing but abbreviations", [abbreviations], "Start{" p.m.,".repeat(size)}")

  var ranges = untagged("Start")
  for _ in 0..size { ranges.add(", {hidden}–{hidden}:{hidden} –5") }
  check("broken ranges and minus signs", [ranges], "Start{", –5".repeat(size)}")

  rows: List<Message> =
    List.filled_by(size, n => if n < size / 2 { "{hidden} " } else { "{hidden}\n" })
  check("lost items with whitespace", ["1{list(rows + ["2"])}{list(rows)}3"], "1\n2\n3")

  var wrapped = untagged("Start")
  for _ in 0..size {
    wrapped.add("\n{clause("on {hidden}")}\n{clause("at {hidden}")}, a")
  }

  check("one long wrapped sentence", [wrapped], "Start{",\na".repeat(size)}")

  emptied: List<Message> = List.filled(size, "({clause("Call {hidden}")})")
  check("a list of emptied items", [list(emptied + ["wait"])], "Wait")

  var causes: Message = "end"
  for _ in 0..depth { causes = list([causes, "{hidden}"]) }
  check("deep nesting", [causes], "end")

  var effects: Message = "end"
  for _ in 0..depth { effects = list(["a", effects], " ") }
  check("deep nesting in the last item", [effects], "{"a ".repeat(depth)}end")

  check_outside_text()
  check_nouns()
  check_thread()
}

fn check_thread() {
  start = Clock.monotonic()
  var known: List<Value> = [host.tag("db7")], thread = List<Message>()
  for n in 0..replies {
    reply = error.tag("Reply {n} on db7").as_outside_text(known)
    thread.push("{reply}")
    known.push(reply)
  }

  Console.print("building a mail thread: {Clock.monotonic() - start}")
  check("a mail thread", thread, List.filled_by(replies, n => "Reply {n} on [omitted]").join("\n"))
}

fn check_nouns() {
  links: List<Message> = List.filled_by(size, n => {
    "{order.tag("A{n}")}, {ticket.tag("B{n}")}: {error.tag("see A{n}").as_outside_text()}"
  })

  expected = List.filled_by(size, n => {
    "reference {2 * n + 1}, reference {2 * n + 2}: see [reference {2 * n + 1}]"
  })

  check("two categories with one noun", links, expected.join("\n"))
}

fn check_outside_text() {
  filler =
    " has no funds, so the transfer was refused, and it will not be tried again until tomorrow"
  failures: List<Message> = List.filled_by(outside_texts, n => {
    "{account.tag("DE89 37{n}")}: {error.tag("DE89 37{n}{filler}").as_outside_text()}"
  })

  expected = List.filled_by(outside_texts, n => "account {n + 1}: [account {n + 1}]{filler}")
  check("many outside texts", failures, expected.join("\n"))

  echoes: List<Message> = List.filled_by(outside_texts, n => {
    said = "{n}{filler}"
    "{error.tag(said).as_outside_text()}{host.tag(said).as_outside_text()}"
  })

  check("outside texts that are sought", echoes, List.filled(outside_texts, "[omitted]").join("\n"))

  // Each of these matches nearly everywhere, but would split two digits.
  zeros = List.filled_by(2000, n => account.tag("0".repeat(n + 1)))
  number = "0".repeat(100 * outside_texts)
  check("values that end alike", ["{error.tag(number).as_outside_text(zeros)}"], number)

  // Each of these is found nearly everywhere, but inside the longest.
  dashes = List.filled_by(2000, n => account.tag("-".repeat(n + 1)))
  rules = error.tag("{"-".repeat(2000)} ".repeat(2500)).as_outside_text(dashes)
  check("values inside one another", ["{rules}"], "[account 1] ".repeat(2500))

  long_rule = error.tag("-".repeat(size + 1999)).as_outside_text(dashes)
  check("finds that overlap", ["{long_rule}"], "[account 1]".repeat(size))
}
